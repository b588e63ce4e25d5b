// A fold is one way of laying a chain on the grid. It's given by the step from each bead to the
// next, and is spelled with a letter for each step, as in "EESW".
import ./chains
import ./grid { Cell, Direction }

// Only this module can make a Fold, so these claims are true of every one that's drawn or saved.
pub type Fold { pub readonly steps: List<Direction>, pub readonly cells: List<Cell> }
  claim @cells.size == @steps.size + 1
  claim @cells[0] == Cell { x: 0, y: 0 }
  claim every i in 0..@steps.size { @cells[i + 1] == @cells[i].moved(@steps[i]) }
  // The chain never breaks.
  claim every i in 0..@steps.size { @cells[i].touches(@cells[i + 1]) }
  // It never puts two beads in one place.
  claim every later in 0..@cells.size {
    every earlier in 0..later { @cells[earlier] != @cells[later] }
  }

// Where these steps put each bead, even if some land on others.
pub fn walk(steps: [Direction]) -> List<Cell> {
  claim result.size == steps.size + 1 and result[0] == Cell { x: 0, y: 0 }
  claim every i in 0..steps.size { result[i + 1] == result[i].moved(steps[i]) }

  var cells: List<Cell> = [Cell { x: 0, y: 0 }]
  for i, step in steps { cells.push(cells[i].moved(step)) }
  cells
}

// Two beads, by their places along the chain.
pub data Pair { earlier: Size, later: Size }

// Finds two beads that are in one place.
pub fn first_clash(cells: [Cell]) -> Pair? {
  claim (result is none) == every later in 0..cells.size {
    every earlier in 0..later { cells[earlier] != cells[later] }
  }

  for later in 0..cells.size {
    if cells[..later].find(cells[later]) is some(earlier) { return Pair { earlier, later } }
  }

  none
}

// Returns none if two beads would be in one place.
pub fn Fold.of(steps: [Direction]) -> Fold? {
  claim (result is none) == (first_clash(walk(steps)) is not none)
  claim if result is some(fold) { fold.steps == steps }

  cells = walk(steps)
  if first_clash(cells) is not none { return none }
  Fold { steps, cells }
}

// The fold whose beads lie as these cells do, wherever on the grid those are.
pub fn Fold.through(cells: [Cell]) -> Fold {
  proved require is_whole(cells) and are_apart(cells)
  claim result.cells.size == cells.size and every i, cell in cells {
    (result.cells[i].x, result.cells[i].y) == (cell.x - cells[0].x, cell.y - cells[0].y)
  }

  Fold {
    steps: List.filled_by(cells.size - 1, i => cells[i].step_to(cells[i + 1])),
    cells: cells.map(cell => Cell { x: cell.x - cells[0].x, y: cell.y - cells[0].y }),
  }
}

pub spec fn is_whole(cells: [Cell]) -> Bool {
  cells.size > 0 and every i in 0..cells.size - 1 { cells[i].touches(cells[i + 1]) }
}

pub spec fn are_apart(cells: [Cell]) -> Bool {
  every later in 0..cells.size {
    every earlier in 0..later { cells[earlier] != cells[later] }
  }
}

// Every puzzle starts from this.
pub fn straight(chain: Str) -> Fold {
  claim result.cells.size == chain.size and every step in result.steps { step == :east }
  claim result.contacts(chain).is_empty()

  Fold.of(List.filled(chain.size - 1, Direction.east)) else panic("a line doesn't cross itself")
}

pub fn Fold.is_straight(self) -> Bool { @steps.all(step => step == @steps[0]) }

// ## Contacts

// Lists the oily beads that sit side by side without being consecutive.
pub fn Fold.contacts(self, chain: Str) -> List<Pair> {
  claim every pair in result { @is_contact(chain, pair.earlier, pair.later) }
  claim every later in 0..@cells.size {
    every earlier in 0..later {
      if @is_contact(chain, earlier, later) { result.has(Pair { earlier, later }) }
    }
  }

  // None is counted twice.
  claim every j in 0..result.size {
    every i in 0..j { result[i] != result[j] }
  }

  var found = List<Pair>()
  for later in 0..@cells.size {
    invariant every pair in found { pair.later < later }
    invariant every b in 0..later {
      every a in 0..b {
        if @is_contact(chain, a, b) { found.has(Pair { earlier: a, later: b }) }
      }
    }

    if not chains.is_oily(chain, later) { continue }
    spec before = found
    for earlier in 0..later - 1 {
      invariant every pair in found {
        pair.later < later or (pair.later == later and pair.earlier < earlier)
      }

      invariant every pair in before { found.has(pair) }
      invariant every a in 0..earlier {
        if @is_contact(chain, a, later) { found.has(Pair { earlier: a, later }) }
      }

      if chains.is_oily(chain, earlier) and @cells[earlier].touches(@cells[later]) {
        found.push(Pair { earlier, later })
      }
    }
  }

  found
}

pub spec fn Fold.is_contact(self, chain: Str, earlier: Int, later: Int) -> Bool {
  0 <= earlier
    and earlier + 1 < later
    and later < @cells.size
    and later < chain.size
    and chain[earlier] == 'O'
    and chain[later] == 'O'
    and @cells[earlier].touches(@cells[later])
}

// ## Spelling

pub fn Fold.path(self) -> Text {
  claim spells(result, @steps)

  var letters = ""
  for step in @steps { letters.add(step.letter) }
  letters
}

// Returns none unless the path has a letter for each of this chain's steps.
fn read_steps(chain: Str, path: Str) -> List<Direction>? {
  claim (result is not none) == has_a_letter_per_step(chain, path)
  claim if result is some(steps) { spells(path, steps) }

  if path.size + 1 != chain.size { return none }
  var steps = List<Direction>()
  for letter in path.bytes {
    steps.push(try Direction.all.first_where(step => step.letter.bytes == [letter]))
  }

  steps
}

// Returns none unless the path is a fold of this chain.
pub fn read(chain: Str, path: Str) -> Fold? {
  claim (result is not none) == is_sound(chain, path)
  claim if result is some(fold) { fold.cells.size == chain.size and spells(path, fold.steps) }
  claim if result is some(fold) { lies_along(path, fold.cells) }

  steps = try read_steps(chain, path)
  proof walks_follow_their_letters(path, steps)
  Fold.of(steps)
}

// ## What a path means
// These go by the letters alone, and not by Direction's table, so that a slip there is caught.

// Whether the path lays out this chain with each bead in a place of its own.
pub spec fn is_sound(chain: Str, path: Str) -> Bool {
  opaque

  has_a_letter_per_step(chain, path) and every later in 0..chain.size {
    every earlier in 0..later { place(path, earlier) != place(path, later) }
  }
}

spec fn has_a_letter_per_step(chain: Str, path: Str) -> Bool {
  path.size + 1 == chain.size and every letter in path.bytes { letter is 'E' | 'S' | 'W' | 'N' }
}

// How far east and south of the first bead this one is.
pub spec fn place(path: Str, bead: Int) -> (Int, Int) {
  if bead <= 0 or bead > path.size { return (0, 0) }
  (east, south) = place(path, bead - 1)
  match path[bead - 1] {
    'E' => (east + 1, south)
    'W' => (east - 1, south)
    'S' => (east, south + 1)
    else => (east, south - 1)
  }
}

pub spec fn lies_along(path: Str, cells: [Cell]) -> Bool {
  every bead in 0..cells.size { place(path, bead) == (cells[bead].x, cells[bead].y) }
}

pub spec fn spells(path: Str, steps: [Direction]) -> Bool {
  path.size == steps.size and every i in 0..steps.size { path[i] == compass_letter(steps[i]) }
}

pub spec fn steps_of(path: Str) -> [Direction] {
  path.bytes.map(letter => match letter {
    'E' => Direction.east
    'S' => Direction.south
    'W' => Direction.west
    else => Direction.north
  })
}

spec fn compass_letter(step: Direction) -> u8 {
  match step {
    :east => 'E'
    :south => 'S'
    :west => 'W'
    :north => 'N'
  }
}

// ## Proofs

// So the shape that a player publishes is the one that's on their board.
pub proof fn a_path_reads_back(chain: Str, fold: Fold) {
  require fold.cells.size == chain.size
  claim read(chain, fold.path()) == fold

  cells_follow_their_letters(fold.path(), fold.steps, fold.cells)
}

// So a chain isn't refused if any fold of it has a contact.
pub proof fn a_contact_needs_an_odd_gap(chain: Str, fold: Fold, earlier: Int, later: Int) {
  require fold.is_contact(chain, earlier, later)
  claim chains.can_make_contact(chain)

  // As on a chessboard, each step changes color.
  prove every i, cell in fold.cells { (cell.x + cell.y - i).floor_mod(2) == 0 }
}

proof fn walks_follow_their_letters(path: Str, steps: [Direction]) {
  require spells(path, steps)
  claim lies_along(path, walk(steps))
}

proof fn cells_follow_their_letters(path: Str, steps: [Direction], cells: [Cell]) {
  require spells(path, steps), cells.size == steps.size + 1, cells[0] == Cell { x: 0, y: 0 }
  require every i in 0..steps.size { cells[i + 1] == cells[i].moved(steps[i]) }
  claim lies_along(path, cells)
}

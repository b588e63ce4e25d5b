// A pull moves one bead to a diagonal cell, and drags along just enough of the chain to keep it
// whole. The neighbor that's beside that cell stays put, and is called the anchor.
part pull_proofs

import ./folds
import ./folds { Fold }
import ./grid { Cell, Diagonal }

// The first two have the bead that's in the way.
pub type Refusal = cell_taken(Size) | corner_taken(Size) | out_of_reach

// A fold's cells start from its first bead, so it takes the anchor to tell which beads have moved.
pub data Pulled { fold: Fold, anchor: Size }

pub type Outcome = moved(Pulled) | refused(Refusal)

pub fn pull(fold: Fold, bead: Size, way: Diagonal) -> Outcome {
  require bead < fold.cells.size

  spec goal = goal_of(fold, bead, way)
  spec stays = anchor_of(fold, bead, way)
  claim (result is :moved(_)) == is_allowed(fold, bead, way)

  // Every bead goes where the rules send it, and the rest stay where they were.
  claim if result is :moved(next) {
    next.anchor == stays
      and next.fold.cells.size == fold.cells.size
      and every i in 0..fold.cells.size {
        minus(place(next.fold, i), place(next.fold, stays))
          == minus(destination(fold, bead, way, i), place(fold, stays))
      }
  }

  // A refusal's reason is true.
  claim match result {
    :moved(_) => true
    :refused(:cell_taken(other)) => other < fold.cells.size and place(fold, other) == goal
    :refused(:out_of_reach) => is_empty(fold, goal) and not is_beside(fold, stays, goal)
    :refused(:corner_taken(other)) => is_empty(fold, goal)
      and other < fold.cells.size
      and place(fold, other) == corner_of(fold, bead, way)
  }

  (from, to) = (fold.cells[bead], fold.cells[bead].across(way))
  if fold.cells.find(to) is some(other) { return :refused(:cell_taken(other)) }
  anchor = neighbor_beside(fold, bead, to) else return :refused(:out_of_reach)
  held = fold.cells[anchor]
  corner = Cell { x: from.x + to.x - held.x, y: from.y + to.y - held.y }

  // If the other neighbor is in that corner already, it's beside the new cell, and needn't move.
  if fold.cells.get(2 * bead - anchor) is some(follower) and follower != corner {
    if fold.cells.find(corner) is some(other) { return :refused(:corner_taken(other)) }
  }

  // The beads are put in order from the anchor's end, so that it's the later ones that follow.
  is_tail = anchor < bead
  line: List<Cell> = if is_tail { fold.cells } else { fold.cells.reversed() }
  moved = dragged(line, if is_tail { bead } else { fold.steps.size - bead }, to, corner)
  prove every i in 0..moved.size {
    cell = moved[rank(fold, bead, way, i)]
    (cell.x, cell.y) == destination(fold, bead, way, i)
  } by {
    dragging_keeps_to_the_rule(fold, bead, way, line, to, corner, moved, i)
  }

  cells = if is_tail { moved } else { moved.reversed() }
  :moved(Pulled { fold: Fold.through(cells), anchor })
}

pub fn can_pull(fold: Fold, bead: Size) -> Bool {
  require bead < fold.cells.size
  claim result == any way: Diagonal { is_allowed(fold, bead, way) }

  Diagonal.all.any(way => pull(fold, bead, way) is :moved(_))
}

fn neighbor_beside(fold: Fold, bead: Size, cell: Cell) -> Size? {
  if bead > 0 and fold.cells[bead - 1].touches(cell) { return bead - 1 }
  if bead < fold.steps.size and fold.cells[bead + 1].touches(cell) { return bead + 1 }
  none
}

// Moves a bead, and has the later ones follow it until the chain is whole again.
fn dragged(cells: [Cell], bead: Size, to: Cell, corner: Cell) -> List<Cell> {
  proved require has_room(cells, bead, to, corner)
  claim result.size == cells.size and folds.is_whole(result) and folds.are_apart(result)
  claim is_dragged(cells, bead, to, corner, result)

  var end = bead + 1
  while end < cells.size and not cells[end].touches(next_cell(cells, bead, to, corner, end - 1)) {
    invariant bead < end <= cells.size
    invariant every i in bead + 1..end {
      not cells[i].touches(next_cell(cells, bead, to, corner, i - 1))
    }

    end += 1
  }

  List.filled_by(cells.size, i => if bead <= i < end {
    next_cell(cells, bead, to, corner, i)
  } else {
    cells[i]
  })
}

fn next_cell(cells: [Cell], bead: Size, to: Cell, corner: Cell, i: Int) -> Cell {
  require bead <= i < cells.size

  if i == bead { to } else if i == bead + 1 { corner } else { cells[i - 2] }
}

// ## What a pull means
// These go by the words of the rule, and share no helper or table with the code.

pub spec fn is_allowed(fold: Fold, bead: Int, way: Diagonal) -> Bool {
  (goal, anchor) = (goal_of(fold, bead, way), anchor_of(fold, bead, way))
  other = bead + (bead - anchor)
  is_empty(fold, goal)
    and is_beside(fold, anchor, goal)
    and (not 0 <= other < fold.cells.size
      or is_beside(fold, other, goal)
      or is_empty(fold, corner_of(fold, bead, way)))
}

// Where bead `i` lies after a pull that's allowed.
pub spec fn destination(fold: Fold, bead: Int, way: Diagonal, i: Int) -> (Int, Int) {
  decreases (i - bead).abs()

  if i == bead { return goal_of(fold, bead, way) }
  if (i < bead) == (anchor_of(fold, bead, way) < bead) { return place(fold, i) }
  (ahead, two_ahead) = if i > bead { (i - 1, i - 2) } else { (i + 1, i + 2) }
  if is_beside(fold, i, destination(fold, bead, way, ahead)) { return place(fold, i) }
  if ahead == bead { corner_of(fold, bead, way) } else { place(fold, two_ahead) }
}

spec fn goal_of(fold: Fold, bead: Int, way: Diagonal) -> (Int, Int) {
  (east, south) = place(fold, bead)
  match way {
    :northwest => (east - 1, south - 1)
    :northeast => (east + 1, south - 1)
    :southwest => (east - 1, south + 1)
    :southeast => (east + 1, south + 1)
  }
}

spec fn anchor_of(fold: Fold, bead: Int, way: Diagonal) -> Int {
  if is_beside(fold, bead - 1, goal_of(fold, bead, way)) { bead - 1 } else { bead + 1 }
}

// The fourth corner of the square that has the bead's old cell, its new cell and the anchor.
spec fn corner_of(fold: Fold, bead: Int, way: Diagonal) -> (Int, Int) {
  (from, goal) = (place(fold, bead), goal_of(fold, bead, way))
  if place(fold, anchor_of(fold, bead, way)).0 == from.0 {
    (goal.0, from.1)
  } else {
    (from.0, goal.1)
  }
}

spec fn is_empty(fold: Fold, spot: (Int, Int)) -> Bool {
  every i in 0..fold.cells.size { place(fold, i) != spot }
}

// This is false if there's no such bead.
spec fn is_beside(fold: Fold, bead: Int, spot: (Int, Int)) -> Bool {
  (east, south) = minus(place(fold, bead), spot)
  0 <= bead < fold.cells.size and east.abs() + south.abs() == 1
}

spec fn place(fold: Fold, bead: Int) -> (Int, Int) {
  if 0 <= bead < fold.cells.size { (fold.cells[bead].x, fold.cells[bead].y) } else { (0, 0) }
}

spec fn minus(one: (Int, Int), other: (Int, Int)) -> (Int, Int) {
  (one.0 - other.0, one.1 - other.1)
}

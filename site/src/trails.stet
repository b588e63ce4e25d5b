// The moves that a player has made since the shape that they started from, without any detours.
import ../../share/folds { Fold }
import ../../share/grid { Diagonal }
import ../../share/moves { Move, fold_after, most_moves }
import ../../share/pivots { Pivot }

// A trail stops growing at the limit, so that the address stays short. The later moves could only
// matter again if the chain came back to one of these stages, and then they'd be a detour.
pub type Trail { moves: List<Move>, stages: List<Fold> }
  claim @moves.size <= 300 and @stages.size == @moves.size + 1
  claim every i, move in @moves { move.made_on(@stages[i]) == @stages[i + 1] }
  // The chain never lies the same way twice.
  claim every later in 0..@stages.size {
    every earlier in 0..later { @stages[earlier] != @stages[later] }
  }

pub fn Trail.new(start: Fold) -> Trail { Trail { moves: [], stages: [start] } }
pub fn Trail.is_full(self) -> Bool { @moves.size == most_moves }

// Returns none if the trail doesn't end at this fold.
pub fn Trail.moves_to(self, fold: Fold) -> List<Move>? {
  claim if result is some(moves) {
    moves.size <= 300 and fold_after(@stages[0], moves, moves.size) == fold
  }

  prove every i, stage in @stages { fold_after(@stages[0], @moves, i) == stage }
  if @stages.last() == fold { @moves } else { none }
}

// Notes a move that was made on `fold`, which may be off the trail.
pub fn Trail.follow(edit self, fold: Fold, move: Move) {
  claim @stages[0] == old @stages[0]

  // A move that's made at the trail's end is never lost, unless it's over the limit.
  claim if old @stages.last() == fold
      and old @moves.size < 300
      and move.made_on(fold) is some(next) {
    @stages.last() == next
  }

  next = move.made_on(fold) else return
  if @stages.find(next) is some(earlier) {
    @moves.truncate(earlier)
    @stages.truncate(earlier + 1)
  } else if @stages.last() == fold and not @is_full() {
    @moves.push(move)
    @stages.push(next)
  }
}

// ## In the address
// Two swings and a pull are spelled "5r.6l.6ne", with beads counted from 1.

pub fn Trail.spelled(self) -> Text { @moves.map(spell).join(".") }

// The trail is empty if what's spelled has nothing to do with `fold`.
pub fn read(start: Fold, spelled: Str, fold: Fold) -> Trail {
  claim result.stages[0] == start

  var trail = Trail(start), reached = copy start
  for word in spelled.split('.') {
    move = read_move(word) else return Trail(start)
    trail.follow(reached, move)
    reached = move.made_on(reached) else return Trail(start)
  }

  has_run_out = trail.is_full() and not trail.stages.has(fold)
  if reached == fold or has_run_out { trail } else { Trail(start) }
}

fn read_move(word: Str) -> Move? {
  digits = try word.bytes.find_where(letter => not letter.is_digit())
  bead = try Size.of((try word[..digits].to_int()) - 1)
  choices =
    Pivot.all.map(kind => Move.pivot(bead, kind)) + Diagonal.all.map(way => Move.pull(bead, way))
  choices.first_where(move => spell(move) == word)
}

fn spell(move: Move) -> Text {
  letters = match move {
    :pivot(_, :counterclockwise) => "l"
    :pivot(_, :clockwise) => "r"
    :pivot(_, :flip) => "f"
    :pull(_, :northwest) => "nw"
    :pull(_, :northeast) => "ne"
    :pull(_, :southwest) => "sw"
    :pull(_, :southeast) => "se"
  }

  "{move.bead() + 1}{letters}"
}

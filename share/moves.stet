// A move is a pivot or a pull. A shape keeps the ones that led to it from its parent.
import ./folds
import ./folds { Fold }
import ./grid { Diagonal }
import ./pivots
import ./pivots { Pivot }
import ./pulls

pub const most_moves = 300

// Each has the bead that's held.
pub type Move = pivot(Size, Pivot) | pull(Size, Diagonal)

pub fn Move.bead(self) -> Size {
  match self {
    :pivot(bead, _) | :pull(bead, _) => bead
  }
}

// Returns none if the move can't be made. A flip that moves nothing isn't a move.
pub fn Move.made_on(self, fold: Fold) -> Fold? {
  claim match self {
    :pivot(bead, kind) => if 0 < bead < fold.steps.size
        and pivots.pivot(fold, bead, kind) is :moved(next) {
      result == next
    } else {
      result is none
    }
    :pull(bead, way) => if bead < fold.cells.size and pulls.pull(fold, bead, way) is :moved(next) {
      result == next.fold
    } else {
      result is none
    }
  }

  match self {
    :pivot(bead, kind) if pivots.can_pivot_at(fold, bead) => {
      :moved(next) = pivots.pivot(fold, bead, kind) else return none
      next
    }
    :pull(bead, way) if bead < fold.cells.size => {
      :moved(next) = pulls.pull(fold, bead, way) else return none
      next.fold
    }
    else => none
  }
}

// Gives `start` and then the fold after each move, up to the first that can't be made.
pub fn stages_of(start: Fold, moves: [Move]) -> List<Fold> {
  claim 1 <= result.size <= moves.size + 1
  claim every i, fold in result { fold_after(start, moves, i) == fold }
  claim result.size > moves.size or fold_after(start, moves, moves.size) is none

  var stages: List<Fold> = [start]
  for i, move in moves { stages.push(move.made_on(stages[i]) else break) }
  stages
}

// The fold after this many of the moves, if they can all be made.
pub spec fn fold_after(start: Fold, moves: [Move], count: Int) -> Fold? {
  if count <= 0 { return start }
  (try moves.get(count - 1)).made_on(try fold_after(start, moves, count - 1))
}

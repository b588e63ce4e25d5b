import random
import ./folds { fold_of }

// As on the page, these count beads from 1.
pub fn left(bead: Size) -> Move { :pivot(bead - 1, :counterclockwise) }
pub fn right(bead: Size) -> Move { :pivot(bead - 1, :clockwise) }
pub fn pull(bead: Size, way: Diagonal) -> Move { :pull(bead - 1, way) }

// These lead from the straight chain of 9 beads to EEEEESWW.
pub fn anns_moves() -> List<Move> { [right(5), right(6), pull(6, :northeast)] }

fn paths_after(moves: [Move]) -> List<Text> {
  stages_of(fold_of("EEEEEEEE"), moves)[1..].map(fold => fold.path())
}

test "pivots and pulls are played in turn" {
  expect paths_after(anns_moves()) == ["EEEESSSS", "EEEESWWW", "EEEEESWW"]
  expect paths_after([]).is_empty()
}

test "playing stops at a move that can't be made" {
  impossible =
    each(pull(3, :southeast), pull(10, :northeast), right(1), right(9), right(99), right(7))
  expect paths_after([right(5), right(6), impossible, left(2)]) == ["EEEESSSS", "EEEESWWW"]
  expect paths_after([:pivot(4, :flip), right(5)]).is_empty()
}

// Gives this many moves, in which the chain never lies the same way twice.
pub fn wandering(start: Fold, count: Int) -> List<Move> {
  var rng = random.new(1), moves = List<Move>(), stages: List<Fold> = [start]
  while moves.size < count {
    bead = rng.below(start.cells.size) + 1
    move = [left(bead), right(bead), pull(bead, Diagonal.all[rng.below(4)])][rng.below(3)]
    if move.made_on(stages[moves.size]) is some(next) and not stages.has(next) {
      moves.push(move)
      stages.push(next)
    }
  }

  moves
}

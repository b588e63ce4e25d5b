// Proves that turning an arm's steps moves its beads in one piece.
part of pivots

// Whatever the move, no two beads of one arm get any nearer or further apart.
pub proof fn each_arm_keeps_its_shape(
  fold: Fold,
  bead: Size,
  move: Pivot,
  next: Fold,
  i: Int,
  j: Int,
) {
  require can_pivot_at(fold, bead), pivot(fold, bead, move) == :moved(next)
  require 0 <= i <= j <= bead or bead <= i <= j < fold.cells.size

  spec before = offset(fold.cells, i, j)
  spec after = offset(next.cells, i, j)
  claim (after.0.abs(), after.1.abs()) == (before.0.abs(), before.1.abs())
    or (after.0.abs(), after.1.abs()) == (before.1.abs(), before.0.abs())

  prove offset(next.cells, bead, i) == target(fold, bead, move, i)
  prove offset(next.cells, bead, j) == target(fold, bead, move, j)
}

spec fn steps_reach_targets(fold: Fold, bead: Int, move: Pivot, steps: [Direction]) -> Bool {
  require 0 < bead < fold.steps.size

  steps.size == fold.steps.size and every i in 0..steps.size {
    step = fold.steps[i]
    is_on_arm = (i >= bead) == (outward(fold, bead) > 0)
    (steps[i].dx, steps[i].dy)
      == if is_on_arm { swept(fold, bead, move, step.dx, step.dy) } else { (step.dx, step.dy) }
  }
}

proof fn beads_follow_their_steps(
  fold: Fold,
  bead: Int,
  move: Pivot,
  steps: [Direction],
  cells: [Cell],
) {
  require 0 < bead < fold.steps.size, steps_reach_targets(fold, bead, move, steps)
  require cells.size == steps.size + 1,
    every i in 0..steps.size { cells[i + 1] == cells[i].moved(steps[i]) }
  claim every i in 0..cells.size { offset(cells, bead, i) == target(fold, bead, move, i) }

  prove every i in 0..cells.size { offset(cells, bead, i) == target(fold, bead, move, i) } by {
    bead_follows_its_steps(fold, bead, move, steps, cells, i)
  }
}

proof fn bead_follows_its_steps(
  fold: Fold,
  bead: Int,
  move: Pivot,
  steps: [Direction],
  cells: [Cell],
  at: Int,
) {
  require 0 < bead < fold.steps.size,
    steps_reach_targets(fold, bead, move, steps),
    0 <= at < cells.size
  require cells.size == steps.size + 1,
    every i in 0..steps.size { cells[i + 1] == cells[i].moved(steps[i]) }
  claim offset(cells, bead, at) == target(fold, bead, move, at)
  decreases (at - bead).abs()

  if at > bead {
    bead_follows_its_steps(fold, bead, move, steps, cells, at - 1)
  } else if at < bead {
    bead_follows_its_steps(fold, bead, move, steps, cells, at + 1)
  }
}

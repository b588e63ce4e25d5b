// A pivot holds one bead still and moves one arm of the chain about it, all in one piece. Moving
// either arm would give the same shape, so it's the shorter one that moves.
part pivot_proofs

import ./folds
import ./folds { Fold, Pair }
import ./grid { Cell, Direction }

pub type Pivot = counterclockwise | clockwise | flip

pub type Outcome = moved(Fold) | blocked(Pair) | no_change

// Nothing lies beyond an end bead, so there's nothing to pivot there.
pub fn can_pivot_at(fold: Fold, bead: Int) -> Bool { 0 < bead < fold.steps.size }

// Whether the arm that moves is the one with the later beads.
pub fn moves_tail(fold: Fold, bead: Int) -> Bool { bead >= fold.cells.size / 2 }

pub fn pivot(fold: Fold, bead: Size, move: Pivot) -> Outcome {
  require can_pivot_at(fold, bead)
  claim if result is :moved(next) { next.cells.size == fold.cells.size }

  // Every bead goes where the move sends it, unless two would meet.
  claim if result is :moved(next) {
    every i in 0..fold.cells.size { offset(next.cells, bead, i) == target(fold, bead, move, i) }
  }

  claim if result is :blocked(pair) {
    pair.earlier < pair.later < fold.cells.size
      and target(fold, bead, move, pair.earlier) == target(fold, bead, move, pair.later)
  }

  claim (result is :no_change)
    == every i in 0..fold.cells.size { target(fold, bead, move, i) == offset(fold.cells, bead, i) }

  steps = pivoted_steps(fold, bead, move)
  proof beads_follow_their_steps(fold, bead, move, steps, folds.walk(steps))
  if steps == fold.steps { return :no_change }
  if Fold.of(steps) is some(next) { return :moved(next) }
  :blocked(folds.first_clash(folds.walk(steps)) else panic("only a clash stops a fold"))
}

// The beads at which some move is possible. In a tight fold there may be only a few.
pub fn loose_beads(fold: Fold) -> List<Size> {
  var loose = List<Size>()
  for bead in 1..fold.steps.size {
    if Pivot.all.any(move => pivot(fold, bead, move) is :moved(_)) { loose.push(bead) }
  }

  loose
}

// The steps after a pivot, whether or not there's room for it.
fn pivoted_steps(fold: Fold, bead: Size, move: Pivot) -> List<Direction> {
  require can_pivot_at(fold, bead)
  claim steps_reach_targets(fold, bead, move, result)

  is_tail = moves_tail(fold, bead)
  (before, after) = (fold.steps[bead - 1], fold.steps[bead])
  (held, swung) = if is_tail { (before, after) } else { (after, before) }

  // A swing that would lay the arm back along the held link goes on past it.
  goes_past = move != :flip and moved(swung, move, held) == held.opposite()
  List.filled_by(fold.steps.size, i => {
    step = fold.steps[i]
    if (i >= bead) != is_tail { return step }
    if goes_past { step.opposite() } else { moved(step, move, held) }
  })
}

fn moved(step: Direction, move: Pivot, held: Direction) -> Direction {
  match move {
    :counterclockwise => step.counterclockwise()
    :clockwise => step.clockwise()
    :flip => step.mirrored(held)
  }
}

// ## What a pivot means
// These go by where the beads lie, and not by their steps.

// How far east and south of `bead` another bead is.
pub spec fn offset(cells: [Cell], bead: Int, other: Int) -> (Int, Int) {
  require 0 <= bead < cells.size, 0 <= other < cells.size

  (cells[other].x - cells[bead].x, cells[other].y - cells[bead].y)
}

// Where a pivot sends bead `i`, as an offset from the bead that's held still.
pub spec fn target(fold: Fold, bead: Int, move: Pivot, i: Int) -> (Int, Int) {
  require 0 < bead < fold.steps.size, 0 <= i < fold.cells.size

  from = offset(fold.cells, bead, i)
  is_on_arm = if outward(fold, bead) > 0 { i > bead } else { i < bead }
  if is_on_arm { swept(fold, bead, move, from.0, from.1) } else { from }
}

// The way along the chain to the shorter arm. If they're as long, that's the tail.
spec fn outward(fold: Fold, bead: Int) -> Int {
  if fold.steps.size - bead <= bead { 1 } else { -1 }
}

// The same turn or mirror image is applied to the whole arm.
spec fn swept(fold: Fold, bead: Int, move: Pivot, east: Int, south: Int) -> (Int, Int) {
  require 0 < bead < fold.steps.size

  held = offset(fold.cells, bead, bead - outward(fold, bead))
  (swung_east, swung_south) = offset(fold.cells, bead, bead + outward(fold, bead))
  match move {
    :flip => if held.1 == 0 { (east, -south) } else { (-east, south) }
    :clockwise => if (-swung_south, swung_east) == held { (-east, -south) } else { (-south, east) }
    :counterclockwise => if (swung_south, -swung_east) == held {
      (-east, -south)
    } else {
      (south, -east)
    }
  }
}

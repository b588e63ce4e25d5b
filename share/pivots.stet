// A pivot holds one bead still and moves one arm of the chain about it, all in one piece. Moving
// either arm would give the same shape, so it's the shorter one that moves.
import ./folds
import ./folds { Fold, Pair }
import ./grid { Direction }

pub type Move = counterclockwise | clockwise | flip

pub type Outcome = moved(Fold) | blocked(Pair) | no_change

// Nothing lies beyond an end bead, so there's nothing to pivot there.
pub fn can_pivot_at(fold: Fold, bead: Int) -> Bool { 0 < bead < fold.steps.size }

// Whether the arm that moves is the one with the later beads.
pub fn moves_tail(fold: Fold, bead: Int) -> Bool { bead >= fold.cells.size / 2 }

pub fn pivot(fold: Fold, bead: Size, move: Move) -> Outcome {
  require can_pivot_at(fold, bead)
  claim if result is :moved(next) { next.cells.size == fold.cells.size }

  steps = pivoted_steps(fold, bead, move)
  if steps == fold.steps { return :no_change }
  if Fold.of(steps) is some(next) { return :moved(next) }
  :blocked(folds.first_clash(folds.walk(steps)) else panic("only a clash stops a fold"))
}

// The beads at which some move is possible. In a tight fold there may be only a few.
pub fn loose_beads(fold: Fold) -> List<Size> {
  var loose = List<Size>()
  for bead in 1..fold.steps.size {
    if Move.all.any(move => pivot(fold, bead, move) is :moved(_)) { loose.push(bead) }
  }

  loose
}

// The steps after a pivot, whether or not there's room for it.
fn pivoted_steps(fold: Fold, bead: Size, move: Move) -> List<Direction> {
  is_tail = moves_tail(fold, bead)
  (before, after) = (fold.steps[bead - 1], fold.steps[bead])
  (held, swung) = if is_tail { (before, after) } else { (after, before) }

  // A swing that would lay the arm back along the held link goes on past it.
  goes_past = move != :flip and moved(swung, move, held) == held.opposite()
  List.filled_by(fold.steps.size, i => {
    step = fold.steps[i]
    if (i >= bead) != is_tail { return step }
    if goes_past { step.opposite() } else { moved(step, move, held) }
  })
}

fn moved(step: Direction, move: Move, held: Direction) -> Direction {
  match move {
    :counterclockwise => step.counterclockwise()
    :clockwise => step.clockwise()
    :flip => step.mirrored(held)
  }
}

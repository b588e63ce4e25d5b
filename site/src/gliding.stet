import ../../share/grid { Direction }
import ./geometry
import ./geometry { Point }

const glide_ms = 260.0

// Gives the places of a chain's beads, which glide to each new fold. It's the links' angles that
// change, so the chain stays whole on the way.
pub helper gliding(steps: List<Direction>) {
  var angles: List<F64> = geometry.angles_of(steps)
  pub live points: List<Point> = geometry.points_of(@angles)
  pub live has_arrived = @angles == geometry.angles_of(steps)

  task glide {
    restart on steps

    (from, to) = (@angles, geometry.angles_of(steps))
    if from != to and not Window.matches_media("(prefers-reduced-motion: reduce)") {
      began = await Window.next_frame()
      loop {
        progress = (await Window.next_frame() - began) / glide_ms
        if progress >= 1.0 { break }
        @angles = geometry.angles_between(from, to, 1.0 - (1.0 - progress) * (1.0 - progress))
      }
    }

    @angles = to
  }
}

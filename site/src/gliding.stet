import ../../share/grid { Direction }
import ./geometry
import ./geometry { Point }

const glide_ms = 260.0

// Gives the places of a chain's beads, which glide to each new fold. Usually it's the links' angles
// that change, so the chain stays whole on the way. But if a pull is being made or undone, `anchor`
// is a bead that stays in its cell, and the beads that move slide straight to theirs.
pub helper gliding(steps: List<Direction>, anchor: Size?) {
  var angles: List<F64> = geometry.angles_of(steps)

  // How far each bead has still to slide, if any has.
  var lags = List<Point>()
  pub live points: List<Point> = geometry.lagging(geometry.points_of(@angles), @lags)
  pub live has_arrived = @angles == geometry.angles_of(steps) and @lags.is_empty()

  task glide {
    restart on steps

    to = geometry.angles_of(steps)
    if not @has_arrived and not Window.matches_media("(prefers-reduced-motion: reduce)") {
      if anchor is some(bead) {
        @lags = geometry.lags_of(@points, geometry.points_of(to), bead)
        @angles = to
      }

      (from, first_lags) = (@angles, @lags)
      began = await Window.next_frame()
      loop {
        progress = (await Window.next_frame() - began) / glide_ms
        if progress >= 1.0 { break }
        left = (1.0 - progress) * (1.0 - progress)
        @angles = geometry.angles_between(from, to, 1.0 - left)
        @lags = first_lags.map(lag => Point { x: lag.x * left, y: lag.y * left })
      }
    }

    @angles = to
    @lags = []
  }
}

import page
import extra/gestures
import ../../share/grid { Diagonal }
import ./bench { bench }
import ./geometry
import ./geometry { Frame, Point }

// Pulls a bead that's dragged on the board, which shows `frame` and has the held bead at `held`.
// The pointer's events come from the bead that was pressed.
pub helper dragging(bench: bench, frame: Frame, held: Point) {
  var pointers = gestures.Pointers.new()

  // Where the bead has been dragged to. It's none while the press may still be a tap.
  pub var at: Point? = none

  pub fn press(bead: Size, event: PointerEvent) {
    if event.button != 0 { return }
    @pointers.press(event)
    if @pointers.count() == 1 { bench.choose(bead) } else { cancel() }
  }

  pub fn move(event: PointerEvent) {
    if @pointers.move(event) is none { return }
    board = page.rect("#board") else return
    point = frame.point_under(
      event.client_x - board.x,
      event.client_y - board.y,
      board.width,
      board.height,
    )
    @at = point
    bench.preview(way_to(point))
  }

  pub fn drop() {
    dropped_at = @at
    cancel()
    point = dropped_at else return
    if way_to(point) is some(way) {
      bench.pull(way)
    } else if geometry.cells_between(held, point) != (0.0, 0.0) {
      bench.refuse_drop()
    }
  }

  pub fn cancel() {
    @pointers = gestures.Pointers.new()
    @at = none
    bench.preview(none)
  }

  fn way_to(point: Point) -> Diagonal? {
    Diagonal.all.first_where(
      way => (F64(way.dx), F64(way.dy)) == geometry.cells_between(held, point)
    )
  }
}

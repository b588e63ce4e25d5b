// Where things go in a drawing of a chain. A cell of the grid is one unit across.
import ../../share/grid { Direction }

pub data Point { x: F64, y: F64 }

pub fn Point.halfway_to(self, other: Point) -> Point {
  Point { x: (@x + other.x) / 2.0, y: (@y + other.y) / 2.0 }
}

const quarter_turn = 1.5707963267948966

// The angle of each link, in quarter turns clockwise from the east.
pub fn angles_of(steps: [Direction]) -> List<F64> { steps.map(step => F64(Int(step))) }

// Turns each link part of the way, by the shorter route. Half turns all go clockwise.
pub fn angles_between(from: [F64], to: [F64], progress: F64) -> List<F64> {
  List.filled_by(from.size, i => {
    difference = to[i] - from[i]
    shortest = difference - 4.0 * ((difference - 2.0) / 4.0).ceil()
    from[i] + shortest * progress
  })
}

// Lays out the links at these angles. The middle bead is at the origin, since no pivot moves it.
pub fn points_of(angles: [F64]) -> List<Point> {
  var points: List<Point> = [Point { x: 0.0, y: 0.0 }]
  for i, angle in angles {
    radians = angle * quarter_turn
    points.push(Point { x: points[i].x + radians.cos(), y: points[i].y + radians.sin() })
  }

  middle = points[points.size / 2]
  points.map(point => Point { x: rounded(point.x - middle.x), y: rounded(point.y - middle.y) })
}

// Moves a drawing by whole cells, so that this bead is at that place.
pub fn pinned(points: [Point], bead: Size, at: Point) -> List<Point> {
  (dx, dy) = cells_between(points[bead], at)
  points.map(point => Point { x: point.x + dx, y: point.y + dy })
}

// How far each bead is from where it's going, once both drawings have the anchor in one cell. The
// grid looks the same after a shift by whole cells, so nothing is seen to jump.
pub fn lags_of(from: [Point], to: [Point], anchor: Size) -> List<Point> {
  shifted = pinned(from, anchor, to[anchor])
  List.filled_by(to.size, i => Point { x: shifted[i].x - to[i].x, y: shifted[i].y - to[i].y })
}

pub fn lagging(points: [Point], lags: [Point]) -> List<Point> {
  if lags.is_empty() { return points }
  List.filled_by(points.size, i => {
    Point { x: rounded(points[i].x + lags[i].x), y: rounded(points[i].y + lags[i].y) }
  })
}

// Adding zero turns a negative zero into a plain one.
fn rounded(length: F64) -> F64 { (length * 1000.0).round() / 1000.0 + 0.0 }

// The `points` of an SVG polyline.
pub fn polyline(points: [Point]) -> Text { points.map(point => "{point.x},{point.y}").join(" ") }

// The part of the grid that a drawing shows.
pub data Frame { left: F64, top: F64, width: F64, height: F64 }

// The frame that has these points in its middle. A small chain isn't enlarged past `least`.
pub fn frame(points: [Point], margin: F64, least: F64) -> Frame {
  (left, width) = span(points.map(point => point.x), margin, least)
  (top, height) = span(points.map(point => point.y), margin, least)
  Frame { left, top, width, height }
}

pub fn Frame.view_box(self) -> Text { "{@left} {@top} {@width} {@height}" }

pub fn view_box(points: [Point], margin: F64, least: F64) -> Text {
  frame(points, margin, least).view_box()
}

// What's drawn at this pixel of an <svg> of this size, which fits the frame into its middle.
pub fn Frame.point_under(self, x: F64, y: F64, width: F64, height: F64) -> Point {
  scale = min(width / @width, height / @height)
  Point {
    x: @left + @width / 2.0 + (x - width / 2.0) / scale,
    y: @top + @height / 2.0 + (y - height / 2.0) / scale,
  }
}

// How many cells east and south of one point another is, to the nearest cell.
pub fn cells_between(from: Point, to: Point) -> (F64, F64) {
  ((to.x - from.x).round(), (to.y - from.y).round())
}

fn span(positions: [F64], margin: F64, least: F64) -> (F64, F64) {
  (low, high) = (positions.min() else 0.0, positions.max() else 0.0)
  length = max(high - low + 2.0 * margin, least)
  ((low + high - length) / 2.0, length)
}

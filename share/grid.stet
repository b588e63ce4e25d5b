// The square grid. As on a screen, x grows to the east and y to the south.

pub data Cell { x: Int, y: Int }

// These go clockwise.
pub table Direction | letter: Str | dx: Int | dy: Int {
  east              | "E"         | 1       | 0
  south             | "S"         | 0       | 1
  west              | "W"         | -1      | 0
  north             | "N"         | 0       | -1
}

pub fn Cell.moved(self, step: Direction) -> Cell { Cell { x: @x + step.dx, y: @y + step.dy } }

// Cells that meet only at a corner don't touch.
pub fn Cell.touches(self, other: Cell) -> Bool {
  claim result
    == ((@x == other.x and (@y - other.y).abs() == 1)
      or (@y == other.y and (@x - other.x).abs() == 1))

  (@x - other.x).abs() + (@y - other.y).abs() == 1
}

pub fn Cell.step_to(self, other: Cell) -> Direction {
  require @touches(other)
  claim @moved(result) == other

  if other.y == @y {
    if other.x > @x { :east } else { :west }
  } else {
    if other.y > @y { :south } else { :north }
  }
}

pub table Direction.clockwise(self) -> Direction {
  :east  => :south
  :south => :west
  :west  => :north
  :north => :east
}

pub fn Direction.opposite(self) -> Direction { @clockwise().clockwise() }
pub fn Direction.counterclockwise(self) -> Direction { @opposite().clockwise() }

// The direction as it's seen in a mirror that lies along `axis`.
pub fn Direction.mirrored(self, axis: Direction) -> Direction {
  if self == axis or self == axis.opposite() { self } else { @opposite() }
}

// The way to a cell that meets this one only at a corner.
pub table Diagonal | dx: Int | dy: Int {
  northwest        | -1      | -1
  northeast        | 1       | -1
  southwest        | -1      | 1
  southeast        | 1       | 1
}

pub fn Cell.across(self, way: Diagonal) -> Cell { Cell { x: @x + way.dx, y: @y + way.dy } }

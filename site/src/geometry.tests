import ../../share/folds { all_folds }

test "a link turns by the shorter way" {
  expect angles_between([0.0, 3.0, 0.0], [1.0, 0.0, 3.0], 0.5) == [0.5, 3.5, -0.5]
}

test "an arm that's turned right round stays in one piece" {
  expect angles_between([0.0, 1.0, 2.0, 3.0], [2.0, 3.0, 0.0, 1.0], 0.5) == [1.0, 2.0, 3.0, 4.0]
}

test "a frame has the chain in its middle, and doesn't shrink past its least size" {
  expect view_box(points_of([0.0, 0.0, 0.0, 1.0]), 1.0, 4.0) == "-3 -1.5 5 4"
}

test "a pixel is traced to the grid, whichever way the drawing has room to spare" {
  shown = Frame { left: -3.0, top: -1.0, width: 8.0, height: 4.0 }
  expect shown.point_under(100.0, 0.0, 600.0, 200.0) == Point { x: -3.0, y: -1.0 }
  expect shown.point_under(400.0, 350.0, 400.0, 500.0) == Point { x: 5.0, y: 3.0 }
}

// The proofs are about a fold's cells, and the page lays it out afresh from angles.
test "every bead is drawn in its cell" {
  for fold in all_folds(5) {
    middle = fold.cells[3]
    expect points_of(angles_of(fold.steps))
      == fold.cells.map(cell => Point { x: F64(cell.x - middle.x), y: F64(cell.y - middle.y) })
  }
}

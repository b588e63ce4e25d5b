import ../../share/folds { all_folds }

test "a link turns by the shorter way" {
  expect angles_between([0.0, 3.0, 0.0], [1.0, 0.0, 3.0], 0.5) == [0.5, 3.5, -0.5]
}

test "an arm that's turned right round stays in one piece" {
  expect angles_between([0.0, 1.0, 2.0, 3.0], [2.0, 3.0, 0.0, 1.0], 0.5) == [1.0, 2.0, 3.0, 4.0]
}

test "a frame has the chain in its middle, and doesn't shrink past its least size" {
  expect view_box(points_of([0.0, 0.0, 0.0, 1.0]), 1.0, 4.0) == "-3 -1.5 5 4"
}

// The proofs are about a fold's cells, and the page lays it out afresh from angles.
test "every bead is drawn in its cell" {
  for fold in all_folds(5) {
    middle = fold.cells[3]
    expect points_of(angles_of(fold.steps))
      == fold.cells.map(cell => Point { x: F64(cell.x - middle.x), y: F64(cell.y - middle.y) })
  }
}

// Proves that dragging a line of cells, from either end, moves the beads as the rule says.
part of pulls

spec fn has_room(cells: [Cell], bead: Size, to: Cell, corner: Cell) -> Bool {
  folds.is_whole(cells)
    and folds.are_apart(cells)
    and 0 < bead < cells.size
    and cells[bead - 1].touches(to)
    and to.touches(corner)
    and corner.touches(cells[bead])
    and (every i in 0..cells.size { cells[i] != to })
    and (bead + 1 == cells.size
      or cells[bead + 1].touches(to)
      or every i in 0..cells.size { cells[i] != corner })
}

spec fn is_dragged(cells: [Cell], bead: Size, to: Cell, corner: Cell, moved: [Cell]) -> Bool {
  moved.size == cells.size and every i in 0..cells.size {
    stays = i < bead or (i > bead and cells[i].touches(moved[i - 1]))
    moved[i] == if stays { cells[i] } else { next_cell(cells, bead, to, corner, i) }
  }
}

// Where a bead comes in the line that starts from the anchor's end. It also converts back.
spec fn rank(fold: Fold, bead: Int, way: Diagonal, i: Int) -> Int {
  if anchor_of(fold, bead, way) < bead { i } else { fold.steps.size - i }
}

proof fn dragging_keeps_to_the_rule(
  fold: Fold,
  bead: Size,
  way: Diagonal,
  line: [Cell],
  to: Cell,
  corner: Cell,
  moved: [Cell],
  at: Int,
) {
  spec first = rank(fold, bead, way, bead)

  require bead < fold.cells.size, line.size == fold.cells.size
  require every i, cell in line { (cell.x, cell.y) == place(fold, rank(fold, bead, way, i)) }
  require (to.x, to.y) == goal_of(fold, bead, way),
    (corner.x, corner.y) == corner_of(fold, bead, way)
  require first > 0, is_dragged(line, first, to, corner, moved)

  require 0 <= at < line.size

  spec cell = moved[rank(fold, bead, way, at)]
  claim (cell.x, cell.y) == destination(fold, bead, way, at)

  decreases (at - bead).abs()

  if at != bead {
    ahead = if at > bead { at - 1 } else { at + 1 }
    dragging_keeps_to_the_rule(fold, bead, way, line, to, corner, moved, ahead)
  }
}

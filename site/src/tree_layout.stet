// Arranges a family tree. Each generation is a column, and the line to the best is the top row.
import ../../share/family { Relative }

// `hidden_children` counts those that were left out.
pub data Place { key number: Size, column: Size, row: Size, hidden_children: Int }

// A shape and its ancestors, back to the straight chain.
pub fn line_from(shapes: [Relative], number: Size) -> List<Size> {
  var line: List<Size> = [number]
  while shapes[line[line.size - 1]].parent is some(parent) { line.push(parent) }
  line
}

// A large family is cut down to about `limit` shapes, by leaving out those with the fewest
// contacts. The selected shape is added afterward, with its best children, so that choosing it
// removes nothing.
pub fn worth_drawing(shapes: [Relative], selected: Size, limit: Int) -> Set<Size> {
  ranked = shapes.sorted_by(shape => -shape.contacts)
  var drawn = Set<Size>()
  for shape in ranked {
    if drawn.size >= limit { break }
    for number in line_from(shapes, shape.number) { _ = drawn.add(number) }
  }

  children = ranked.filter(shape => shape.parent == selected).map(shape => shape.number)
  for number in line_from(shapes, selected) + children[..min(children.size, limit / 4)] {
    _ = drawn.add(number)
  }

  drawn
}

// Each branch goes in the highest row that has room for it. Branches that start further right go
// first, so that no two lines cross. A parent always comes before its children in the result.
pub fn arrange(shapes: [Relative], drawn: Set<Size>) -> List<Place> {
  children = children_by_promise(shapes)
  var places = List<Place>(), first_free_row = List.filled(shapes.size, Size(0))
  var waiting: List<(Size, Size)> = [(0, 0)]
  while waiting.pop() is some((head, first_column)) {
    branch = branch_from(head, children, drawn)
    row = first_free_row[first_column..first_column + branch.size].max() else 0
    for offset, number in branch {
      column = first_column + offset
      shown = children[number].filter(child => drawn.has(child))
      places.push(Place {
        number,
        column,
        row,
        hidden_children: children[number].size - shown.size,
      })

      first_free_row[column] = row + 1
      for i in reverse 1..shown.size { waiting.push((shown[i], column + 1)) }
    }
  }

  places
}

// Follows the most promising child of each shape, for as long as there's one to draw.
fn branch_from(head: Size, children: [List<Size>], drawn: Set<Size>) -> List<Size> {
  var branch: List<Size> = [head]
  while children[branch[branch.size - 1]].first_where(child => drawn.has(child)) is some(next) {
    branch.push(next)
  }

  branch
}

// Lists each shape's children, starting with the one that has the best descendant.
fn children_by_promise(shapes: [Relative]) -> List<List<Size>> {
  var promise = shapes.map(shape => (-shape.contacts, shape.number))
  var children = List.filled(shapes.size, List<Size>())
  for _, shape in reverse shapes {
    parent = shape.parent else continue
    promise[parent] = min(promise[parent], promise[shape.number])
    children[parent].push(shape.number)
  }

  for edit siblings in children { siblings.sort_by(number => promise[number]) }
  children
}

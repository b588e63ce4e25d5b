// Arranges a family tree. Each generation is a column, and the line to the best is the top row.
import ../../share/family { Relative }

const longest_whole_line = 40
const last_steps_kept = 10

// These are in pixels, when the tree is at its natural size.
pub const card_width = 104
pub const card_height = 112
pub const margin = 16
const column_width = card_width + 24
const row_height = card_height + 14

// A shape hangs from its nearest ancestor that's drawn. `hidden_children` counts the children that
// were left out.
pub data Place {
  key number: Size,
  hangs_from: Size?,
  column: Size,
  row: Size,
  hidden_children: Int,
}

pub fn Place.left(self) -> Int { margin + @column * column_width }
pub fn Place.top(self) -> Int { margin + @row * row_height }

// A shape and its ancestors, back to the straight chain.
pub fn line_from(shapes: [Relative], number: Size) -> List<Size> {
  var line: List<Size> = [number]
  while shapes[line[line.size - 1]].parent is some(parent) { line.push(parent) }
  line
}

// Players can make a line as long as they like. So a long one is cut down to its last few steps,
// the start, and the steps that added a contact to it.
fn landmarks(shapes: [Relative], number: Size) -> List<Size> {
  line = line_from(shapes, number)
  if line.size <= longest_whole_line { return line }
  var kept = List<Size>(), most = -1
  for steps_back, step in reverse line {
    if steps_back < last_steps_kept or shapes[step].contacts > most { kept.push(step) }
    most = max(most, shapes[step].contacts)
  }

  kept
}

// A large family is cut down to about `limit` shapes, by leaving out those with the fewest
// contacts. The selected shape is added afterward, with its best children, so that it takes the
// place of none of those.
pub fn worth_drawing(shapes: [Relative], selected: Size, limit: Int) -> Set<Size> {
  ranked = shapes.sorted_by(shape => -shape.contacts)
  var drawn = Set<Size>()
  for shape in ranked {
    if drawn.size >= limit { break }
    if drawn.has(shape.number) { continue }
    for number in landmarks(shapes, shape.number) { _ = drawn.add(number) }
  }

  children = ranked.filter(shape => shape.parent == selected).map(shape => shape.number)
  for number in landmarks(shapes, selected) + children[..min(children.size, limit / 4)] {
    _ = drawn.add(number)
  }

  drawn
}

// Each branch goes in the highest row that has room for it. Branches that start further right go
// first, so that no two lines cross. A parent always comes before its children in the result.
pub fn arrange(shapes: [Relative], drawn: Set<Size>) -> List<Place> {
  hangs_from = nearest_drawn_ancestors(shapes, drawn)
  children = children_by_promise(shapes, drawn, hangs_from)
  var hidden_children = List.filled(shapes.size, 0)
  for shape in shapes {
    if not drawn.has(shape.number) and shape.parent is some(parent) { hidden_children[parent] += 1 }
  }

  var places = List<Place>(), first_free_row = List.filled(shapes.size, Size(0))
  var waiting: List<(Size, Size)> = [(0, 0)]
  while waiting.pop() is some((head, first_column)) {
    branch = branch_from(head, children)
    row = first_free_row[first_column..first_column + branch.size].max() else 0
    for offset, number in branch {
      column = first_column + offset
      places.push(Place {
        number,
        hangs_from: hangs_from[number],
        column,
        row,
        hidden_children: hidden_children[number],
      })

      first_free_row[column] = row + 1
      for i in reverse 1..children[number].size { waiting.push((children[number][i], column + 1)) }
    }
  }

  places
}

fn nearest_drawn_ancestors(shapes: [Relative], drawn: Set<Size>) -> List<Size?> {
  var nearest = List<Size?>()
  for shape in shapes {
    nearest.push(
      if shape.parent is some(parent) and not drawn.has(parent) {
        nearest[parent]
      } else {
        shape.parent
      }
    )
  }

  nearest
}

// Follows the most promising child of each shape, for as long as there's one to draw.
fn branch_from(head: Size, children: [List<Size>]) -> List<Size> {
  var branch: List<Size> = [head]
  while children[branch[branch.size - 1]].first() is some(next) { branch.push(next) }

  branch
}

// Lists the shapes that hang from each, starting with the one that has the best descendant.
fn children_by_promise(
  shapes: [Relative],
  drawn: Set<Size>,
  hangs_from: [Size?],
) -> List<List<Size>> {
  var promise = shapes.map(shape => (-shape.contacts, shape.number))
  var children = List.filled(shapes.size, List<Size>())
  for _, shape in reverse shapes {
    parent = shape.parent else continue
    promise[parent] = min(promise[parent], promise[shape.number])
    if drawn.has(shape.number) and hangs_from[shape.number] is some(ancestor) {
      children[ancestor].push(shape.number)
    }
  }

  for edit siblings in children { siblings.sort_by(number => promise[number]) }
  children
}

// Each pair is a shape's parent and its contacts. The straight chain goes before them.
fn family_of(descendants: [(Size, Int)]) -> List<Relative> {
  start = Relative {
    number: 0,
    parent: none,
    path: "",
    contacts: 0,
    finder: "",
    published_at: Moment.epoch(),
  }

  var shapes: List<Relative> = [copy start]
  for (parent, contacts) in descendants {
    shapes.push(Relative { ..start, number: shapes.size, parent, contacts })
  }

  shapes
}

fn sketch(shapes: [Relative], selected: Size = 0, limit: Int = 100) -> List<Text> {
  places = arrange(shapes, worth_drawing(shapes, selected, limit)).sorted_by(place => place.number)
  places.map(it => "{it.number} at {it.column},{it.row}" + "+".repeat(it.hidden_children))
}

test "the line to the best is the top row, even if it dips and another line ties" {
  shapes = family_of([(0, 2), (1, 3), (1, 1), (3, 4), (2, 4)])
  expect sketch(shapes) == ["0 at 0,0", "1 at 1,0", "2 at 2,1", "3 at 2,0", "4 at 3,0", "5 at 3,1"]
}

test "a large family keeps its best shapes, and the one that's selected" {
  shapes = family_of([(0, 1), (0, 0), (2, 5), (0, 4), (1, 2), (5, 1)])
  expect sketch(shapes, selected: 3, limit: 4) == ["0 at 0,0+", "2 at 1,0", "3 at 2,0", "4 at 1,1"]
  expect sketch(shapes, selected: 1, limit: 4)
    == ["0 at 0,0", "1 at 1,2", "2 at 1,0", "3 at 2,0", "4 at 1,1", "5 at 2,2+"]
}

test "every shape has a place of its own, and no lines cross" (draws: List<(u8, u8)>) {
  shapes = family_of(
    List.filled_by(min(draws.size, 60), i => (Size(Int(draws[i].0) % (i + 1)), Int(draws[i].1) % 5))
  )
  places = arrange(shapes, worth_drawing(shapes, 0, 100)).sorted_by(place => place.number)
  expect places.map(place => place.number) == shapes.map(shape => shape.number)
  expect Set.of(places.map(place => (place.column, place.row))).size == shapes.size
  for shape in shapes {
    (child, parent) = (places[shape.number], places[shape.parent else continue])
    expect child.column == parent.column + 1 and child.row >= parent.row

    // The line down from the parent passes no shape that has lines of its own coming out.
    for other in shapes.filter_map(it => it.parent).map(number => places[number]) {
      expect other.column != parent.column or not (parent.row < other.row <= child.row)
    }
  }
}

// A run of shapes that each come from the one before, and have this many contacts.
data Run { from: u16, length: u8, contacts: u8 }
type Runs = List<Run> where it.size <= 12

fn family_in(runs: [Run]) -> List<Relative> {
  var descendants = List<(Size, Int)>()
  for run in runs {
    back = Int(run.from) % (descendants.size + 1)
    for i in 0..=Int(run.length) {
      parent = Size(descendants.size - if i == 0 { back } else { 0 })
      descendants.push((parent, if i == run.length { Int(run.contacts) % 36 } else { 0 }))
    }
  }

  family_of(descendants)
}

test "a tree of any depth is small, and has the leading shapes and the steps that added a contact to the best's line" (
  runs: Runs,
  pick: u16,
) {
  shapes = family_in(runs)
  selected = Size(Int(pick) % shapes.size)
  places = arrange(shapes, worth_drawing(shapes, selected, 120))
  drawn = Set.of(places.map(place => place.number))
  expect min(shapes.size, 120) <= places.size <= 240
  expect Set.of(places.map(place => (place.column, place.row))).size == places.size

  leading = shapes.sorted_by(shape => -shape.contacts)[..min(shapes.size, 3)]
  expect drawn.has(selected) and leading.all(shape => drawn.has(shape.number))

  line = line_from(shapes, leading[0].number).map(number => copy shapes[number])
  for i, step in line {
    if line[i + 1..].all(earlier => earlier.contacts < step.contacts) {
      expect places.any(place => place.number == step.number and place.row == 0)
    }
  }
}

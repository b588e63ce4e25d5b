import ./folds { Fold, all_folds, fold_of }

fn of_path(chain: Str, path: Str) -> Signature { signature(chain, fold_of(path).steps) }

fn count_shapes(chain: Str) -> Int {
  Set.of(all_folds(chain.size - 1).map(fold => signature(chain, fold.steps))).size
}

// What a player sees: each bead's place and color, and each link, with no hint of which end is
// first. The numbers are doubled so that a link can go halfway between its beads.
fn picture(chain: Str, places: [(Int, Int)]) -> List<(Int, Int, u8)> {
  left = places.map(place => place.0).min() else 0
  top = places.map(place => place.1).min() else 0
  var marks = List<(Int, Int, u8)>()
  for i, (x, y) in places {
    marks.push((2 * (x - left), 2 * (y - top), chain[i]))
    if places.get(i + 1) is some((next_x, next_y)) {
      marks.push((x + next_x - 2 * left, y + next_y - 2 * top, '-'))
    }
  }

  marks.sorted()
}

// The slow way to tell shapes apart, which draws all eight copies and keeps the first.
pub fn plainest_picture(chain: Str, fold: Fold) -> List<(Int, Int, u8)> {
  var pictures = List<List<(Int, Int, u8)>>()
  for (across, down) in [(1, 1), (1, -1), (-1, 1), (-1, -1)] {
    pictures.push(picture(chain, fold.cells.map(cell => (cell.x * across, cell.y * down))))
    pictures.push(picture(chain, fold.cells.map(cell => (cell.y * down, cell.x * across))))
  }

  pictures.min() else panic("there are eight")
}

test "two folds share a signature just when they look alike, however they're held" {
  chain = each("OWWO", "OOWO", "OWOWO", "OOWWOO", "OWWOWO", "OWOOOWO", "OWWOWOO")
  pairs = all_folds(chain.size - 1).map(fold => {
    (signature(chain, fold.steps), plainest_picture(chain, fold))
  })

  distinct_pairs = Set.of(pairs).size
  expect Set.of(pairs.map(pair => pair.0)).size == distinct_pairs
  expect Set.of(pairs.map(pair => pair.1)).size == distinct_pairs
}

// These are the published numbers of shapes whose ends can't be told apart (OEIS A037245).
test "a chain of one color has the known number of shapes" {
  expect [4, 5, 6, 7, 8].map(size => count_shapes("O".repeat(size))) == [4, 9, 22, 56, 147]
}

test "a hook at the other end is a copy only if the chain reads the same from both" {
  expect of_path("OWWWO", "EEES") == of_path("OWWWO", "SEEE")
  expect of_path("OOWWO", "EEES") != of_path("OOWWO", "SEEE")
}

// The proofs would pass a new spelling, under which no saved signature would be found again.
test "a signature is spelled as it is in saved data" {
  expect of_path("OWWOWO", "ESWWN") == "LLAL"
  expect of_path("OWWOWO", "EEENE") == "AALR"
  expect of_path("OWWWWO", "ESWWW") == "AALL"
}

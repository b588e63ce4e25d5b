// Lays out a path that a test knows to be sound.
pub fn fold_of(path: Str) -> Fold {
  read("O".repeat(path.size + 1), path) else panic("not a fold")
}

// Tries every path of this many steps.
pub fn all_folds(step_count: Int) -> List<Fold> {
  var found: List<Fold> = [fold_of("")]
  for _ in 0..step_count {
    found = found.flat_map(fold => Direction.all.filter_map(step => Fold.of(fold.steps + [step])))
  }

  found
}

fn pairs_in(chain: Str, path: Str) -> List<(Int, Int)> {
  fold_of(path).contacts(chain).map(pair => (Int(pair.earlier), Int(pair.later)))
}

// These are the published numbers of self-avoiding walks (OEIS A001411).
test "there are as many folds as there are walks that avoid themselves" {
  expect [1, 2, 3, 4, 5, 6, 7].map(steps => all_folds(steps).size)
    == [4, 12, 36, 100, 284, 780, 2172]
}

test "a path is refused if it doubles back, closes a loop or doesn't fit the chain" {
  expect read("OWWOW", each("EWEE", "ESWN", "EEE", "EEEEE", "EEEX", "eeee", "", "EEÉ")) is none
  expect read("OWWOW", "ESWW")?.path() == "ESWW"
}

test "each letter is a step toward its point of the compass" {
  expect fold_of("ESSWNWNN").cells.map(cell => (cell.x, cell.y))
    == [(0, 0), (1, 0), (1, 1), (1, 2), (0, 2), (0, 1), (-1, 1), (-1, 0), (-1, -1)]
}

test "a contact is two oily beads that are side by side and not consecutive" {
  expect pairs_in("OWWO", "ESW") == [(0, 3)]
  expect pairs_in("OOOO", "ESW") == [(0, 3)]
  expect pairs_in(each("OWWW", "WOOO", "WWWW"), "ESW").is_empty()
  expect pairs_in("OOOO", each("EEE", "ESE", "ESS")).is_empty()

  // The last bead of this spiral is in the middle, where it touches three others.
  expect pairs_in("OOOOOOOOO", "EESSWWNE") == [(0, 7), (1, 8), (3, 8), (5, 8)]
}

test "the best known fold of the classic chain of 20 has 9 contacts" {
  expect pairs_in("OWOWWOOWOWWOWOOWWOWO", "ENNWSWNWWSESESWSEEN").size == 9
}

expect straight("OWWO").path() == "EEE"

import ./folds { all_folds, fold_of }

// As on the page, these count beads from 1.
fn outcome(path: Str, bead: Size, way: Diagonal) -> Outcome { pull(fold_of(path), bead - 1, way) }

fn moved_beads(before: Fold, after: Pulled) -> List<Int> {
  (was, is_now) = (before.cells[after.anchor], after.fold.cells[after.anchor])
  var beads = List<Int>()
  for i, cell in after.fold.cells {
    lies_at = Cell { x: cell.x - is_now.x + was.x, y: cell.y - is_now.y + was.y }
    if lies_at != before.cells[i] { beads.push(i + 1) }
  }

  beads
}

// Gives the new path, its contacts if every bead is oily, and the beads that moved.
fn pulled(path: Str, bead: Size, way: Diagonal) -> (Text, Int, List<Int>) {
  :moved(next) = outcome(path, bead, way) else panic("the pull was refused")
  contacts = next.fold.contacts("O".repeat(path.size + 1)).size
  (next.fold.path(), contacts, moved_beads(fold_of(path), next))
}

test "a corner or an end moves alone" {
  expect pulled("EEEESSSS", 5, :southwest) == ("EEESESSS", 0, [5])
  expect pulled("EEEESWWW", 9, :southeast) == ("EEEESWWS", 2, [9])
  expect pulled("EEE", 1, :northeast) == ("SEE", 0, [1])
}

test "the beads beyond follow, to the end of the chain if need be" {
  expect pulled("EEEESWWW", 6, :southwest) == ("EESSWNWW", 3, [1, 2, 3, 4, 5, 6])
}

test "following stops at the first bead that's already beside the one ahead" {
  expect pulled("EESENEEE", 2, :northwest) == ("NESEEEEE", 1, [2, 3, 4, 5])
}

test "a refused pull says why, and which bead is in the way" {
  expect outcome("EEEESWWW", 3, :southeast) == :refused(:cell_taken(7 - 1))
  expect outcome("EEEESWWW", 2, :southwest) == :refused(:corner_taken(9 - 1))
  expect outcome("EEEESWWW", 5, :northeast) == :refused(:out_of_reach)
  expect outcome("EEE", 1, :northwest) == :refused(:out_of_reach)
}

test "the middle of a spiral can't be pulled, and its outer end can" {
  expect not can_pull(fold_of("EESSWWNE"), 8) and can_pull(fold_of("EESSWWNE"), 0)
}

test "every pull of 7 beads moves one run of them, which starts at the bead that's pulled" {
  for fold in all_folds(6) {
    for bead in 1..=7 {
      for way in Diagonal.all {
        :moved(next) = pull(fold, bead - 1, way) else continue
        run = moved_beads(fold, next)
        expect run[run.size - 1] - run[0] == run.size - 1
        expect bead == if next.anchor < bead - 1 { run[0] } else { run[run.size - 1] }
      }
    }
  }
}

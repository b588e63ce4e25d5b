import ./folds { all_folds, fold_of }
import ./grid { Cell }
import ./signatures { signature }

fn after_pivot(path: Str, bead: Size, move: Pivot) -> Text {
  match pivot(fold_of(path), bead, move) {
    :moved(fold) => fold.path()
    :blocked(pair) => "{pair.earlier} meets {pair.later}"
    :no_change => "no change"
  }
}

test "a swing turns the shorter arm by a quarter" {
  expect after_pivot("EEEEE", 3, :clockwise) == "EEESS"
  expect after_pivot("EEEEE", 3, :counterclockwise) == "EEENN"
  expect after_pivot("EEEEE", 2, :clockwise) == "SSEEE"
  expect after_pivot("EEESW", 3, :counterclockwise) == "EEEES"
}

test "a swing goes past the link that's held" {
  expect after_pivot("EEESE", 3, :clockwise) == "EEENW"
  expect after_pivot("SEEEE", 1, :clockwise) == "NEEEE"
}

test "a flip mirrors the arm, and does nothing to one that's in line" {
  expect after_pivot("EEESE", 3, :flip) == "EEENE"
  expect after_pivot("NEEEE", 2, :flip) == "SEEEE"
  expect after_pivot("NEEEE", 3, :flip) == "no change"
}

test "a pivot that would put two beads in one place says which" {
  expect after_pivot("ESWW", 3, :clockwise) == "0 meets 4"
}

test "a bead isn't loose if every move there is blocked" {
  expect loose_beads(fold_of("EEE")) == [1, 2]

  // This spirals inward, so its last beads are walled in.
  expect loose_beads(fold_of("EEESSSWWWNNEESW")).last() == 11
}

fn squared_distance(a: Cell, b: Cell) -> Int { (a.x - b.x).pow(2) + (a.y - b.y).pow(2) }

test "both arms keep their shapes, whatever a player does" (tries: List<(u8, Pivot)>) {
  var fold = fold_of("EESSWSEEE")
  for (pick, move) in tries {
    bead = 1 + Int(pick) % 8
    :moved(next) = pivot(fold, bead, move) else continue
    for j in 0..10 {
      for i in 0..j {
        if i < bead < j { continue }
        expect squared_distance(next.cells[i], next.cells[j])
          == squared_distance(fold.cells[i], fold.cells[j])
      }
    }

    fold = next
  }
}

test "pivots lead from the straight chain to every shape of 8 beads" {
  chain = "OWWWWWWW"
  var waiting: List<Fold> = [folds.straight(chain)], reached = Set<Text>()
  while waiting.pop() is some(fold) {
    if not reached.add(signature(chain, fold.steps)) { continue }
    for bead in 1..7 {
      for move in Pivot.all {
        if pivot(fold, bead, move) is :moved(next) { waiting.push(next) }
      }
    }
  }

  expect reached.size == Set.of(all_folds(7).map(fold => signature(chain, fold.steps))).size
}

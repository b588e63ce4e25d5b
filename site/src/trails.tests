import ../../share/folds { fold_of }
import ../../share/moves { anns_moves, left, right, stages_of, wandering }

// Makes the moves as the board does, reading the trail back from its spelling each time.
fn recorded(start: Fold, moves: [Move]) -> List<Move>? {
  var spelled = "", fold = copy start
  for move in moves {
    var trail = read(start, spelled, fold)
    trail.follow(fold, move)
    spelled = trail.spelled()
    fold = move.made_on(fold) else fold
  }

  read(start, spelled, fold).moves_to(fold)
}

test "the moves between two visits to one fold are left out" {
  line = fold_of("EEEEEEEE")
  expect recorded(line, [right(5), left(8), right(8), right(6)]) == [right(5), right(6)]
  expect recorded(line, [right(5), right(5), right(5)]) == []

  // This ends at a mirror image of an earlier fold, which doesn't lie as that did.
  expect recorded(line, [right(5), right(5)]) == [right(5), right(5)]
}

test "a trail agrees with a plain list that has no limit" (tries: List<(u8, u8)>) {
  start = fold_of("EEEE")
  moves = tries.filter_map(((bead, kind)) => {
    read_move("{bead % 5 + 1}{["l", "r", "f", "nw", "ne", "sw", "se"][kind % 7]}")
  })

  var kept = List<Move>()
  for move in moves {
    stages = stages_of(start, kept)
    next = move.made_on(stages[kept.size]) else continue
    kept = if stages.find(next) is some(at) { kept[..at] } else { kept + [move] }
  }

  expect recorded(start, moves) == kept
}

test "over 300 moves aren't recorded, until the chain comes back to within them" {
  set_time_limit(2m)
  start = fold_of("E".repeat(19))
  moves = wandering(start, 300)
  expect recorded(start, moves) == moves
  expect recorded(start, moves + [right(2)]) is none
  expect recorded(start, moves + [right(2), right(2), right(2)]) == moves
}

test "an address's moves count only if they can all be made, and end at its fold" {
  (line, fold) = (fold_of("EEEEEEEE"), fold_of("EEEEESWW"))
  expect read(line, "5r.6r.6ne", fold).moves_to(fold) == anns_moves()
  for spelled in [
    "", "5r.6r", "5r.6r.6ne.2l", "5r.6r.6ne.1r", "5r.6r.6ne.", "0r", "99999999999999999999r", "é",
    "5", "r",
  ] {
    expect read(line, spelled, fold).moves_to(fold) is none
    expect read(line, spelled, fold_of("ESSSSSSS")).spelled() == ""
  }
}

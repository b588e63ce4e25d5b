import server/scenarios { TestClient, anonymous, kill, start, wait }
import ../share/moves { anns_moves, left, pull, right }
import ./families
import ./helpers/accounts { invited, joined, new_host, signed_in }
import ./helpers/games { discover, loose_paths, posted, schedule }
import ./helpers/racing { race }
import ./hosting
import ./main { play }
import ./people
import ./puzzles
import ./standings

with scenarios

test "a shape is a record only if it has more contacts than any before it" {
  play(() => {
    (ann, id) = (joined("ann"), posted(new_host(), "OWWOWO"))
    replies = ["EEEES", "ESWWW", "ESWSS", "ESWWN"].map(path => {
      published = ann.send(Server.shapes.publish(id, 0, path))
      (published.number, published.is_record)
    })

    // They have 0, 1, 1 and 2 contacts.
    expect replies == [(1, false), (2, true), (3, false), (4, true)]
  })
}

test "a turned or mirrored copy is refused, and the refusal names the finder" {
  play(() => {
    (ann, bo, id) = (joined("ann"), joined("bo"), posted(new_host(), "OWWOWO"))
    _ = discover(ann, id, 0, "ESWWW")
    for path in ["ESWWW", "SWNNN", "WNEEE", "NESSS", "ENWWW", "SENNN", "WSEEE", "NWSSS"] {
      expect discover(bo, id, 1, path) fails e
        and e.message.starts_with("ann already found this, as shape 1.")
    }

    expect discover(ann, id, 0, "SWNNN") fails e and e.message.starts_with("You already found this")
    expect discover(bo, id, 1, "NNNNN") fails e
      and e.message.starts_with("That's the straight chain")
  })
}

test "a shape in one puzzle doesn't stand in the way of another's" {
  play(() => {
    hana = new_host()
    for chain in ["OWWOWO", "OWWOOO"] {
      expect discover(hana, posted(hana, chain), 0, "ESWWW") == 1
    }
  })
}

test "a caller can't publish a broken or crossed chain, or make up a parent" {
  play(() => {
    (ann, id) = (joined("ann"), posted(new_host(), "OWWOWO"))
    for path in ["ESWNN", "EWEEE", "ESWW", "ESWWWW", "ES WW", ""] {
      expect discover(ann, id, 0, path) fails e and e.message.contains("isn't a fold of this chain")
    }

    for parent in [-1, 1, 99] {
      expect discover(ann, id, parent, "ESWWW") fails e
        and e.message.contains("isn't in this puzzle")
    }

    expect discover(ann, "nothing", 0, "ESWWW") fails e and e.kind is :not_found
    expect discover(anonymous(), id, 0, "ESWWW") fails e and e.kind is :signed_out
  })
}

test "a puzzle takes shapes until its time is up" {
  play(() => {
    (ann, id) = (joined("ann"), posted(new_host(), "OWWOWO", run: :hour))
    wait(59m)
    _ = discover(ann, id, 0, "ESWWW")
    wait(1m)
    expect discover(ann, id, 1, "ESWWN") fails e and e.message.contains("has closed")
  })
}

test "a player who has been disabled can't publish, and keeps their discoveries" {
  play(() => {
    ((ann, ann_id), id) = (invited("ann"), posted(new_host(), "OWWOWO"))
    _ = discover(ann, id, 0, "ESWWW")
    signed_in("admin").send(Server.people.set_disabled(ann_id, true))
    expect discover(ann, id, 1, "ESWWN") fails e and e.kind is :signed_out
    expect discover(joined("bo"), id, 0, "ESWWW") fails e and e.message.starts_with("ann already")
  })
}

// The overall standings find players by their names, so a finder's mustn't be removed or replaced.
test "a host can't withdraw or invite again a player who has accepted" {
  play(() => {
    ((ann, ann_id), hana) = (invited("ann"), new_host())
    _ = discover(ann, posted(hana, "OWWO"), 0, "ESW")
    expect hana.send(Server.people.withdraw(ann_id)) fails e and e.code == "in_use"
    expect hana.send(Server.people.invite("Other", "ann@example.com", :player)) fails e
      and e.code == "taken"
    expect hana.send(Server.standings.overall()).map(row => (copy row.name, row.points))
      == [("ann", 1)]
  })
}

test "when four players publish copies of one shape at once, exactly one discovers it" {
  play(() => {
    id = posted(new_host(), "OWWOWO")
    names = ["ann", "bo", "cy", "di"]
    (players, paths) = (names.map(name => joined(name)), ["ESWWW", "SWNNN", "ENWWW", "ESWWW"])
    requests = List.filled_by(4, i => players[i].new_call(Server.shapes.publish(id, 0, paths[i])))
    race(requests, replies => {
      expect replies.count(reply => reply.status() == 200) == 1
      first = names[replies.find_where(reply => reply.status() == 200) else never]
      expect replies.count(reply => reply.contains("{first} already found this")) == 3
    })
  })
}

test "a discovery is saved once, and kept, through crashes and a failing disk" {
  play(() => {
    (ann, bo, id) = (joined("ann"), joined("bo"), posted(new_host(), "OWWOWO"))
    same_call = ann.with_header("idempotency-key", "first-shape")
    _ = simulate(() => same_call.post_call(Server.shapes.publish(id, 0, "ESWWW")))
    expect discover(same_call, id, 0, "ESWWW") == 1
    kill()
    start([])
    expect discover(bo, id, 0, "ENWWW") fails e and e.message.starts_with("ann already found this")
    expect discover(bo, id, 1, "ESWWN") == 2
  })
}

test "after 200 shapes, a player can only publish a record" {
  set_time_limit(2m)
  play(() => {
    (hana, ann, bo) = (new_host(), joined("ann"), joined("bo"))
    id = posted(hana, "OWWWWOWW")
    paths = loose_paths("OWWWWOWW", 201)
    for path in paths[..200] { _ = discover(ann, id, 0, path) }
    expect discover(ann, id, 0, paths[200]) fails e and e.message.contains("has to beat the best")
    expect discover(bo, id, 0, paths[200]) == 201
    expect discover(ann, id, 0, "EESWWWW") == 202

    // The limit is for each puzzle.
    expect discover(ann, posted(hana, "OWWO"), 0, "EES") == 1
  })
}

// ## Moves

fn points_in(player: TestClient, id: Str) -> List<(Text, Int)> {
  player.send(Server.families.of_puzzle(id)).standings.map(row => (copy row.name, row.points))
}

test "a shape keeps its moves, and a fold that they pass through is still there to be found" {
  play(() => {
    (ann, bo, id) = (joined("ann"), joined("bo"), posted(new_host(), "OOOOOOOOO"))
    _ = discover(ann, id, 0, "EEEEESWW", moves: anns_moves())
    kill()
    start([])
    _ = discover(bo, id, 0, "EEEESWWW")
    expect points_in(bo, id) == [("ann", 2), ("bo", 1)]
    expect [0, 1, 2].map(number => bo.send(Server.families.moves(id, number)))
      == [[], anns_moves(), []]
    expect bo.send(Server.families.moves(id, 3)) fails e and e.kind is :not_found
    expect anonymous().send(Server.families.moves(id, 1)) fails e and e.kind is :signed_out
  })
}

test "a shape is refused, and nothing is saved, unless its moves end at exactly that fold" {
  play(() => {
    (bo, id) = (joined("bo"), posted(new_host(), "OOOOOOOOO"))
    hook = anns_moves()[..2]
    expect discover(bo, id, 0, "EESSWWNE", moves: anns_moves()) fails e
      and e.message == "Those moves don't end at this fold."
    expect discover(bo, id, 0, "EEEENWWW", moves: hook) fails e
      and e.message == "Those moves don't end at this fold."
    for impossible in [pull(3, :southeast), pull(10, :northeast), right(9), :pivot(2, :flip)] {
      expect discover(bo, id, 0, "EEEESWWW", moves: [right(5), right(6), impossible]) fails e
        and e.message == "Move 3 can't be made."
    }

    expect bo.send(Server.puzzles.one(id)).shape_count == 0
    expect discover(bo, id, 0, "EEEESWWW") == 1 and bo.send(Server.families.moves(id, 1)).is_empty()
  })
}

test "a shape with several faults is refused for closing, then its parent, fold, copy and moves" {
  play(() => {
    (hana, ann, bo) = (new_host(), joined("ann"), joined("bo"))
    (id, impossible) = (posted(hana, "OOOOOOOOO"), [pull(10, :northeast)])
    _ = discover(ann, id, 0, "EEEESWWW")
    for (parent, path, reason) in [
      (9, "ESWNEEEE", "The shape that you started from isn't in this puzzle."),
      (0, "ESWNEEEE", "That isn't a fold of this chain."),
      (0, "EEEENWWW", "ann already found this, as shape 1."),
      (0, "EEEEESWW", "Move 1 can't be made."),
    ] {
      expect discover(bo, id, parent, path, moves: impossible) fails e
        and e.message.starts_with(reason)
    }

    hana.send(Server.hosting.close(schedule(hana, id)))
    expect discover(bo, id, 9, "ESWNEEEE", moves: impossible) fails e
      and e.message == "This puzzle has closed, so it takes no more shapes."
  })
}

test "a shape may have 300 moves, but not 301" {
  play(() => {
    (bo, id) = (joined("bo"), posted(new_host(), "OOOOOOOOO"))

    // Three swings one way bring an arm back to where it was.
    detour = List.filled(297, right(8))
    expect discover(
      bo,
      id,
      0,
      "EEEEESWW",
      moves: detour + [left(5), left(5)] + anns_moves()[1..],
    ) fails e and e.message.contains("over 300 moves")
    expect discover(bo, id, 0, "EEEEESWW", moves: detour + anns_moves()) == 1
    expect bo.send(Server.families.moves(id, 1)).size == 300
  })
}

test "moves are played from the parent as it was saved, whichever way that faces" {
  play(() => {
    (ann, id) = (joined("ann"), posted(new_host(), "OOOOOOOOO"))
    _ = discover(ann, id, 0, "SSSSWWWW")
    expect discover(ann, id, 1, "EEEESWWW", moves: [right(6)]) fails _
    expect discover(ann, id, 0, "SSSSWNNN", moves: [right(6)]) fails _
    expect discover(ann, id, 1, "SSSSWNNN", moves: [right(6)]) == 2
  })
}

test "when two players publish one shape at once, it keeps the moves of the one who was first" {
  play(() => {
    (players, id) = ([joined("ann"), joined("bo")], posted(new_host(), "OOOOOOOOO"))
    (paths, routes) = (["EEEESWWW", "EEEENWWW"], [[right(5), right(6)], [left(5), left(6)]])
    requests =
      List.filled_by(2, i => players[i].new_call(Server.shapes.publish(id, 0, paths[i], routes[i])))
    race(requests, replies => {
      first = replies.find_where(reply => reply.status() == 200) else never
      expect replies[1 - first].contains("already found this")
      expect players[0].send(Server.families.moves(id, 1)) == routes[first]
    })
  })
}

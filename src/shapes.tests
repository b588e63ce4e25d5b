import tasks
import server/scenarios { TestClient, anonymous, kill, start, wait }
import ../share/folds { all_folds }
import ./account { joined, signed_in }
import ./main { play }
import ./people { invited }
import ./puzzles { new_host, posted }
import ./standings

with scenarios

// Returns the new shape's number.
pub fn discover(player: TestClient, puzzle_id: Str, parent: Int, path: Str) -> Int {
  player.send(Server.shapes.publish(puzzle_id, parent, path)).number
}

test "a shape is a record only if it has more contacts than any before it" {
  play(() => {
    (ann, id) = (joined("ann"), posted(new_host(), "OWWOWO"))
    replies = ["EEEES", "ESWWW", "ESWSS", "ESWWN"].map(path => {
      published = ann.send(Server.shapes.publish(id, 0, path))
      (published.number, published.is_record)
    })

    // They have 0, 1, 1 and 2 contacts.
    expect replies == [(1, false), (2, true), (3, false), (4, true)]
  })
}

test "a turned or mirrored copy is refused, and the refusal names the finder" {
  play(() => {
    (ann, bo, id) = (joined("ann"), joined("bo"), posted(new_host(), "OWWOWO"))
    _ = discover(ann, id, 0, "ESWWW")
    for path in ["ESWWW", "SWNNN", "WNEEE", "NESSS", "ENWWW", "SENNN", "WSEEE", "NWSSS"] {
      expect discover(bo, id, 1, path) fails e
        and e.message.starts_with("ann already found this, as shape 1.")
    }

    expect discover(ann, id, 0, "SWNNN") fails e and e.message.starts_with("You already found this")
    expect discover(bo, id, 1, "NNNNN") fails e
      and e.message.starts_with("That's the straight chain")
  })
}

test "a shape in one puzzle doesn't stand in the way of another's" {
  play(() => {
    hana = new_host()
    for chain in ["OWWOWO", "OWWOOO"] {
      expect discover(hana, posted(hana, chain), 0, "ESWWW") == 1
    }
  })
}

test "a caller can't publish a broken or crossed chain, or make up a parent" {
  play(() => {
    (ann, id) = (joined("ann"), posted(new_host(), "OWWOWO"))
    for path in ["ESWNN", "EWEEE", "ESWW", "ESWWWW", "ES WW", ""] {
      expect discover(ann, id, 0, path) fails e and e.message.contains("isn't a fold of this chain")
    }

    for parent in [-1, 1, 99] {
      expect discover(ann, id, parent, "ESWWW") fails e
        and e.message.contains("isn't in this puzzle")
    }

    expect discover(ann, "nothing", 0, "ESWWW") fails e and e.kind is :not_found
    expect discover(anonymous(), id, 0, "ESWWW") fails e and e.kind is :signed_out
  })
}

test "a puzzle takes shapes until its time is up" {
  play(() => {
    (ann, id) = (joined("ann"), posted(new_host(), "OWWOWO", run: :hour))
    wait(59m)
    _ = discover(ann, id, 0, "ESWWW")
    wait(1m)
    expect discover(ann, id, 1, "ESWWN") fails e and e.message.contains("has closed")
  })
}

test "a player who has been disabled can't publish, and keeps their discoveries" {
  play(() => {
    ((ann, ann_id), id) = (invited("ann"), posted(new_host(), "OWWOWO"))
    _ = discover(ann, id, 0, "ESWWW")
    signed_in("admin").send(Server.people.set_disabled(ann_id, true))
    expect discover(ann, id, 1, "ESWWN") fails e and e.kind is :signed_out
    expect discover(joined("bo"), id, 0, "ESWWW") fails e and e.message.starts_with("ann already")
  })
}

// The overall standings find players by their names, so a finder's mustn't be removed or replaced.
test "a host can't withdraw or invite again a player who has accepted" {
  play(() => {
    ((ann, ann_id), hana) = (invited("ann"), new_host())
    _ = discover(ann, posted(hana, "OWWO"), 0, "ESW")
    expect hana.send(Server.people.withdraw(ann_id)) fails e and e.code == "in_use"
    expect hana.send(Server.people.invite("Other", "ann@example.com", :player)) fails e
      and e.code == "taken"
    expect hana.send(Server.standings.overall()).map(row => (copy row.name, row.points))
      == [("ann", 1)]
  })
}

test "when four players publish copies of one shape at once, exactly one discovers it" {
  play(() => {
    id = posted(new_host(), "OWWOWO")
    names = ["ann", "bo", "cy", "di"]
    (players, paths) = (names.map(name => joined(name)), ["ESWWW", "SWNNN", "ENWWW", "ESWWW"])
    simulate(only: [], () => {
      replies =
        tasks.map_index(4, i => players[i].post_call(Server.shapes.publish(id, 0, paths[i])))
      expect replies.count(reply => reply.status() == 200) == 1
      first = names[replies.find_where(reply => reply.status() == 200) else never]
      expect replies.count(reply => reply.contains("{first} already found this")) == 3
    })
  })
}

test "a discovery is saved once, and kept, through crashes and a failing disk" {
  play(() => {
    (ann, bo, id) = (joined("ann"), joined("bo"), posted(new_host(), "OWWOWO"))
    same_call = ann.with_header("idempotency-key", "first-shape")
    _ = simulate(() => same_call.post_call(Server.shapes.publish(id, 0, "ESWWW")))
    expect discover(same_call, id, 0, "ESWWW") == 1
    kill()
    start([])
    expect discover(bo, id, 0, "ENWWW") fails e and e.message.starts_with("ann already found this")
    expect discover(bo, id, 1, "ESWWN") == 2
  })
}

// Returns paths for this many different shapes, in each of which the chain's ends are apart.
pub fn loose_paths(chain: Str, count: Int) -> List<Text> {
  loose =
    all_folds(chain.size - 1).filter(it => it.contacts(chain).is_empty() and not it.is_straight())
  Map.of(loose, fold => (signature(chain, fold.steps), fold.path())).values()[..count]
}

test "after 200 shapes, a player can only publish a record" {
  set_time_limit(2m)
  play(() => {
    (hana, ann, bo) = (new_host(), joined("ann"), joined("bo"))
    id = posted(hana, "OWWWWOWW")
    paths = loose_paths("OWWWWOWW", 201)
    for path in paths[..200] { _ = discover(ann, id, 0, path) }
    expect discover(ann, id, 0, paths[200]) fails e and e.message.contains("has to beat the best")
    expect discover(bo, id, 0, paths[200]) == 201
    expect discover(ann, id, 0, "EESWWWW") == 202

    // The limit is for each puzzle.
    expect discover(ann, posted(hana, "OWWO"), 0, "EES") == 1
  })
}

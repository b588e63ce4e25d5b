// Pairs of calls that touch one puzzle at the same time. Whichever goes first, each caller's answer
// has to agree with what's saved.
import server/scenarios
import ./families
import ./helpers/accounts { id_of, joined, new_host }
import ./helpers/games { Hosts, host_of, posted, schedule, tenure, three_hosts }
import ./helpers/racing { race }
import ./hosting
import ./main { play }
import ./people
import ./puzzles { Details }
import ./shapes
import ./standings

with scenarios

test "of two different shapes that tie for the best at once, the one that's numbered first leads" {
  play(() => {
    (players, id) = ([joined("ann"), joined("bo")], posted(new_host(), "OWWOWO"))
    paths = ["ESWWW", "ESWSS"]
    requests = List.filled_by(2, i => players[i].new_call(Server.shapes.publish(id, 0, paths[i])))
    race(requests, replies => {
      published = replies.map(reply => (reply.int_at("number"), reply.bool_at("is_record")))
      expect published.sorted() == [(1, true), (2, false)]
      family = players[0].send(Server.families.of_puzzle(id))
      expect family.best == 1
      expect family.standings.map(row => (copy row.name, row.points))
        == if published[0].1 { [("ann", 1), ("bo", 0)] } else { [("bo", 1), ("ann", 0)] }
    })
  })
}

test "a shape that's published as its puzzle is removed is either kept with it, or refused" {
  play(() => {
    (hana, ann) = (new_host(), joined("ann"))
    id = posted(hana, "OWWO")
    requests = [
      ann.new_call(Server.shapes.publish(id, 0, "ESW")),
      hana.new_call(Server.hosting.remove(id)),
    ]
    race(requests, replies => {
      points = ann.send(Server.standings.overall()).map(row => row.points)
      if replies[0].status() == 200 {
        expect replies[1].contains("this puzzle stays") and points == [1]
      } else {
        expect replies[0].contains("no such puzzle") and points.is_empty()
        expect ann.send(Server.puzzles.list()).is_empty()
      }
    })
  })
}

test "a shape that's published as its puzzle is closed is either in time, or refused" {
  play(() => {
    (hana, ann) = (new_host(), joined("ann"))
    id = posted(hana, "OWWO")
    seen = schedule(hana, id)
    requests = [
      ann.new_call(Server.shapes.publish(id, 0, "ESW")),
      hana.new_call(Server.hosting.close(seen)),
    ]
    race(requests, replies => {
      puzzle = ann.send(Server.puzzles.one(id))
      expect not puzzle.is_open
      if replies[0].status() == 200 {
        expect puzzle.shape_count == 1 and puzzle.best.published_at <= (puzzle.closes_at else never)
      } else {
        expect replies[0].contains("has closed") and puzzle.shape_count == 0
      }
    })
  })
}

test "when two hosts post one chain from its two ends at once, it's posted once" {
  play(() => {
    (hana, hugo, details) = (new_host(), new_host("hugo"), Details { title: "Pearl" })
    requests = [
      hana.new_call(Server.puzzles.post("OWWOW", details, :open_ended)),
      hugo.new_call(Server.puzzles.post("WOWWO", details, :open_ended)),
    ]
    race(requests, replies => {
      expect replies.count(reply => reply.status() == 200) == 1
      expect replies.count(reply => reply.contains("has already been posted")) == 1
      expect hana.send(Server.puzzles.list()).size == 1
    })
  })
}

test "when its host and an admin hand a puzzle over at once, only one of them does" {
  play(() => {
    Hosts { id, admin, hana, .. } = three_hosts()
    seen = tenure(hana, id)
    requests = [
      hana.new_call(Server.hosting.hand_over(seen, id_of(hana, "ivo"))),
      admin.new_call(Server.hosting.hand_over(seen, id_of(hana, "jo"))),
    ]
    race(requests, replies => {
      if replies[0].status() == 200 {
        expect host_of(admin, id) == "ivo" and replies[1].contains("handed to ivo after you picked")
      } else {
        expect host_of(admin, id) == "jo" and replies[1].status() == 200
        expect replies[0].contains("Only this puzzle's host")
      }
    })
  })
}

test "a hand-over to someone who is being made a player is either in time, or refused" {
  play(() => {
    Hosts { id, admin, hana, ivo, .. } = three_hosts()
    (seen, ivo_id) = (tenure(hana, id), id_of(hana, "ivo"))
    requests = [
      hana.new_call(Server.hosting.hand_over(seen, ivo_id)),
      admin.new_call(Server.people.set_role(ivo_id, :player)),
    ]
    race(requests, replies => {
      expect not ivo.send(Server.puzzles.may_manage(id))
      if replies[0].status() == 200 {
        expect host_of(admin, id) == "ivo"
      } else {
        expect host_of(admin, id) == "hana" and replies[0].contains("isn't a host or an admin")
      }
    })
  })
}

test "a puzzle that its host closes as it's handed over is either closed in time, or stays open" {
  play(() => {
    Hosts { id, admin, hana, .. } = three_hosts()
    (seen, closing, ivo_id) = (tenure(admin, id), schedule(hana, id), id_of(admin, "ivo"))
    requests = [
      hana.new_call(Server.hosting.close(closing)),
      admin.new_call(Server.hosting.hand_over(seen, ivo_id)),
    ]
    race(requests, replies => {
      puzzle = admin.send(Server.puzzles.one(id))
      expect puzzle.host == "ivo" and puzzle.is_open == (replies[0].status() != 200)
      expect puzzle.is_open == replies[0].contains("Only this puzzle's host")
    })
  })
}

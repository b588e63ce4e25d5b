import server/scenarios { TestClient, anonymous }
import ./helpers/accounts { joined, new_host }
import ./helpers/games { Story, discover, posted, story }
import ./main { play }
import ./ranking { Standing }
import ./standings

with scenarios

fn standings_seen_by(player: TestClient, id: Str) -> List<Text> {
  player.send(Server.families.of_puzzle(id)).standings.map(line_of)
}

fn line_of(row: Standing) -> Text {
  "{row.place}. {row.name} {row.points} {row.stepping_stones} {row.records} {row.shapes}"
}

test "a new puzzle has just the straight chain, and nobody has credit" {
  play(() => {
    hana = new_host()
    family = hana.send(Server.families.of_puzzle(posted(hana, "OWWO")))
    expect family.shapes.map(shape => shape.path) == ["EEE"] and family.best == 0
    expect family.steps.is_empty() and family.standings.is_empty()
  })
}

test "the road goes to the first best shape through a stepping stone, and a record is off it" {
  play(() => {
    Story { id, ann, .. } = story()
    family = ann.send(Server.families.of_puzzle(id))
    expect family.shapes.map(shape => shape.contacts) == [0, 2, 3, 1, 4, 4]
    expect family.best == 4
    expect family.steps.map(step => (step.number, step.points)) == [(1, 2), (3, 0), (4, 1)]
    expect family.off_road.map(step => (step.number, step.points)) == [(2, 1)]

    // After each name come points, stepping stones, records and shapes.
    expect standings_seen_by(ann, id)
      == ["1. ann 2 0 1 1", "2. bo 1 0 1 2", "2. di 1 0 1 1", "4. cy 0 1 0 1"]
  })
}

test "points and records stay when another branch takes the lead" {
  play(() => {
    (ann, bo, id) = (joined("ann"), joined("bo"), posted(new_host(), "OWWOWO"))
    _ = discover(ann, id, 0, "ESWWW")
    expect standings_seen_by(ann, id) == ["1. ann 1 0 1 1"]
    _ = discover(bo, id, 0, "ESWWN")
    expect standings_seen_by(ann, id) == ["1. ann 1 0 1 1", "1. bo 1 0 1 1"]
  })
}

test "players who are level go by their first shapes in a puzzle, and by their accounts' ids overall" {
  play(() => {
    (players, id) = ([joined("ann"), joined("bo")], posted(new_host(), "OWWOWO"))
    rows: List<Text> = ["1. ann 1 0 1 1", "1. bo 1 0 1 1"]
    (first, second) = each((0, 1), (1, 0))
    _ = discover(players[first], id, 0, "ESWWW")
    _ = discover(players[second], id, 0, "ESWWN")
    expect standings_seen_by(players[0], id) == [rows[first], rows[second]]
    overall = players[0].send(Server.standings.overall())
    expect overall.map(line_of) == rows and overall[0].player_id < overall[1].player_id
  })
}

test "a player who beats the best gets just the contacts that they added, wherever they started" {
  play(() => {
    (ann, bo, id) = (joined("ann"), joined("bo"), posted(new_host(), "OOOOOOOOO"))
    _ = discover(ann, id, 0, "EEEEESWW")
    _ = discover(bo, id, each(0, 1), "EESSWWNE")
    expect standings_seen_by(ann, id) == ["1. ann 2 0 1 1", "1. bo 2 0 1 1"]
  })
}

test "a step that adds to its own line, but doesn't beat the best, is a stepping stone" {
  play(() => {
    (ann, bo, cy) = (joined("ann"), joined("bo"), joined("cy"))
    id = posted(new_host(), "OOOOOOOOO")
    _ = discover(ann, id, 0, "EEEEESWW")
    _ = discover(cy, id, 0, "EEEEEESW")
    _ = discover(cy, id, 2, "EEEESSWN")
    _ = discover(bo, id, 3, "EEEESWWW")
    expect standings_seen_by(ann, id) == ["1. ann 2 0 1 1", "2. bo 1 0 1 1", "3. cy 0 2 0 2"]
    expect ann.send(Server.families.of_puzzle(id)).steps.map(step => step.number) == [2, 3, 4]
  })
}

test "a refused copy changes nothing, even if it's of the best shape" {
  play(() => {
    Story { id, ann, bo, .. } = story()
    before = ann.send(Server.families.of_puzzle(id))
    expect discover(bo, id, 2, each("EENWWNEE", "SSWNNWSS")) fails _
    expect ann.send(Server.families.of_puzzle(id)) == before
  })
}

test "a visitor sees no shapes, and nobody gets one that doesn't exist" {
  play(() => {
    Story { id, ann, .. } = story()
    expect anonymous().send(Server.families.of_puzzle(id)) fails e and e.kind is :signed_out
    expect anonymous().send(Server.families.shape(id, 1)) fails e and e.kind is :signed_out
    expect ann.send(Server.families.shape(id, each(-1, 6))) fails e and e.kind is :not_found
  })
}

test "nothing in any of a host's own puzzles puts them in the overall standings" {
  play(() => {
    hana = new_host()
    for chain in ["OWWOWO", "OWWOOO"] {
      id = posted(hana, chain)
      _ = discover(hana, id, 0, "EEEES")
      _ = discover(hana, id, 1, "ESWWW")
      expect standings_seen_by(hana, id) == ["1. hana 1 1 1 2"]
    }

    expect hana.send(Server.standings.overall()).is_empty()
  })
}

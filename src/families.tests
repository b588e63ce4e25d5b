import test_tabs { BrowserTab, css }
import server/scenarios { TestClient, anonymous, wait }
import ./account { joined }
import ./main { play }
import ./puzzles { new_host, posted }
import ./shapes { discover }

with scenarios

pub data Story {
  id: Text,
  hana: TestClient,
  ann: TestClient,
  bo: TestClient,
  cy: TestClient,
  di: TestClient,
}

// Many tests start from this tree. Each shape has its number, its finder and its contacts.
//
//     start ── 1 ann (2) ┬─ 3 cy (1) ── 4 di (4), the best
//                        └─ 2 bo (3) ── 5 bo (4), a tie
pub fn story() -> Story {
  (hana, ann, bo, cy, di) = (new_host(), joined("ann"), joined("bo"), joined("cy"), joined("di"))
  id = posted(hana, "OOOOOOOOO")
  _ = discover(ann, id, 0, "EESWWWWW")
  _ = discover(bo, id, 1, "EEESWWWW")
  _ = discover(cy, id, 1, "ESWWWWWW")
  _ = discover(di, id, 3, "EESWWSEE")
  _ = discover(bo, id, 2, "EESSWWNE")
  Story { id, hana, ann, bo, cy, di }
}

fn standings_seen_by(player: TestClient, id: Str) -> List<Text> {
  player.send(Server.families.of_puzzle(id)).standings.map(row => {
    "{row.place}. {row.name} {row.points} {row.stepping_stones} {row.records} {row.shapes}"
  })
}

test "a new puzzle has just the straight chain, and nobody has credit" {
  play(() => {
    hana = new_host()
    family = hana.send(Server.families.of_puzzle(posted(hana, "OWWO")))
    expect family.shapes.map(shape => shape.path) == ["EEE"] and family.best == 0
    expect family.steps.is_empty() and family.standings.is_empty()
  })
}

test "credit follows the line to the first best shape, through a stepping stone" {
  play(() => {
    Story { id, ann, .. } = story()
    family = ann.send(Server.families.of_puzzle(id))
    expect family.shapes.map(shape => shape.contacts) == [0, 2, 3, 1, 4, 4]
    expect family.best == 4
    expect family.steps.map(step => (step.number, step.points)) == [(1, 2), (3, 0), (4, 2)]

    // After each name come points, stepping stones, records and shapes.
    expect standings_seen_by(ann, id)
      == ["1. ann 2 0 1 1", "1. di 2 0 1 1", "3. cy 0 1 0 1", "3. bo 0 0 1 2"]
  })
}

test "credit moves to another branch when that takes the lead, and records stay" {
  play(() => {
    (ann, bo, id) = (joined("ann"), joined("bo"), posted(new_host(), "OWWOWO"))
    _ = discover(ann, id, 0, "ESWWW")
    expect standings_seen_by(ann, id) == ["1. ann 1 0 1 1"]
    _ = discover(bo, id, 0, "ESWWN")
    expect standings_seen_by(ann, id) == ["1. bo 2 0 1 1", "2. ann 0 0 1 1"]
  })
}

test "a refused copy changes nothing, even if it's of the best shape" {
  play(() => {
    Story { id, ann, bo, .. } = story()
    before = ann.send(Server.families.of_puzzle(id))
    expect discover(bo, id, 2, each("EENWWNEE", "SSWNNWSS")) fails _
    expect ann.send(Server.families.of_puzzle(id)) == before
  })
}

test "a visitor sees no shapes, and nobody gets one that doesn't exist" {
  play(() => {
    Story { id, ann, .. } = story()
    expect anonymous().send(Server.families.of_puzzle(id)) fails e and e.kind is :signed_out
    expect anonymous().send(Server.families.shape(id, 1)) fails e and e.kind is :signed_out
    expect ann.send(Server.families.shape(id, each(-1, 6))) fails e and e.kind is :not_found
  })
}

// ## Through the page

// Reads back where a drawing's links go, as in "0,0 1,0".
pub fn drawn_links(tab: BrowserTab, within: Str) -> Text {
  tab.attribute(css("{within} .links"), "points") else ""
}

test "the first screen shows each puzzle's best shape, and sets finished ones apart"
    with test_tabs {
  play(() => {
    Story { hana, ann, .. } = story()
    _ = posted(hana, "OWWO", title: "Seed", run: :hour)
    tab = ann.open_tab("/")
    expect tab.texts(css("#open h3")) == ["Seed", "Pearl"]
    expect tab.texts(css(".best")) == ["Nobody has made a contact yet", "4 contacts, by di"]
    expect tab.is_visible("9 beads · 5 shapes · posted by hana")
    tab.close()

    wait(1h)
    later = ann.open_tab("/")
    expect later.texts(css("#open h3")) == ["Pearl"]
      and later.texts(css("#finished h3")) == ["Seed"]
    expect later.texts(css(".badge")) == ["Open", "Closed"]
  })
}

test "a puzzle opens at its best shape, from which a player can go back to the start"
    with test_tabs {
  play(() => {
    tab = story().ann.open_tab("/")
    tab.click("Pearl")
    expect tab.texts(css(".stats dd")) == ["4", "5", "4"]
    expect tab.texts(css("aside .row > *")) == ["Shape 4", "Best", "4 contacts"]
    expect tab.has_text(css(".origin"), "Found by di")
    expect tab.has_text(css(".origin"), "It has 3 more than shape 3")
    expect drawn_links(tab, "aside") == "-1,-1 0,-1 1,-1 1,0 0,0 -1,0 -1,1 0,1 1,1"
    expect tab.count(css("aside line.contact")) == 4

    tab.click("shape 3")
    expect tab.texts(css("aside .row > *")) == ["Shape 3", "1 contact"]
    expect tab.has_text(css(".origin"), "It has 1 fewer than shape 1")
    wait(1s)
    tab.click("shape 1")
    expect tab.texts(css("aside .row > *")) == ["Shape 1", "Former record", "2 contacts"]
    wait(1s)
    tab.click("the start")
    expect tab.is_visible("The straight chain, as hana posted it.")
  })
}

test "an address with no such puzzle says so, and one with no such shape shows the best"
    with test_tabs {
  play(() => {
    Story { id, ann, .. } = story()
    expect ann.open_tab("/puzzles/gone")
      .is_visible("There's no such puzzle. It may have been removed.")
    expect ann.open_tab("/puzzles/{id}?shape=6").texts(css("aside h2")) == ["Shape 4"]
  })
}

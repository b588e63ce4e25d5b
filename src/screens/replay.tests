import test_tabs { BrowserTab, becomes_true, css, wait }
import server/scenarios { TestClient, kill, start }
import ../../share/moves { anns_moves, left, right }
import ../families
import ../helpers/accounts { joined, new_host }
import ../helpers/games { discover, posted, schedule }
import ../helpers/page { drawn_links }
import ../hosting
import ../main { play }

with scenarios, test_tabs

const steps = [
  "Where it started Move 0 of 3 · 0 contacts",
  "Swing right at bead 5 Move 1 of 3 · 0 contacts",
  "Swing right at bead 6 Move 2 of 3 · 3 contacts",
  "Pull bead 6 northeast Move 3 of 3 · 2 contacts",
]

// Ann has published shape 1, in three moves. Gives the puzzle's id.
fn with_anns_shape(host: TestClient) -> Text {
  id = posted(host, "OOOOOOOOO")
  _ = discover(joined("ann"), id, 0, "EEEEESWW", moves: anns_moves())
  id
}

fn caption(tab: BrowserTab) -> Text { tab.texts(css(".narration")).join("") }

test "after a restart, another player steps through a shape's moves both ways" {
  set_time_limit(2m)
  play(() => {
    id = with_anns_shape(new_host())
    kill()
    start([])
    tab = joined("bo").open_tab("/puzzles/{id}")
    expect caption(tab) == "Made in 3 moves" and tab.count(css(".marked")) == 0
    for (step, bead, place, contacts) in [
      (1, "5", "0 0", 0), (2, "6", "0 1", 3), (3, "6", "1 0", 2),
    ] {
      tab.click("Step forward")
      wait(1s)
      expect caption(tab) == steps[step] and tab.count(css("aside line.contact")) == contacts
      expect tab.texts(css(".marked")) == [bead]
      expect tab.attribute(css(".marked"), "transform") == "translate({place})"
    }

    expect tab.is_disabled("Step forward")
    for step in [2, 1, 0] {
      tab.click("Step back")
      wait(1s)
      expect caption(tab) == steps[step]
    }

    expect drawn_links(tab, "aside") == "-4,0 -3,0 -2,0 -1,0 0,0 1,0 2,0 3,0 4,0"
    expect tab.is_disabled("Step back")
  })
}

test "moves that are sent straight to the server keep their detours" {
  play(() => {
    (ann, id) = (joined("ann"), posted(new_host(), "OOOOOOOOO"))
    moves = [right(5), left(8), right(8), right(6)]
    expect discover(ann, id, 0, "EEEESWWW", moves: moves) == 1
    expect ann.send(Server.families.moves(id, 1)) == moves
    expect caption(ann.open_tab("/puzzles/{id}")) == "Made in 4 moves"
  })
}

test "a shape's moves play and pause, and a new best doesn't interrupt them" {
  set_time_limit(2m)
  play(() => {
    (id, bo) = (with_anns_shape(new_host()), joined("bo"))
    tab = bo.open_tab("/puzzles/{id}")
    tab.click("Play")
    expect caption(tab) == steps[0]
    wait(1500ms)
    tab.click("Pause")
    _ = discover(bo, id, 1, "EESSWWNE")
    wait(5s)
    expect caption(tab) == steps[1]
    tab.click("Play")
    wait(1500ms)
    expect caption(tab) == steps[2]
    wait(5s)
    expect caption(tab) == steps[3] and tab.is_visible("Play")
  })
}

test "only the selected shape's moves are loaded, and picking a shape ends a replay" {
  set_time_limit(2m)
  play(() => {
    (id, bo) = (with_anns_shape(new_host()), joined("bo"))
    _ = discover(bo, id, 1, "EESSWWNE")
    tab = bo.open_tab("/puzzles/{id}")
    expect caption(tab) == "No moves recorded" and not tab.is_visible("Play")
    expect not tab.received_text().contains("northeast")
    tab.click("shape 1")
    expect caption(tab) == "Made in 3 moves" and tab.received_text().contains("northeast")
    tab.click("Play")
    tab.click(css(".road li:first-child button"))
    wait(5s)
    expect caption(tab) == "Made in 3 moves"
  })
}

fn shown(tab: BrowserTab) -> Text { "{tab.texts(css("aside h2"))[0]}: {caption(tab)}" }

test "the road's replay plays each shape's moves, and goes straight to one that has none" {
  set_time_limit(2m)
  play(() => {
    (hana, bo) = (new_host(), joined("bo"))
    id = with_anns_shape(hana)
    _ = discover(bo, id, 1, "EESSWWNE")
    if each(false, true) { hana.send(Server.hosting.close(schedule(hana, id))) }
    tab = bo.open_tab("/puzzles/{id}")
    tab.click("Replay")
    wait(500ms)
    for expected in [
      "The start: The road starts here.",
      "Shape 1: {steps[1]}",
      "Shape 1: {steps[2]}",
      "Shape 1: {steps[3]}",
      "Shape 2: No moves recorded",
      "Shape 2: No moves recorded",
    ] {
      expect shown(tab) == expected
      wait(1s)
    }

    expect tab.count(css("aside line.contact")) == 4 and tab.count(css(".marked")) == 0
  })
}

test "the road's replay is paused by the button that it gives the focus to, and goes on from there" {
  set_time_limit(2m)
  play(() => {
    (id, bo) = (posted(new_host(), "OOOOOOOOO"), joined("bo"))
    _ = discover(bo, id, 0, "EEEESSSS")
    _ = discover(bo, id, 1, "EEEEESWW", moves: anns_moves()[1..])
    tab = bo.open_tab("/puzzles/{id}")
    tab.click("Replay")
    wait(1500ms)
    expect tab.is_focused("Pause")
    tab.press("enter")
    wait(5s)
    expect shown(tab) == "Shape 1: No moves recorded"
    tab.click("Step forward")
    wait(5s)
    expect shown(tab) == "Shape 2: Swing right at bead 6 Move 1 of 2 · 3 contacts"
    tab.click("Play")
    wait(5s)
    expect shown(tab) == "Shape 2: Pull bead 6 northeast Move 2 of 2 · 2 contacts"
  })
}

test "the road's replay waits for a shape's moves, and skips none of them" {
  set_time_limit(2m)
  play(() => {
    (id, bo) = (with_anns_shape(new_host()), joined("bo"))
    _ = discover(bo, id, 1, "EESSWWNE")
    tab = bo.open_tab("/puzzles/{id}")
    tab.click("Replay")
    wait(500ms)
    tab.set_network(:offline)
    wait(5s)
    expect shown(tab) == "Shape 1: Loading its moves…" and tab.count(css("aside line.contact")) == 0
    tab.set_network(:ok)
    for step in 1..=3 { expect becomes_true(20s, () => caption(tab) == steps[step]) }
  })
}

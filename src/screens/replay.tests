import test_tabs { BrowserTab, css, wait }
import server/scenarios { TestClient, kill, start }
import ../../share/moves { anns_moves, left, right }
import ../account { joined }
import ../main { play }
import ../puzzles { new_host, posted }
import ../shapes { discover }
import ./browsing { drawn_links }

with scenarios, test_tabs

const steps = [
  "Where it started Move 0 of 3 · 0 contacts",
  "Swing right at bead 5 Move 1 of 3 · 0 contacts",
  "Swing right at bead 6 Move 2 of 3 · 3 contacts",
  "Pull bead 6 northeast Move 3 of 3 · 2 contacts",
]

// Ann has published shape 1, in three moves. Gives the puzzle's id.
fn with_anns_shape(host: TestClient) -> Text {
  id = posted(host, "OOOOOOOOO")
  _ = discover(joined("ann"), id, 0, "EEEEESWW", moves: anns_moves())
  id
}

fn caption(tab: BrowserTab) -> Text { tab.texts(css(".narration")).join("") }

test "after a restart, another player steps through a shape's moves both ways" {
  set_time_limit(2m)
  play(() => {
    id = with_anns_shape(new_host())
    kill()
    start([])
    tab = joined("bo").open_tab("/puzzles/{id}")
    expect caption(tab) == "Made in 3 moves" and tab.count(css(".marked")) == 0
    for (step, bead, place, contacts) in [
      (1, "5", "0 0", 0), (2, "6", "0 1", 3), (3, "6", "1 0", 2),
    ] {
      tab.click("Step forward")
      wait(1s)
      expect caption(tab) == steps[step] and tab.count(css("aside line.contact")) == contacts
      expect tab.texts(css(".marked")) == [bead]
      expect tab.attribute(css(".marked"), "transform") == "translate({place})"
    }

    expect tab.is_disabled("Step forward")
    for step in [2, 1, 0] {
      tab.click("Step back")
      wait(1s)
      expect caption(tab) == steps[step]
    }

    expect drawn_links(tab, "aside") == "-4,0 -3,0 -2,0 -1,0 0,0 1,0 2,0 3,0 4,0"
    expect tab.is_disabled("Step back")
  })
}

test "a shape's moves play and pause, and a new best doesn't interrupt them" {
  set_time_limit(2m)
  play(() => {
    (id, bo) = (with_anns_shape(new_host()), joined("bo"))
    tab = bo.open_tab("/puzzles/{id}")
    tab.click("Play")
    expect caption(tab) == steps[0]
    wait(1500ms)
    tab.click("Pause")
    _ = discover(bo, id, 1, "EESSWWNE")
    wait(5s)
    expect caption(tab) == steps[1]
    tab.click("Play")
    wait(1500ms)
    expect caption(tab) == steps[2]
    wait(5s)
    expect caption(tab) == steps[3] and tab.is_visible("Play")
  })
}

test "only the selected shape's moves are loaded, and picking a shape ends a replay" {
  set_time_limit(2m)
  play(() => {
    (id, bo) = (with_anns_shape(new_host()), joined("bo"))
    _ = discover(bo, id, 1, "EESSWWNE")
    tab = bo.open_tab("/puzzles/{id}")
    expect caption(tab) == "No moves recorded" and not tab.is_visible("Play")
    expect not tab.received_text().contains("northeast")
    tab.click("shape 1")
    expect caption(tab) == "Made in 3 moves" and tab.received_text().contains("northeast")
    tab.click("Play")
    tab.click(css(".road li:first-child button"))
    wait(5s)
    expect caption(tab) == "Made in 3 moves"
  })
}

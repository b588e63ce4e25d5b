import random
import test_tabs { BrowserTab, css }
import server/scenarios { wait }
import ../helpers/accounts { joined }
import ../helpers/page { drawn_links, pivot_at, score }
import ../main { play }

with scenarios, test_tabs

// The practice chain is OWWOWWOWWO, and bead 6 is held at first.
fn practice_tab() -> BrowserTab { joined("ann").open_tab("/how-to-play") }

fn board(tab: BrowserTab) -> Text {
  wait(1s)
  drawn_links(tab, ".board")
}

const straight_line = "-5,0 -4,0 -3,0 -2,0 -1,0 0,0 1,0 2,0 3,0 4,0"

test "each move's button says what it would do, and the board then shows it" {
  play(() => {
    tab = practice_tab()
    expect board(tab) == straight_line and score(tab) == "0"
    expect tab.texts(css(".move .badge")) == ["±0", "±0", "in line"] and tab.is_disabled("Flip")
    pivot_at(tab, 9, "Swing left")
    tab.click("Bead 8, watery")
    expect tab.texts(css(".move .badge")) == ["+1", "±0", "±0"]
    tab.click("Swing left")
    expect board(tab) == "-5,0 -4,0 -3,0 -2,0 -1,0 0,0 1,0 2,0 2,-1 1,-1" and score(tab) == "1"
    expect tab.texts(css(".move .badge")) == ["−1", "−1", "±0"]

    contact =
      ["x1", "y1", "x2", "y2"].map(name => tab.attribute(css(".board .contact"), name) else "")
    expect contact == ["1", "0", "1", "-1"]
    expect tab.count(css(".board .bead.oily")) == 4 and tab.count(css(".board .bead.watery")) == 6
  })
}

test "a move that would put two beads in one place is refused, and shows which" {
  play(() => {
    tab = practice_tab()
    pivot_at(tab, 9, "Swing left")
    pivot_at(tab, 8, "Swing left")
    before = board(tab)
    pivot_at(tab, 7, "Swing left")
    expect tab.texts(css(".move .badge"))[0] == "blocked"
    expect tab.is_visible("There's no room: beads 6 and 10 would be in one place.")
    expect tab.texts(css(".clashes")) == ["6", "10"] and board(tab) == before
    tab.click("Bead 2, watery")
    expect tab.count(css(".clashes")) == 0
  })
}

test "a bead is picked on the board too, and an end has no arm to swing" {
  play(() => {
    tab = practice_tab()
    for (bead, arms) in [("3", 1), ("1", 0), ("10", 0)] {
      tab.click(css(".target", text: bead))
      expect tab.texts(css(".bead-button[aria-pressed=true]")) == [bead]
      expect tab.count(css(".arm")) == arms and tab.is_disabled("Swing left") == (arms == 0)
    }

    for key in ["a", "f", "right"] { tab.press(key) }
    expect tab.is_visible("Holding bead 10. It can't pivot, but it can be pulled.")
    expect board(tab) == straight_line
  })
}

test "the shorter arm is shaded, and swings to a handle that's clicked on the board" {
  play(() => {
    tab = practice_tab()
    tab.click("Bead 3, watery")
    expect tab.attribute(css(".arm"), "points") == "-3,0 -4,0 -5,0"
    pivot_at(tab, 9, "Swing left")
    tab.click("Bead 8, watery")
    wait(1s)
    expect tab.attribute(css(".arm"), "points") == "2,0 3,0 3,-1"
    expect tab.texts(css(".handle")) == ["+1", "±0"]
    expect tab.attribute(css(".handle.gains"), "transform") == "translate(2 -1)"
    tab.click(css(".handle.gains"))
    expect score(tab) == "1"
  })
}

test "a move is undone and redone, and so is starting over" {
  play(() => {
    tab = practice_tab()
    expect tab.is_disabled("Undo") and tab.is_disabled("Redo") and tab.is_disabled("Start over")
    pivot_at(tab, 3, "Swing right")
    bent = board(tab)
    expect bent == "-3,-2 -3,-1 -3,0 -2,0 -1,0 0,0 1,0 2,0 3,0 4,0"
    for (button, expected) in [
      ("Undo", straight_line),
      ("Redo", bent),
      ("Start over", straight_line),
      ("Undo", bent),
    ] {
      tab.click(button)
      expect board(tab) == expected
    }
  })
}

test "a practice fold lasts through a reload" {
  play(() => {
    tab = practice_tab()
    pivot_at(tab, 3, "Swing right")
    bent = board(tab)
    tab.reload()
    expect bent != straight_line and board(tab) == bent
  })
}

test "the practice chain can be solved with the keys alone" {
  play(() => {
    tab = practice_tab()
    for key in "right right right a left a left d left a".words() { tab.press(key) }
    for key in "left left left left d right d right a right d".words() { tab.press(key) }
    expect score(tab) == "4" and tab.is_visible("Try a real puzzle.")
  })
}

test "the board keeps ten beads in ten places through a flurry of keys" {
  set_time_limit(2m)
  play(() => {
    tab = practice_tab()
    keys = ["left", "left", "right", "a", "d", "f", "q", "e", "z", "c", "ctrl+z"]
    var rng = random.new(1)
    for _ in 0..150 { tab.press(keys[rng.below(keys.size)]) }
    expect Set.of(board(tab).words().list()).size == 10
  })
}

test "how to play teaches a pull that makes a contact on the practice chain" {
  play(() => {
    tab = practice_tab()
    expect tab.has_text(css(".tips"), "pull bead 2 up and to the left to make a contact")
    tab.click("Bead 2, watery")
    tab.click("Pull northwest")
    expect board(tab) == "-3,0 -3,-1 -2,-1 -2,0 -1,0 0,0 1,0 2,0 3,0 4,0" and score(tab) == "1"
  })
}

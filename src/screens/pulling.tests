import test_tabs { BrowserTab, css, wait }
import server/scenarios
import ../helpers/accounts { joined, new_host }
import ../helpers/games { posted }
import ../helpers/page { drawn_links, hold, pull_at, score }
import ../main { play }

with scenarios, test_tabs

const first_twist = "OWOWWOOWOWWOWOOWWOWO"

// On "First twist", this has 5 contacts, and every pivot loses some.
const stalled = "WWNEEEEEEEEESWWWWWW"
const improved = "WNNESEEEEEEESWWWWWW"

fn board_with(path: Str, chain: Str = "OOOOOOOOO") -> BrowserTab {
  joined("ann").open_tab("/puzzles/{posted(new_host(), chain)}/fold/0?path={path}")
}

// The fold that's in the address.
fn path_of(tab: BrowserTab) -> Text {
  wait(1s)
  address = tab.address()
  Text((address.cut_text("path=").1 else "").cut('&').0)
}

fn hint(tab: BrowserTab) -> Text { copy tab.texts(css(".hint"))[0] }

test "a pull is made by its button, and is undone and redone" {
  play(() => {
    tab = board_with("EESENEEE")
    pull_at(tab, 2, "northwest")
    expect path_of(tab) == "NESEEEEE" and score(tab) == "1"
    tab.click("Undo")
    expect path_of(tab) == "EESENEEE"
    tab.click("Redo")
    expect path_of(tab) == "NESEEEEE"
  })
}

test "an end is pulled too, and each button says what its pull would do" {
  play(() => {
    tab = board_with("EEEESWWW")
    hold(tab, 9)
    expect tab.texts(css(".pull .badge")) == ["blocked", "blocked", "too far", "−1"]
    tab.click("Pull southeast")
    expect path_of(tab) == "EEEESWWS" and score(tab) == "2"
  })
}

test "a refused pull says why, marks any bead that's in the way, and changes nothing" {
  play(() => {
    tab = board_with("EEEESWWW")
    pull_at(tab, 3, "southeast")
    expect hint(tab) == "There's no room: bead 7 is in that cell."
    expect tab.texts(css(".clashes")) == ["7"]
    pull_at(tab, 2, "southwest")
    expect hint(tab) == "There's no room for the chain to follow: bead 9 is in the way."
    expect tab.texts(css(".clashes")) == ["9"]
    pull_at(tab, 5, "northeast")
    expect hint(tab) == "That's too far: the cell isn't beside a neighbor of bead 5 on the chain."
    expect tab.count(css(".clashes")) == 0
    expect path_of(tab) == "EEEESWWW" and tab.is_disabled("Undo")
  })
}

test "a bead is faded only if it can neither pivot nor be pulled" {
  play(() => { expect board_with("EESSWWNE").texts(css(".stuck")) == ["9"] })
}

test "the keyboard alone pulls a stalled fold to a better one" {
  play(() => {
    tab = board_with(stalled, chain: first_twist)
    for _ in 0..20 { tab.press("left") }
    for _ in 0..4 { tab.press("right") }
    expect score(tab) == "5" and tab.texts(css("#pull-northeast")) == ["+1"]
    tab.press("e")
    expect path_of(tab) == improved and score(tab) == "6"
  })
}

test "each pull has a key that lies that way from the middle of the left hand" {
  play(() => {
    tab = board_with("EEEEEEEE")
    for (key, path) in [
      ("q", "EEENESEE"), ("e", "EENESEEE"), ("z", "EEESENEE"), ("c", "EESENEEE"),
    ] {
      tab.press(key)
      expect path_of(tab) == path
      tab.press("ctrl+z")
    }
  })
}

test "in a pull and its undoing, the beads that move glide, and the rest keep to the grid" {
  play(() => {
    tab = board_with("EESENEEE")
    hold(tab, 2)
    for button in ["Pull northwest", "Undo", "Redo"] {
      tab.click(button)
      wait(100ms)
      expect drawn_links(tab, ".board").words().list().map(place => place.contains("."))
        == [false, true, true, true, true, false, false, false, false]
      wait(1s)
    }

    expect drawn_links(tab, ".board") == "-2,0 -2,-1 -1,-1 -1,0 0,0 1,0 2,0 3,0 4,0"
  })
}

test "each possible pull is marked in its cell with its gain, and the mark makes it" {
  play(() => {
    tab = board_with(stalled, chain: first_twist)
    hold(tab, 5)
    expect tab.texts(css(".mark.gains")) == ["+1"] and tab.count(css(".mark")) == 2
    expect tab.attribute(css(".held"), "cx") == "-6" and tab.attribute(css(".held"), "cy") == "0"
    expect tab.attribute(css(".mark.northeast"), "transform") == "translate(-5 -1)"
    tab.click(css(".mark.gains"))
    expect path_of(tab) == improved and score(tab) == "6"
  })
}

test "a pull's mark or button shows where the chain would go, until it's left" {
  play(() => {
    tab = board_with("EESENEEE")
    hold(tab, 2)
    match each("mark", "button", "focus") {
      "mark" => tab.hover(css(".mark.northwest"))
      "button" => tab.hover("Pull northwest")
      else => tab.focus("Pull northwest")
    }

    expect drawn_links(tab, ".faded") == "-3,-1 -2,-1 -1,-1 -1,0 0,0 0,-1 1,-1 2,-1 3,-1"
    expect drawn_links(tab, ".preview") == "-3,-1 -3,-2 -2,-2 -2,-1 -1,-1 0,-1 1,-1 2,-1 3,-1"
    tab.hover(css("h1"))
    tab.focus("Swing left")
    expect tab.count(css(".preview")) == 0 and path_of(tab) == "EESENEEE"
  })
}

test "no mark covers a swing, even on a phone" {
  set_time_limit(2m)
  play(() => {
    tab = board_with(stalled, chain: first_twist)
    tab.resize(360, 740)
    for bead in [3, 4, 5, 13] {
      hold(tab, bead)
      swings = tab.bounding_boxes(css(".handle rect"))
      for mark in tab.bounding_boxes(css(".mark circle, .mark polygon")) {
        expect not swings.any(swing => swing.overlaps(mark))
      }
    }
  })
}

// ## Dragging
// In the stalled fold, bead 5 is drawn at -6, 0.

fn drag(tab: BrowserTab, from: (F64, F64), to: (F64, F64)) {
  tab.point_at(css(".board"), from.0, from.1)
  tab.pointer_down()
  tab.point_at(css(".board"), to.0, to.1)
}

test "a bead is dragged with a mouse, which previews the pull until it's dropped" {
  set_time_limit(2m)
  play(() => {
    tab = board_with(stalled, chain: first_twist)
    drag(tab, (-6.0, 0.0), (-5.3, -0.7))
    expect tab.count(css(".preview .contact")) == 6 and score(tab) == "5"
    tab.pointer_up()
    expect path_of(tab) == improved and score(tab) == "6"
    expect tab.count(css(".preview, .carried")) == 0
  })
}

test "a bead that's dropped anywhere else stays where it was, and the board says why" {
  set_time_limit(2m)
  play(() => {
    tab = board_with(stalled, chain: first_twist)
    not_diagonal = "A bead can only be pulled to a cell that's diagonal to it."
    for (to, reason) in [
      ((-6.0, -1.0), not_diagonal),
      ((-4.0, -2.0), not_diagonal),
      ((-5.0, 6.0), not_diagonal),
      ((-5.0, 1.0), "There's no room: bead 1 is in that cell."),
      ((-5.6, -0.4), "Holding bead 5. The shaded arm is the one that swings."),
    ] {
      drag(tab, (-6.0, 0.0), to)
      tab.pointer_up()
      expect hint(tab) == reason and path_of(tab) == stalled
    }
  })
}

test "on a phone, a finger drags a bead unless it's interrupted, and elsewhere it scrolls" {
  set_time_limit(2m)
  play(() => {
    tab = board_with(stalled, chain: first_twist)
    tab.resize(360, 740)
    (board, top) = (css(".board"), tab.bounding_box(css(".board")).y)
    for is_interrupted in [true, false] {
      expect path_of(tab) == stalled
      tab.finger_down(board, -6.0, 0.0)
      tab.finger_move(board, -5.0, -1.0)
      if is_interrupted { tab.cancel_touch() } else { tab.finger_up() }
    }

    expect path_of(tab) == improved and score(tab) == "6" and tab.bounding_box(board).y == top
    tab.finger_down(board, 0.0, 3.0)
    tab.finger_move(board, 0.0, -1.0)
    tab.finger_up()
    expect tab.bounding_box(board).y < top
  })
}

test "on a phone, a tap holds a bead, and a tap on a mark pulls it" {
  set_time_limit(2m)
  play(() => {
    tab = board_with(stalled, chain: first_twist)
    tab.resize(360, 740)
    tab.tap(css(".target", text: "5"))
    wait(1s)
    tab.tap(css(".mark.gains"))
    expect path_of(tab) == improved and tab.count(css(".preview")) == 0
  })
}

// However long a name is, the figures and words beside it can be read.
import test_tabs { BrowserTab, becomes_true, css, wait }
import server/scenarios
import ../helpers/accounts { joined, joined_as, new_host, rename }
import ../helpers/games { discover, posted }
import ../helpers/page { is_within, standings }
import ../helpers/tour { tour }
import ../main { play }

with scenarios, test_tabs

// Checks that each card has its name, a gap and then all of its gain.
fn expect_clear_gains(tab: BrowserTab) {
  wait(200ms)
  card = ".node:has(.gain)"
  (faces, names) =
    (tab.bounding_boxes(css("{card} .face")), tab.bounding_boxes(css("{card} .finder")))
  for i, gain in tab.bounding_boxes(css(".gain")) {
    expect is_within(names[i], faces[i]) and is_within(gain, faces[i])
    expect names[i].x + names[i].width + 2.0 < gain.x
  }
}

// The 100 W's have gained 23 contacts, and Ann has lost them again. Gives her tab.
fn after_the_widest_name() -> BrowserTab {
  (ann, id) = (joined("Ann"), posted(new_host(), "O".repeat(48)))
  _ = discover(joined_as("w", "W".repeat(100)), id, 0, "E".repeat(23) + "S" + "W".repeat(23))
  _ = discover(ann, id, 1, "E".repeat(46) + "S")
  ann.open_tab("/puzzles/{id}")
}

test "an ordinary name doesn't touch its card's gain" {
  set_time_limit(2m)
  play(() => {
    (ali, id) = (joined_as("ali", "Mohammed Ali"), posted(new_host(), "O".repeat(12)))
    _ = discover(ali, id, 0, "EEEEEEESWWW")
    _ = discover(joined("HAMMERHEAD"), id, 1, "EEEEEEEESWW")
    tab = ali.open_tab("/puzzles/{id}")
    for width in [1280, 390] {
      tab.resize(width, 844)
      expect tab.texts(css(".gain")) == ["+3", "−1"]
      expect_clear_gains(tab)
    }
  })
}

test "the widest name is cut short on its card, and is whole in its shape's panel" {
  set_time_limit(2m)
  play(() => {
    tab = after_the_widest_name()
    expect tab.texts(css(".gain")) == ["+23", "−23"]
    expect_clear_gains(tab)
    expect tab.texts(css(".origin strong")) == ["W".repeat(100)]
    expect not tab.overflows_horizontally(css(".origin"))
    expect not tab.overflows_horizontally(css(".finder", text: "Ann"))
  })
}

// A letter can be of almost any width, so a count of them says little.
const letters = ["i", "n", "W", "m ", "山", "🦊", "ש", "ﷺ", "Ǆ", "‱"]

test "a name of any letters and any length stays in its card, clear of any gain" {
  set_time_limit(3m)
  play(() => {
    (ann, id) = (joined("ann"), posted(new_host(), "O".repeat(48)))
    _ = discover(ann, id, 0, "E".repeat(23) + "S" + "W".repeat(23))
    _ = discover(ann, id, 1, "E".repeat(46) + "S")
    _ = discover(ann, id, 2, "E".repeat(45) + "SS")
    tab = ann.open_tab("/puzzles/{id}")
    expect tab.texts(css(".gain")) == ["+23", "−23", "±0"]
    for letter in letters {
      for length in [1, 4, 7, 10, 100] {
        name = letter.repeat(max(length / letter.char_count(), 1)).trim()
        rename(ann, name)
        expect becomes_true(5s, () => tab.texts(css(".origin strong")) == [name])
        expect_clear_gains(tab)
        expect length > 1 or not tab.overflows_horizontally(css(".finder"))
      }
    }
  })
}

const club = "The Protein Folding Club of Saint Bartholomew Secondary School, Year Eleven, Tuesday Afternoon Set"

fn shows_every_column(tab: BrowserTab, table: Literal) -> Bool {
  frame = tab.bounding_box(css(table))
  not tab.overflows_horizontally(css("html, {table}"))
    and tab.bounding_boxes(css("{table} td")).all(cell => is_within(cell, frame, slack: 0.5))
}

test "the standings show every figure beside a long name, on a wide screen and on a phone" {
  set_time_limit(2m)
  play(() => {
    (ann, id) = (joined("Ann"), posted(new_host(), "OOOOOOOOO"))
    _ = discover(joined_as("club", club), id, 0, "EEEEESWW")
    _ = discover(ann, id, 0, "EEEESWWW")
    tab = ann.open_tab("/standings")
    for width in [1280, 390] {
      tab.resize(width, 844)
      expect standings(tab) == ["1. {club} 2 0 1 1", "2. Ann 1 0 1 1"]
      expect shows_every_column(tab, ".standings")
    }
  })
}

test "a puzzle's credit and its list of shapes show every column beside the widest name" {
  set_time_limit(2m)
  play(() => {
    tab = after_the_widest_name()
    tab.click("List")
    expect shows_every_column(tab, each(".standings", ".shape-list"))
  })
}

// These hold words that have to be read whole. Only the names on a shape's card may be cut short.
const whole =
  "html, .card, dialog, .toast, .standings, .shape-list, td, h1, h2, h3, p, small, li > div"

test "no name or title pushes out or cuts off anything, on any screen, in any window" {
  set_time_limit(4m)
  play(() => tour(each("W".repeat(100), club), tab => {
    // A phone, and the narrowest windows that have a table, a sidebar and the full width.
    for width in [360, 770, 960, 1120, 1280] {
      tab.resize(width, 800)
      expect not tab.overflows_horizontally(css(whole))
      if tab.is_visible(css("td .name")) {
        expect tab.bounding_boxes(css("td .name")).all(name => name.width > 50.0)
      }
    }
  }))
}

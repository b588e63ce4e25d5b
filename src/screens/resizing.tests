// The family tree, when a phone is turned or a window changes size.
import test_tabs { BrowserTab, becomes_true, css, wait }
import server/scenarios { TestClient }
import ../account { joined }
import ../main { play }
import ../puzzles { new_host, posted }
import ../shapes { discover }
import ./tree { is_selected_in_sight }

with scenarios, test_tabs

// Each of the ten shapes comes from the one before, and the last is the best. Gives the puzzle's
// id.
fn with_line_of_ten(ann: TestClient) -> Text {
  id = posted(new_host(), "OOOOOOOOO")
  for parent, path in [
    "EEEEEEES", "EEEEEESS", "EEEEESSS", "EEEESSSS", "EEEEEESE",
    "EEEEESSE", "EEEEESEE", "EEEEEESW", "EEEEESWW", "EEEESWWW",
  ] {
    _ = discover(ann, id, parent, path)
  }

  id
}

fn opened_at(player: TestClient, address: Str, width: Int, height: Int) -> BrowserTab {
  tab = player.open_tab("/")
  tab.resize(width, height)
  tab.visit(address)
  tab
}

// This waits first, since the view could be right for a moment and then move.
fn settles_on(tab: BrowserTab, title: Str) -> Bool {
  wait(500ms)
  tab.texts(css("aside h2")) == [title] and is_selected_in_sight(tab)
}

test "the best shape stays in sight when a phone is turned, another is published, and it's turned back" {
  set_time_limit(2m)
  play(() => {
    ann = joined("Ann")
    id = with_line_of_ten(ann)
    tab = opened_at(ann, "/puzzles/{id}", 390, 844)
    expect settles_on(tab, "Shape 10")
    tab.resize(844, 390)
    expect settles_on(tab, "Shape 10")
    _ = discover(joined("Bo"), id, 0, "EEESEEEE")
    expect becomes_true(5s, () => tab.count(css(".node")) == 12) and settles_on(tab, "Shape 10")
    tab.resize(390, 844)
    expect settles_on(tab, "Shape 10")
  })
}

test "a picked shape stays selected and in sight when a tablet is turned, or a window is narrowed" {
  set_time_limit(2m)
  play(() => {
    ann = joined("Ann")
    (before, after) = each(((820, 1180), (1180, 820)), ((1280, 800), (390, 800)))
    tab = opened_at(ann, "/puzzles/{with_line_of_ten(ann)}", before.0, before.1)
    tab.click(css(".road li:nth-child(3) button"))
    expect settles_on(tab, "Shape 3")
    tab.resize(after.0, after.1)
    expect settles_on(tab, "Shape 3")
  })
}

// The family tree, when a phone is turned or a window changes size.
import test_tabs { BrowserTab, becomes_true, css, wait }
import server/scenarios
import ../helpers/accounts { joined, new_host }
import ../helpers/games { discover, loose_paths, posted, with_line_of_ten }
import ../helpers/page { is_selected_in_sight, opened_at }
import ../main { play }

with scenarios, test_tabs

// This waits first, since the view could be right for a moment and then move.
fn settles_on(tab: BrowserTab, title: Str) -> Bool {
  wait(500ms)
  tab.texts(css("aside h2")) == [title] and is_selected_in_sight(tab)
}

test "the best shape stays in sight when a phone is turned, another is published, and it's turned back" {
  set_time_limit(2m)
  play(() => {
    ann = joined("Ann")
    id = with_line_of_ten(ann)
    tab = opened_at(ann, "/puzzles/{id}", 390, 844)
    expect settles_on(tab, "Shape 10")
    tab.resize(844, 390)
    expect settles_on(tab, "Shape 10")
    _ = discover(joined("Bo"), id, 0, "EEESEEEE")
    expect becomes_true(5s, () => tab.count(css(".node")) == 12) and settles_on(tab, "Shape 10")
    tab.resize(390, 844)
    expect settles_on(tab, "Shape 10")
  })
}

test "a picked shape stays selected and in sight when a tablet is turned, or a window is narrowed" {
  set_time_limit(2m)
  play(() => {
    ann = joined("Ann")
    (before, after) = each(((820, 1180), (1180, 820)), ((1280, 800), (390, 800)))
    tab = opened_at(ann, "/puzzles/{with_line_of_ten(ann)}", before.0, before.1)
    tab.click(css(".road li:nth-child(3) button"))
    expect settles_on(tab, "Shape 3")
    tab.resize(after.0, after.1)
    expect settles_on(tab, "Shape 3")
  })
}

// The last two differ only in the room around the tree's frame.
const windows = [(320, 568), (844, 390), (820, 1180), (960, 700), (1600, 1000), (1920, 1080)]

// What may happen just before the window changes size.
type Prelude = nothing | show_all | zoom_and_pan | publish | pick_parent | look_at_list

test "after any change of size, the selected shape can be read, whatever the tree and its view" {
  set_time_limit(3m)
  play(() => {
    (ann, id) = (joined("ann"), posted(new_host(), "OWWWWOWW"))

    // The tree is one long line, a bush or one tall column.
    children_each = each(1, 3, 24)
    var paths = loose_paths("OWWWWOWW", 30)
    for i in 0..24 { _ = discover(ann, id, i / children_each, paths.remove(0)) }
    tab = ann.open_tab("/puzzles/{id}?shape=24")
    tab.set_frame_rate(10)

    // Over the rounds, each prelude comes before each window.
    for round in 0..windows.size {
      for i, (width, height) in windows {
        match Prelude.all[(round + i) % Prelude.all.size] {
          :nothing => {}
          :show_all => tab.press_in(css(".zoomable-frame"), "0")
          :zoom_and_pan => for key in ["+", "left", "up", "left", "up"] {
            tab.press_in(css(".zoomable-frame"), key)
          }
          :publish => _ = discover(ann, id, 0, paths.remove(0))
          :pick_parent => if tab.count(css(".origin button")) == 1 {
            tab.click(css(".origin button"))
          }
          :look_at_list => tab.click("List")
        }

        title = copy tab.texts(css("aside h2"))[0]
        tab.resize(width, height)
        if tab.count(css(".tree")) == 0 { tab.click("Family tree") }
        expect settles_on(tab, title)
      }
    }
  })
}

test "a replay goes on while a phone is turned, and the tree follows it" {
  set_time_limit(2m)
  play(() => {
    ann = joined("Ann")
    tab = opened_at(ann, "/puzzles/{with_line_of_ten(ann)}", 390, 844)
    tab.click("Replay")
    expect becomes_true(10s, () => tab.texts(css("aside h2")) == ["Shape 6"])
    tab.resize(844, 390)
    for number in 6..=10 {
      expect becomes_true(2s, () => tab.texts(css("aside h2")) == ["Shape {number}"])
      expect settles_on(tab, "Shape {number}")
    }
  })
}

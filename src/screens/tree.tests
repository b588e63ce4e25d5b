import test_tabs { BoundingBox, BrowserTab, becomes_true, css, wait }
import server/scenarios
import ../helpers/accounts { joined, new_host }
import ../helpers/games { Story, discover, loose_paths, posted, story, with_line_of_ten }
import ../helpers/page { is_selected_in_sight, is_within, opened_at }
import ../main { play }

with scenarios, test_tabs

// Gives the number, the finder, the contacts and the gain on each card but the start's.
fn tree_cards(tab: BrowserTab, only: Str = "") -> List<Text> {
  (numbers, contacts) =
    (tab.texts(css(".node{only} .shape-number")), tab.texts(css(".node{only} .contacts"))[1..])
  (finders, gains) =
    (tab.texts(css(".node{only} .finder"))[1..], tab.texts(css(".node{only} .gain")))
  List.filled_by(gains.size, i => "{numbers[i]} {finders[i]} {contacts[i]} {gains[i]}")
}

test "the tree shows each shape's finder, count and gain, and marks the line to the best" {
  play(() => {
    Story { id, ann, .. } = story()
    tab = ann.open_tab("/puzzles/{id}")
    expect tree_cards(tab)
      == ["#1 ann 2 +2", "#3 cy 1 −1", "★ #4 di 4 +3", "#2 bo 3 +1", "#5 bo 4 +1"]
    expect tree_cards(tab, only: ".leads-to-best") == ["#1 ann 2 +2", "#3 cy 1 −1", "★ #4 di 4 +3"]
    expect tab.count(css(".branch")) == 5 and tab.count(css(".branch.leads-to-best")) == 3

    // Bo's first shape hangs from Ann's, which is in the second column of the top row.
    expect tab.attribute("Shape 2, 3 contacts, by bo", "transform") == "translate(272 142)"
    expect tab.count(css(`.branch[d="M248 72 H260 V198 H272"]`)) == 1
  })
}

test "a shape is picked from the tree, and stays picked when someone else takes the lead" {
  play(() => {
    (hana, ann) = (new_host(), joined("ann"))
    id = posted(hana, "OWWOWO")
    _ = discover(ann, id, 0, "ESWWW")
    (picker, watcher) = (ann.open_tab("/puzzles/{id}"), hana.open_tab("/puzzles/{id}"))
    picker.click("The start")
    _ = discover(hana, id, 1, "ESWWN")
    expect becomes_true(5s, () => tree_cards(picker) == ["#1 ann 1 +1", "★ #2 hana 2 +1"])
    expect picker.texts(css("aside h2")) == ["The start"]
    expect becomes_true(5s, () => watcher.texts(css("aside h2")) == ["Shape 2"])
  })
}

test "the list has the most contacts first, and finds a player's shapes" {
  play(() => {
    Story { id, ann, .. } = story()
    tab = ann.open_tab("/puzzles/{id}")
    tab.click("List")
    expect tab.texts(css(".pick")) == ["Shape 4", "Shape 5", "Shape 2", "Shape 1", "Shape 3"]
    tab.type("Search by finder or number", "bo")
    expect becomes_true(2s, () => tab.count(css(".pick")) == 2)
    expect tab.texts(css(".shape-list tbody td"))[..4] == ["Shape 5", "4", "+1", "bo"]
    tab.click("Shape 2")
    expect tab.texts(css("aside .row > *")) == ["Shape 2", "Former record", "3 contacts"]
  })
}

test "a tall family is trimmed, and opens with its selected shape in sight" {
  set_time_limit(2m)
  play(() => {
    (ann, id) = (joined("ann"), posted(new_host(), "OWWWWOWW"))
    for i, path in loose_paths("OWWWWOWW", 150) { _ = discover(ann, id, i / 3, path) }
    tab = ann.open_tab("/puzzles/{id}?shape=150")
    expect tab.texts(css(".trimmed"))
      == ["Only the 120 most promising are drawn, but the list has them all."]
    expect tab.count(css(".node")) == 121
    expect becomes_true(1s, () => is_selected_in_sight(tab))
  })
}

test "a wide family moves to a shape that's picked from outside it, or by the keys" {
  set_time_limit(2m)
  play(() => {
    (ann, id) = (joined("ann"), posted(new_host(), "OWWWWOWW"))
    for i, path in loose_paths("OWWWWOWW", 20) { _ = discover(ann, id, i, path) }
    _ = discover(ann, id, 20, "EESWWWW")
    tab = ann.open_tab("/puzzles/{id}")
    expect becomes_true(1s, () => is_selected_in_sight(tab))
    tab.click(css(".road li:first-child button"))
    expect tab.texts(css("aside h2")) == ["Shape 1"]
      and becomes_true(1s, () => is_selected_in_sight(tab))

    tab.focus("Shape 20, 0 contacts, by ann")
    for key in ["tab", "enter"] { tab.press(key) }
    expect tab.texts(css("aside h2")) == ["Shape 21"]
      and becomes_true(1s, () => is_selected_in_sight(tab))
  })
}

test "one player's long line doesn't fill the page, or push another's equal shape out of the tree" {
  set_time_limit(3m)
  play(() => {
    (ann, id) = (joined("ann"), posted(new_host(), "OWWWWOWW"))
    for i, path in loose_paths("OWWWWOWW", 150) { _ = discover(ann, id, i, path) }
    _ = discover(ann, id, 150, "EESWWWW")
    _ = discover(joined("bo"), id, 0, "EESWWSS")
    tab = ann.open_tab("/puzzles/{id}")
    expect tab.count(css(".node[aria-label='Shape 152, 1 contact, by bo']")) == 1
    expect tab.count(css(".node")) == 120 and tab.count(css(".branch.skips.leads-to-best")) == 1
    expect tab.texts(css(".road small")) == ["#151 · 1 contact"]
    tab.click("Show the 150 stepping stones too")
    expect tab.count(css(".road li")) == 151
  })
}

test "a shape that's picked in a trimmed tree stays in sight, though its siblings go" {
  set_time_limit(3m)
  play(() => {
    (ann, id) = (joined("ann"), posted(new_host(), "OWWWWOWW"))
    for i, path in loose_paths("OWWWWOWW", 160) {
      _ = discover(ann, id, if i < 130 { 0 } else { 2 }, path)
    }

    tab = ann.open_tab("/puzzles/{id}?shape=2")
    tab.focus("Shape 158, 0 contacts, by ann")
    for key in ["tab", "enter"] { tab.press(key) }
    wait(1s)
    expect tab.texts(css("aside h2")) == ["Shape 159"] and is_selected_in_sight(tab)
  })
}

test "a tree that grows while it's watched can still be read" {
  set_time_limit(2m)
  play(() => {
    (ann, id) = (joined("ann"), posted(new_host(), "OWWWWOWW"))
    tab = ann.open_tab("/puzzles/{id}")
    expect becomes_true(1s, () => is_selected_in_sight(tab))
    for path in loose_paths("OWWWWOWW", 20) { _ = discover(ann, id, 0, path) }
    expect becomes_true(5s, () => tab.count(css(".node")) == 21)
    wait(1s)
    expect is_selected_in_sight(tab)
  })
}

test "the selected shape stays in sight, at one size, whatever is published or picked" {
  set_time_limit(3m)
  play(() => {
    (ann, id) = (joined("ann"), posted(new_host(), "OWWWWOWW"))
    paths = loose_paths("OWWWWOWW", 40)
    for i in 0..10 { _ = discover(ann, id, i / 2, paths[i]) }
    tab = ann.open_tab("/puzzles/{id}?shape=10")
    expect becomes_true(1s, () => is_selected_in_sight(tab))
    width = tab.bounding_box(css(".node[aria-pressed=true]")).width
    var count = 10
    for _ in 0..3 {
      // A branch of ten shapes grows from the start or the newest shape, or else a parent is
      // picked.
      if each(some(0), some(count), none) is some(root) {
        for step in 0..10 {
          count = discover(ann, id, if step == 0 { root } else { count }, paths[count])
        }
      } else {
        tab.click(css(".origin button"))
      }

      expect becomes_true(5s, () => tab.count(css(".node")) == count + 1)
      wait(1s)
      expect is_selected_in_sight(tab)
      expect (tab.bounding_box(css(".node[aria-pressed=true]")).width - width).abs() < 1.0
    }
  })
}

fn lie_together(one: BoundingBox, other: BoundingBox) -> Bool {
  is_within(one, other, slack: 0.5) and is_within(other, one, slack: 0.5)
}

test "a card that's clicked holds still, and keeps the player's zoom as the tree grows" {
  set_time_limit(2m)
  play(() => {
    ann = joined("ann")
    id = with_line_of_ten(ann)
    (tab, card) =
      (opened_at(ann, "/puzzles/{id}", 1280, 800), css("[aria-label^='Shape 8,'] .face"))
    wait(1s)
    opened = tab.bounding_box(card)
    tab.click("Shape 8, 1 contact, by ann")
    wait(1s)
    expect tab.texts(css("aside h2")) == ["Shape 8"]
      and lie_together(tab.bounding_box(card), opened)

    tab.press_in(css(".zoomable-frame"), "+")
    wait(1s)
    zoomed = tab.bounding_box(card)
    expect (zoomed.width - 2.0 * opened.width).abs() < 0.5

    _ = discover(joined("bo"), id, 10, "EEESEEEE")
    expect becomes_true(5s, () => tab.count(css(".node")) == 12)
    wait(1s)
    expect lie_together(tab.bounding_box(card), zoomed)
  })
}

// Working the page in a tab, and reading back what it shows.
import test_tabs { BoundingBox, BrowserTab, css }
import server/scenarios { TestClient }

pub fn opened_at(player: TestClient, address: Str, width: Int, height: Int) -> BrowserTab {
  tab = player.open_tab("/")
  tab.resize(width, height)
  tab.visit(address)
  tab
}

// Reads back where a drawing's links go, as in "0,0 1,0".
pub fn drawn_links(tab: BrowserTab, within: Str) -> Text {
  tab.attribute(css("{within} .links"), "points") else ""
}

// After each place and name come points, stepping stones, records and shapes.
pub fn standings(tab: BrowserTab) -> List<Text> {
  (places, names) = (tab.texts(css(".standings .place")), tab.texts(css(".standings .name")))
  figures = tab.texts(css(".standings .figure"))
  List.filled_by(names.size, i => "{places[i]}. {names[i]} {figures[4 * i..4 * i + 4].join(" ")}")
}

// ## The board

pub fn hold(tab: BrowserTab, bead: Int) { tab.click(css(".bead-button", text: "{bead}")) }

pub fn pivot_at(tab: BrowserTab, bead: Int, move: Str) {
  hold(tab, bead)
  tab.click(move)
}

pub fn pull_at(tab: BrowserTab, bead: Int, way: Str) {
  hold(tab, bead)
  tab.click("Pull {way}")
}

pub fn score(tab: BrowserTab) -> Text { copy tab.texts(css(".score strong"))[0] }

// ## Where things are drawn

// The inner box may stick out by `slack` pixels on each side.
pub fn is_within(inner: BoundingBox, outer: BoundingBox, slack: F64 = 0.0) -> Bool {
  outer.x - slack <= inner.x <= outer.x + outer.width - inner.width + slack
    and outer.y - slack <= inner.y <= outer.y + outer.height - inner.height + slack
}

// Whether the tree's selected card is in its frame, and large enough to read.
pub fn is_selected_in_sight(tab: BrowserTab) -> Bool {
  card = tab.bounding_box(css(".node[aria-pressed=true]"))
  card.width > 80.0 and is_within(card, tab.bounding_box(css(".tree-frame")))
}

// A name or a title reads in its own direction, and leaves the words around it in their order.
import test_tabs { BoundingBox, css, role }
import server/scenarios { wait }
import ../../share/direction { split_at_isolates }
import ../helpers/accounts { joined, joined_as, new_host, rename }
import ../helpers/games { discover, posted }
import ../helpers/tour { tour }
import ../main { play }
import ../puzzles { Details }

with scenarios, test_tabs

fn is_left_of(first: BoundingBox, second: BoundingBox) -> Bool {
  first.x + first.width <= second.x + 0.5 and (first.y - second.y).abs() < first.height / 2.0
}

test "the time of a find is drawn in one piece, after a name that's written from right to left" {
  set_time_limit(2m)
  play(() => {
    (ann, id) = (joined("Ann"), posted(new_host(), "OOOOOOOOO"))
    _ = discover(joined_as("dana", "דנה"), id, 0, "EEEEESWW")
    _ = discover(joined_as("bo", "Bo\u{200f}"), id, 0, "EEEESWWW")
    _ = discover(ann, id, 0, "EESSWWNE")
    wait(2m)
    tab = ann.open_tab("/standings")
    expect tab.texts(css(".records small"))
      == ["Ann, 2 minutes ago", "Bo\u{200f}, 2 minutes ago", "דנה, 2 minutes ago"]

    // A time whose 2 had gone over to the name would span more than Ann's does.
    times = tab.bounding_boxes(css(".records time"))
    for time in times { expect (time.width - times[0].width).abs() < 0.5 }

    tab.visit("/puzzles/{id}?shape=1")
    expect tab.has_text(css(".origin"), "Found by דנה 2 minutes ago")
    expect is_left_of(
      tab.bounding_box(css(".origin strong")),
      tab.bounding_box(css(".origin time")),
    )
  })
}

test "a right-to-left host's name comes before the full stop and the description" {
  set_time_limit(2m)
  play(() => {
    dana = new_host()
    rename(dana, "דנה")
    details = Details { title: "חידה", description: "9 oily beads" }
    tab = dana.open_tab("/puzzles/{dana.send(Server.puzzles.post("OOOOOOOOO", details, :week))}")
    expect tab.is_visible("9 beads, hosted by דנה. 9 oily beads")
    (name, description) =
      (tab.bounding_box(css("hgroup p bdi")), tab.bounding_box(css(".description")))
    expect is_left_of(name, description) and description.x - (name.x + name.width) > 5.0
    expect is_left_of(tab.bounding_box(css("h1 bdi")), tab.bounding_box(css("h1 .badge")))
  })
}

const fields = ["Title", "Their name", "Their new name", "Your name, as other players see it"]

// A browser lays out what's in a <bdi>, or between isolating marks, in its own direction. The line
// around it then treats it as one neutral letter.
test "each name and title is set apart from its line, on every screen and in every notice" {
  set_time_limit(3m)
  words = each("דנה!", "12 علي", "Bo\u{200f}")
  play(() => tour(words, tab => {
    (marked, rest) = split_at_isolates(tab.texts(css("body")).join(""))
    elements = tab.texts(css("bdi, option[dir=auto]:checked"))
    expect rest.split_text(words).count(_ => true) - 1 == elements.size

    tooltip = tab.attribute("Your account", "title") else ""
    (marked_elsewhere, rest_elsewhere) = split_at_isolates("{tab.title()} {tooltip}")
    expect not rest_elsewhere.contains(words)

    // Nothing is set apart with it but the tour's digit.
    expect (marked + elements + marked_elsewhere).all(it => it[..it.size - 1] == words)
    for label in fields {
      if tab.is_visible(role(:field, label)) { expect tab.attribute(label, "dir") == "auto" }
    }
  }))
}

// A name or a title reads in its own direction, and leaves the words around it in their order.
import test_tabs { BoundingBox, BrowserTab, css }
import server/scenarios { wait }
import ../account { joined }
import ../main { play }
import ../puzzles { new_host, posted }
import ../shapes { discover }
import ./tour { joined_as }

with scenarios, test_tabs

fn is_left_of(first: BoundingBox, second: BoundingBox) -> Bool {
  first.x + first.width <= second.x + 0.5 and (first.y - second.y).abs() < 5.0
}

test "the time of a find is drawn in one piece, after a name that's written from right to left" {
  set_time_limit(2m)
  play(() => {
    (ann, id) = (joined("Ann"), posted(new_host(), "OOOOOOOOO"))
    _ = discover(joined_as("dana", "דנה"), id, 0, "EEEEESWW")
    _ = discover(joined_as("bo", "Bo\u{200f}"), id, 0, "EEEESWWW")
    _ = discover(ann, id, 0, "EESSWWNE")
    wait(2m)
    tab = ann.open_tab("/standings")
    expect tab.texts(css(".records small"))
      == ["Ann, 2 minutes ago", "Bo\u{200f}, 2 minutes ago", "דנה, 2 minutes ago"]

    // A time whose 2 had gone over to the name would span more than Ann's does.
    times = tab.bounding_boxes(css(".records time"))
    for time in times { expect (time.width - times[0].width).abs() < 0.5 }

    tab.visit("/puzzles/{id}?shape=1")
    expect tab.has_text(css(".origin"), "Found by דנה 2 minutes ago")
    expect is_left_of(
      tab.bounding_box(css(".origin strong")),
      tab.bounding_box(css(".origin time")),
    )
  })
}

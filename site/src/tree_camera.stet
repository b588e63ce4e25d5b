// Which part of the family tree is in its frame.
import page
import extra/zoomable { Zoom }
import ./tree_layout { Place, card_height, card_width, margin }

// The tree opens no smaller than this share of its natural size.
const readable_size = 0.85

// What the camera was last aimed at.
data Drawing { selected: Size, places: Map<Size, Place>, shrinkage: F64, window_size: (Int, Int)? }

// Steers the tree that's drawn in `.tree-frame`. The caller keeps `zoom`, since the player can
// change it too. The view either holds the selected card still or jumps to it, as `place_to_hold`
// decides.
pub helper tree_camera(places: Map<Size, Place>, selected: Size, zoom: Zoom, on.move: Zoom) {
  // This is a guess until the first jump measures it.
  var frame = page.Rect { x: 0.0, y: 0.0, width: 750.0, height: 430.0 }
  live shrinkage = shrinkage_to_fit(places, @frame)
  live window = watched_window()
  var last_clicked: Size? = none
  var last_drawn: Drawing? = none

  // The drawing is padded to the frame's proportions, so a small tree isn't blown up to fill it.
  pub live view_box = "0 0 {@frame.width * @shrinkage} {@frame.height * @shrinkage}"
  pub live most_zoom = @shrinkage * 2.0

  task show_selected {
    restart on selected, places, @window.size

    was_clicked = @last_clicked.take() == selected
    if @last_drawn is some(before)
        and place_to_hold(before, selected, was_clicked, @window.size) is some(from) {
      on.move(steadied(zoom, from, before.shrinkage, places[selected], @shrinkage, @frame))
    } else {
      await next_draw()
      @frame = page.rect(".tree-frame") else return
      jump_to(places[selected])
    }

    @last_drawn = Drawing { selected, places, shrinkage: @shrinkage, window_size: @window.size }
  }

  // Call this just before a card's own click selects it.
  pub fn note_click(number: Size) { @last_clicked = number }

  pub fn jump_to(place: Place) { on.move(readable_zoom(place, @shrinkage, @frame)) }
}

// Gives the place that the selected card had before, if the view should keep it where it is on the
// screen. Otherwise the view has to jump to it.
fn place_to_hold(
  before: Drawing,
  selected: Size,
  was_clicked: Bool,
  window_size: (Int, Int)?,
) -> Place? {
  // The frame may have changed with the window.
  if window_size != before.window_size { return none }

  // A shape that was picked from outside the tree could be out of sight.
  if selected != before.selected and not was_clicked { return none }

  before.places.get(selected)
}

// The size is none until it changes, since the server draws the first screen and can't know it.
helper watched_window() {
  pub var size: (Int, Int)? = none

  task follow {
    loop {
      await Window.wait_for(["resize"])
      @size = Window.size()
    }
  }
}

// How many times smaller than its natural size the tree has to be, for all of it to show.
fn shrinkage_to_fit(places: Map<Size, Place>, frame: page.Rect) -> F64 {
  width = places.map((_, place) => place.left() + card_width + margin).max() else 0
  height = places.map((_, place) => place.top() + card_height + margin).max() else 0
  max(max(F64(width) / frame.width, F64(height) / frame.height), 1.0)
}

// Zooms in just enough for the words to be read, and brings a card as near the middle as it can go.
fn readable_zoom(place: Place, shrinkage: F64, frame: page.Rect) -> Zoom {
  x = F64(place.left() + card_width / 2) / (frame.width * shrinkage)
  y = F64(place.top() + card_height / 2) / (frame.height * shrinkage)
  zoom_within_drawing(shrinkage * readable_size, x, y)
}

// A Zoom is a share of the whole drawing. This gives the one that keeps a card where it is on the
// screen, and as large, when the card moves or the drawing changes size.
fn steadied(
  zoom: Zoom,
  from: Place,
  old_shrinkage: F64,
  to: Place,
  shrinkage: F64,
  frame: page.Rect,
) -> Zoom {
  x = (zoom.x * old_shrinkage + F64(to.left() - from.left()) / frame.width) / shrinkage
  y = (zoom.y * old_shrinkage + F64(to.top() - from.top()) / frame.height) / shrinkage
  zoom_within_drawing(zoom.scale / old_shrinkage * shrinkage, x, y)
}

fn zoom_within_drawing(wanted_scale: F64, x: F64, y: F64) -> Zoom {
  scale = max(wanted_scale, 1.0)
  edge = 0.5 / scale
  Zoom.new(scale: scale, x: x.clamp(edge, 1.0 - edge), y: y.clamp(edge, 1.0 - edge))
}

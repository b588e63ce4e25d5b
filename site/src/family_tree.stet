// The family tree of a puzzle's shapes.
import page
import extra/zoomable { Zoom, Zoomable }
import ../../share/family { Relative }
import ../../src/families { Family }
import ./pictures { ShapePicture, contacts_text, gain_text }
import ./tree_layout
import ./tree_layout { Place }
import ./words { Words }

const most_shapes_drawn = 120

// These are in pixels, when the tree is at its natural size.
const card_width = 104
const card_height = 112
const column_width = 128
const row_height = 126
const margin = 16

// The tree opens no smaller than this share of its natural size.
const readable_size = 0.85

fn left(place: Place) -> Int { margin + place.column * column_width }
fn top(place: Place) -> Int { margin + place.row * row_height }

data Drawing { selected: Size, places: Map<Size, Place>, shrinkage: F64, window_size: (Int, Int)? }

pub view FamilyTree(chain: Str, family: Family, selected: Size, on.select: Size) {
  live places = tree_layout.arrange(
    family.shapes,
    tree_layout.worth_drawing(family.shapes, selected, most_shapes_drawn),
  )
  live by_number = Map.of(@places, place => (place.number, copy place))
  live best_line = Set.of(tree_layout.line_from(family.shapes, family.best))

  // The drawing is padded to the frame's proportions, so a small tree isn't blown up to fill it.
  var frame = page.Rect { x: 0.0, y: 0.0, width: 750.0, height: 430.0 }
  live shrinkage = shrinkage_to_fit(@places, @frame)

  var zoom = Zoom.new()
  var last_clicked: Size? = none
  var last_drawn: Drawing? = none

  // This isn't read until it changes, since the server draws the first screen and can't know it.
  var window_size: (Int, Int)? = none

  task follow_window {
    loop {
      await Window.wait_for(["resize"])
      @window_size = Window.size()
    }
  }

  // Moves to the selected shape if it was picked from outside the tree, or the window has changed
  // size. Otherwise the view follows it as the tree changes around it.
  task show_selected {
    restart on selected, @places, @window_size

    was_clicked = @last_clicked.take() == selected
    if @last_drawn is some(before)
        and before.window_size == @window_size
        and (was_clicked or before.selected == selected)
        and before.places.get(selected) is some(from) {
      @zoom = steadied(@zoom, from, before.shrinkage, @by_number[selected], @shrinkage, @frame)
    } else {
      await next_draw()
      @frame = page.rect(".tree-frame") else return
      @zoom = readable_zoom(@by_number[selected], @shrinkage, @frame)
    }

    @last_drawn = Drawing {
      selected,
      places: @by_number,
      shrinkage: @shrinkage,
      window_size: @window_size,
    }
  }

  <div class="tree-frame">
    <Zoomable label="Family tree" fills zoom={edit @zoom} most={@shrinkage * 2.0}>
      <svg class="tree" viewBox="0 0 {@frame.width * @shrinkage} {@frame.height * @shrinkage}">
        for _, place in reverse @places key place.number {
          if place.hangs_from is some(ancestor) {
            <Branch
              from={@by_number[ancestor]}
              to={place}
              skips={skips_steps(family, place)}
              leads_to_best={@best_line.has(place.number)}
            />
          }
        }
        for place in @places {
          <ShapeCard
            chain={chain}
            shape={family.shapes[place.number]}
            gain={family.shapes[place.number].gain(family.shapes)}
            place={place}
            leads_to_best={@best_line.has(place.number)}
            is_best={place.number == family.best and family.best > 0}
            is_selected={place.number == selected}
            on.pick={
              @last_clicked = place.number
              on.select(place.number)
            }
            on.tab_to={@zoom = readable_zoom(place, @shrinkage, @frame)}
          />
        }
      </svg>
    </Zoomable>
  </div>
  <p class="muted caption">
    if family.shapes.size == 1 {
      "Each shape that's published will branch from here. Fold the first!"
    } else {
      "The thick line leads to the best. Drag to look around, and pick a shape to see it large."
    }
    if @places.size < family.shapes.size {
      <span class="trimmed">
        " Only the {@places.size - 1} most promising are drawn, but the list has them all."
      </span>
    }
    if @places.any(place => skips_steps(family, place)) { " A dashed line skips some steps." }
  </p>
}

fn skips_steps(family: Family, place: Place) -> Bool {
  place.hangs_from != family.shapes[place.number].parent
}

// How many times smaller than its natural size the tree has to be, for all of it to show.
fn shrinkage_to_fit(places: [Place], frame: page.Rect) -> F64 {
  width = places.map(place => left(place) + card_width + margin).max() else 0
  height = places.map(place => top(place) + card_height + margin).max() else 0
  max(max(F64(width) / frame.width, F64(height) / frame.height), 1.0)
}

// Zooms in just enough for the words to be read, and brings a card as near the middle as it can go.
fn readable_zoom(place: Place, shrinkage: F64, frame: page.Rect) -> Zoom {
  x = F64(left(place) + card_width / 2) / (frame.width * shrinkage)
  y = F64(top(place) + card_height / 2) / (frame.height * shrinkage)
  zoom_within_drawing(shrinkage * readable_size, x, y)
}

// A Zoom is a share of the whole drawing. This gives the one that keeps a card where it is on the
// screen, and as large, when the card moves or the drawing changes size.
fn steadied(
  zoom: Zoom,
  from: Place,
  old_shrinkage: F64,
  to: Place,
  shrinkage: F64,
  frame: page.Rect,
) -> Zoom {
  x = (zoom.x * old_shrinkage + F64(left(to) - left(from)) / frame.width) / shrinkage
  y = (zoom.y * old_shrinkage + F64(top(to) - top(from)) / frame.height) / shrinkage
  zoom_within_drawing(zoom.scale / old_shrinkage * shrinkage, x, y)
}

fn zoom_within_drawing(wanted_scale: F64, x: F64, y: F64) -> Zoom {
  scale = max(wanted_scale, 1.0)
  edge = 0.5 / scale
  Zoom.new(scale: scale, x: x.clamp(edge, 1.0 - edge), y: y.clamp(edge, 1.0 - edge))
}

view Branch(from: Place, to: Place, skips: Bool, leads_to_best: Bool) {
  live gutter = (left(from) + card_width + left(to)) / 2

  <path
    class="branch"
    class.skips={skips}
    class.leads-to-best={leads_to_best}
    d="M{left(from) + card_width} {top(from) + card_height / 2} H{@gutter} V{top(to) + card_height / 2} H{left(to)}"
  />
}

view ShapeCard(
  chain: Str,
  shape: Relative,
  gain: Int?,
  place: Place,
  leads_to_best: Bool,
  is_best: Bool,
  is_selected: Bool,
  on.pick,
  on.tab_to,
) {
  live label = if gain is none {
    shape.title()
  } else {
    "{shape.title()}, {contacts_text(shape.contacts)}, by {shape.finder}"
  }

  <g
    class="node"
    class.leads-to-best={leads_to_best}
    class.is-best={is_best}
    transform="translate({left(place)} {top(place)})"
    role="button"
    tabindex="0"
    aria-label={@label}
    aria-pressed={is_selected}
    on.click={on.pick()}
    on.keyup={if event.key == "Tab" { on.tab_to() }}
    on.keydown.enter={on.pick()}
    on.keydown.space.prevent={on.pick()}
  >
    <rect class="face" width={card_width} height={card_height} rx="10"/>
    <text class="contacts" x="96" y="18">"{shape.contacts}"</text>
    <svg x="6" y="22" width="92" height="68"><ShapePicture chain={chain} path={shape.path}/></svg>
    if gain is not none {
      <text class="shape-number" x="8" y="17">
        "{if is_best { "★ " } else { "" }}#{shape.number}"
      </text>
    }

    // This line is HTML, so that the browser fits the name into the room that the gain leaves.
    <foreignObject x="8" y="90" width="88" height="19">
      <div class="byline">
        if gain is some(change) {
          <Words class="finder" text={shape.finder}/>
          <span class="gain" class.up={change > 0}>{gain_text(change)}</span>
        } else {
          <span class="finder">"Start"</span>
        }
      </div>
    </foreignObject>
    if place.hidden_children > 0 {
      <text class="more" x="52" y="122">"{place.hidden_children} more from this"</text>
    }
  </g>
}

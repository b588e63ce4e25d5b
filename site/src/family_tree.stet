// Draws the family tree of a puzzle's shapes.
import extra/zoomable { Zoom, Zoomable }
import ../../share/family { Relative }
import ../../src/families { Family }
import ./counts { contacts_text, gain_text }
import ./pictures { ShapePicture }
import ./tree_camera { tree_camera }
import ./tree_layout
import ./tree_layout { Place, card_height, card_width }
import ./words { Words }

const most_shapes_drawn = 120

pub view FamilyTree(chain: Str, family: Family, selected: Size, on.select: Size) {
  live places = tree_layout.arrange(
    family.shapes,
    tree_layout.worth_drawing(family.shapes, selected, most_shapes_drawn),
  )
  live by_number = Map.of(@places, place => (place.number, copy place))
  live best_line = Set.of(tree_layout.line_from(family.shapes, family.best))
  var zoom = Zoom.new()
  live camera = tree_camera(@by_number, selected, @zoom, on.move: @zoom = value)

  <div class="tree-frame">
    <Zoomable label="Family tree" fills zoom={edit @zoom} most={@camera.most_zoom}>
      <svg class="tree" viewBox={@camera.view_box}>
        for _, place in reverse @places key place.number {
          if place.hangs_from is some(ancestor) {
            <Branch
              from={@by_number[ancestor]}
              to={place}
              skips={skips_steps(family, place)}
              leads_to_best={@best_line.has(place.number)}
            />
          }
        }
        for place in @places {
          <ShapeCard
            chain={chain}
            shape={family.shapes[place.number]}
            origin={origin_of(family, place.number)}
            place={place}
            leads_to_best={@best_line.has(place.number)}
            is_best={place.number == family.best and family.best > 0}
            is_selected={place.number == selected}
            on.pick={
              @camera.note_click(place.number)
              on.select(place.number)
            }
            on.tab_to={@camera.jump_to(place)}
          />
        }
      </svg>
    </Zoomable>
  </div>
  <p class="muted caption">
    if family.shapes.size == 1 {
      "Each shape that's published will branch from here. Fold the first!"
    } else {
      "The thick line leads to the best. Drag to look around, and pick a shape to see it large."
    }
    if @places.size < family.shapes.size {
      <span class="trimmed">
        " Only the {@places.size - 1} most promising are drawn, but the list has them all."
      </span>
    }
    if @places.any(place => skips_steps(family, place)) { " A dashed line skips some steps." }
  </p>
}

fn skips_steps(family: Family, place: Place) -> Bool {
  place.hangs_from != family.shapes[place.number].parent
}

view Branch(from: Place, to: Place, skips: Bool, leads_to_best: Bool) {
  live gutter = (from.left() + card_width + to.left()) / 2

  <path
    class="branch"
    class.skips={skips}
    class.leads-to-best={leads_to_best}
    d="M{from.left() + card_width} {from.top() + card_height / 2} H{@gutter} V{to.top() + card_height / 2} H{to.left()}"
  />
}

// ## A shape's card

// From the top, a card has its number and count, its picture, and a line with its finder and gain.
const text_inset = 8
const picture_inset = 6
const picture_top = 22
const byline_top = card_height - 22

// A shape that was found has this many more contacts than its parent.
type Origin = straight_chain | found(gain: Int)

fn origin_of(family: Family, number: Size) -> Origin {
  :found(family.shapes[number].gain(family.shapes) else return :straight_chain)
}

view ShapeCard(
  chain: Str,
  shape: Relative,
  origin: Origin,
  place: Place,
  leads_to_best: Bool,
  is_best: Bool,
  is_selected: Bool,
  on.pick,
  on.tab_to,
) {
  live label = if origin is :straight_chain {
    shape.title()
  } else {
    "{shape.title()}, {contacts_text(shape.contacts)}, by {shape.finder}"
  }

  <g
    class="node"
    class.leads-to-best={leads_to_best}
    class.is-best={is_best}
    transform="translate({place.left()} {place.top()})"
    role="button"
    tabindex="0"
    aria-label={@label}
    aria-pressed={is_selected}
    on.click={on.pick()}
    on.keyup={if event.key == "Tab" { on.tab_to() }}
    on.keydown.enter={on.pick()}
    on.keydown.space.prevent={on.pick()}
  >
    <rect class="face" width={card_width} height={card_height} rx="10"/>
    <text class="contacts" x={card_width - text_inset} y="18">"{shape.contacts}"</text>
    <svg
      x={picture_inset}
      y={picture_top}
      width={card_width - 2 * picture_inset}
      height={byline_top - picture_top}
    >
      <ShapePicture chain={chain} path={shape.path}/>
    </svg>
    if origin is :found(_) {
      <text class="shape-number" x={text_inset} y="17">
        "{if is_best { "★ " } else { "" }}#{shape.number}"
      </text>
    }

    // This line is HTML, so that the browser fits the name into the room that the gain leaves.
    <foreignObject x={text_inset} y={byline_top} width={card_width - 2 * text_inset} height="19">
      <div class="byline">
        if origin is :found(gain) {
          <Words class="finder" text={shape.finder}/>
          <span class="gain" class.up={gain > 0}>{gain_text(gain)}</span>
        } else {
          <span class="finder">"Start"</span>
        }
      </div>
    </foreignObject>
    if place.hidden_children > 0 {
      <text class="more" x={card_width / 2} y={card_height + 10}>
        "{place.hidden_children} more from this"
      </text>
    }
  </g>
}

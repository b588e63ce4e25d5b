// A large picture of one shape, and where it came from.
import widgets/relative_time { RelativeTime }
import ../../share/family { Relative }
import ../../src/families { Family }
import ../../src/puzzles { Summary }
import ./counts { contacts_text }
import ./pictures { Legend, GlidingPicture }
import ./replay { replay }
import ./replay_controls { ReplayControls }
import ./words { Words }

pub view ShapePanel(
  puzzle: Summary,
  family: Family,
  number: Size,
  replay: replay,
  on.select: Size,
) {
  live shape = family.shapes[number]

  <aside id="shape-panel" class="card shape-panel" aria-label="The selected shape">
    <div class="row">
      <h2>{@shape.title()}</h2>
      if number > 0 and number == family.best {
        <span class="badge primary">"Best"</span>
      } else if @shape.is_record {
        <span class="badge">"Former record"</span>
      }
      <strong class="end count">{contacts_text(@shape.contacts)}</strong>
    </div>
    <div class="stage">
      <GlidingPicture
        chain={puzzle.chain}
        path={replay.path}
        anchor={replay.anchor}
        marked={replay.move?.bead()}
      />
    </div>
    if number > 0 or replay.has_begun {
      <ReplayControls chain={puzzle.chain} is_start={number == 0} replay={replay}/>
    }
    <Legend/>
    if @shape.parent is some(parent) {
      <Origin shape={@shape} parent={family.shapes[parent]} on.select={on.select(value)}/>
    } else {
      <p class="origin">"The straight chain, as " <Words text={@shape.finder}/> " posted it."</p>
    }
    <a class="button" class.primary={puzzle.is_open} href="/puzzles/{puzzle.id}/fold/{number}">
      "Fold from {@shape.title().lower_ascii()}"
    </a>
  </aside>
}

view Origin(shape: Relative, parent: Relative, on.select: Size) {
  live gain = shape.contacts - parent.contacts

  <p class="origin">
    "Found by " <strong><Words text={shape.finder}/></strong> " "
    <RelativeTime at={shape.published_at} is_past={true}/>
    if @gain > 0 {
      ". It has {@gain} more than "
    } else if @gain < 0 {
      ". It has {-@gain} fewer than "
    } else {
      ". It has as many as "
    }
    <button class="link" on.click={on.select(parent.number)}>{parent.title().lower_ascii()}</button>
    ", which it came from."
  </p>
}

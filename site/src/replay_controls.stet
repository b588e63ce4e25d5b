// Says what moves made the selected shape, and has the buttons that play them.
import icons { Icon }
import ../../share/family { published_fold }
import ../../share/moves { Move }
import ./counts { contacts_text }
import ./replay { replay }

pub view ReplayControls(chain: Str, is_start: Bool, replay: replay) {
  live total = replay.moves.size
  live count = contacts_text(published_fold(chain, replay.path).contacts(chain).size)

  <div class="replay">
    <p role="status" class="narration">
      if is_start {
        "The road starts here."
      } else if not replay.is_loaded {
        "Loading its moves…"
      } else if @total == 0 {
        "No moves recorded"
      } else if not replay.has_begun {
        "Made in {@total.with_noun("move", "moves")}"
      } else if replay.move is some(move) {
        <strong>{name_of(move)}</strong>
        " "
        <small>"Move {replay.made} of {@total} · {@count}"</small>
      } else {
        <strong>"Where it started"</strong>
        " "
        <small>"Move 0 of {@total} · {@count}"</small>
      }
    </p>
    if @total > 0 or replay.has_begun { <Buttons replay={replay}/> }
  </div>
}

view Buttons(replay: replay) {
  <div class="buttons" role="group" aria-label="Its moves">
    <button
      class="ghost icon"
      aria-label="Step back"
      disabled={replay.made == 0}
      on.click={replay.step_back()}
    >
      <Icon name={icons.step_back}/>
    </button>
    <button
      id="play"
      class="icon"
      aria-label={if replay.is_playing { "Pause" } else { "Play" }}
      disabled={replay.is_loaded and replay.moves.is_empty() and not replay.has_more}
      on.click={if replay.is_playing { replay.pause() } else { replay.play() }}
    >
      if replay.is_playing { <Icon name={icons.pause}/> } else { <Icon name={icons.play}/> }
    </button>
    <button
      class="ghost icon"
      aria-label="Step forward"
      disabled={replay.has_begun and not replay.has_more}
      on.click={replay.step_forward()}
    >
      <Icon name={icons.step_forward}/>
    </button>
  </div>
}

fn name_of(move: Move) -> Text {
  match move {
    :pivot(bead, :counterclockwise) => "Swing left at bead {bead + 1}"
    :pivot(bead, :clockwise) => "Swing right at bead {bead + 1}"
    :pivot(bead, :flip) => "Flip at bead {bead + 1}"
    :pull(bead, way) => "Pull bead {bead + 1} {way.name}"
  }
}

// The board, with the buttons that go under it.
import icons { Icon }
import widgets/shortcuts
import ../../share/grid { Diagonal }
import ../../share/pivots
import ../../share/pivots { Pivot }
import ../../share/pulls
import ./bench { Refusal, bench, commands }
import ./board { Board }
import ./counts { contacts_text, gain_text }
import ./pictures

pub view FoldingTable(chain: Str, bench: bench) {
  <div class="card folding-table">
    <Board chain={chain} bench={bench}/>
    <span class="badge narrow-only tally">{contacts_text(bench.contacts.size)}</span>
    <div class="controls">
      <div class="row moves">
        <PivotButton bench={bench} move={:counterclockwise} label="Swing left">
          <Icon name={icons.rotate_ccw}/>
        </PivotButton>
        <PivotButton bench={bench} move={:clockwise} label="Swing right">
          <Icon name={icons.rotate_cw}/>
        </PivotButton>
        <PivotButton bench={bench} move={:flip} label="Flip">
          <Icon name={icons.flip_vertical_2}/>
        </PivotButton>
      </div>
      <div class="row">
        <div class="row pulls" role="group" aria-label="Pull bead {bench.bead + 1}">
          for way in Diagonal.all { <PullButton bench={bench} way={way}/> }
        </div>
        <HistoryButtons bench={bench}/>
      </div>
      <p role="status" class="hint" class.danger={bench.refusal is not none}>
        <Hint bench={bench}/>
      </p>
      <BeadStrip chain={chain} bench={bench}/>
    </div>
  </div>
}

view Hint(bench: bench) {
  if bench.refusal is some(refusal) {
    {reason_for(refusal, bench.bead)}
  } else if not bench.is_loose(bench.bead) {
    "Bead {bench.bead + 1} is boxed in. Try one that isn't faded below."
  } else if not bench.can_pivot {
    "Holding bead {bench.bead + 1}. It can't pivot, but it can be pulled."
  } else {
    "Holding bead {bench.bead + 1}. The shaded arm is the one that swings."
  }
}

fn reason_for(refusal: Refusal, held: Size) -> Text {
  match refusal {
    :pivot(pair) =>
      "There's no room: beads {pair.earlier + 1} and {pair.later + 1} would be in one place."
    :pull(:cell_taken(other)) => "There's no room: bead {other + 1} is in that cell."
    :pull(:corner_taken(other)) =>
      "There's no room for the chain to follow: bead {other + 1} is in the way."
    :pull(:out_of_reach) =>
      "That's too far: the cell isn't beside a neighbor of bead {held + 1} on the chain."
    :not_diagonal => "A bead can only be pulled to a cell that's diagonal to it."
  }
}

// The chain in a row, which is easier to pick from with a finger or a keyboard than the board is.
view BeadStrip(chain: Str, bench: bench) {
  <div class="bead-strip" role="group" aria-label="The bead to hold">
    for bead in 0..chain.size {
      kind = pictures.kind_of(chain, bead)
      <button
        class="plain bead-button {kind}"
        class.stuck={not bench.is_loose(bead)}
        aria-label="Bead {bead + 1}, {kind}"
        aria-pressed={bead == bench.bead}
        on.click={bench.choose(bead)}
      >
        "{bead + 1}"
      </button>
    }
  </div>
}

// Says what the move would do to the count. A blocked one can still be pressed, to find out why.
view PivotButton(bench: bench, move: Pivot, label: Str, children: view()) {
  live outcome: pivots.Outcome = if bench.has_arm {
    pivots.pivot(bench.fold, bench.bead, move)
  } else {
    :no_change
  }

  <button
    class="move"
    aria-label={label}
    disabled={@outcome is :no_change}
    on.click={bench.pivot(move)}
  >
    children()
    {label}
    match @outcome {
      :moved(next) => <GainBadge gain={bench.gain_of(next)}/>
      :blocked(_) => <span class="badge danger">"blocked"</span>
      :no_change => <span class="badge">
        if bench.has_arm { "in line" } else { "no arm" }
      </span>
    }
  </button>
}

// A refused pull can still be pressed too.
view PullButton(bench: bench, way: Diagonal) {
  <button
    class="pull"
    aria-label="Pull {way.name}"
    aria-describedby="pull-{way.name}"
    on.click={bench.pull(way)}
    on.pointerenter={bench.preview(way)}
    on.pointerleave={bench.preview(none)}
    on.focus={bench.preview(way)}
    on.blur={bench.preview(none)}
  >
    <span class="way">
      "Pull"
      match way {
        :northwest => <Icon name={icons.arrow_up_left}/>
        :northeast => <Icon name={icons.arrow_up_right}/>
        :southwest => <Icon name={icons.arrow_down_left}/>
        :southeast => <Icon name={icons.arrow_down_right}/>
      }
    </span>
    <span id="pull-{way.name}">
      match pulls.pull(bench.fold, bench.bead, way) {
        :moved(next) => <GainBadge gain={bench.gain_of(next.fold)}/>
        :refused(:out_of_reach) => <span class="badge">"too far"</span>
        :refused(_) => <span class="badge danger">"blocked"</span>
      }
    </span>
  </button>
}

view GainBadge(gain: Int) {
  <span class="badge" class.success={gain > 0} class.warning={gain < 0}>{gain_text(gain)}</span>
}

view HistoryButtons(bench: bench) {
  <div class="row end history">
    <button
      class="ghost icon"
      aria-label="Undo"
      disabled={not bench.can_undo}
      on.click={bench.undo()}
    >
      <Icon name={icons.undo_2}/>
    </button>
    <button
      class="ghost icon"
      aria-label="Redo"
      disabled={not bench.can_redo}
      on.click={bench.redo()}
    >
      <Icon name={icons.redo_2}/>
    </button>
    <button class="ghost" disabled={bench.is_at_start} on.click={bench.start_over()}>
      "Start over"
    </button>
  </div>
}

pub view KeyHelp() {
  <details class="wide-only">
    <summary>"Keyboard shortcuts"</summary>
    <shortcuts.Sheet commands={commands}/>
  </details>
}

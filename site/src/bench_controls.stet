// The board, with the buttons that go under it.
import icons { Icon }
import widgets/shortcuts
import ../../share/pivots
import ../../share/pivots { Pivot }
import ./bench { bench, commands }
import ./board { Board }
import ./pictures

pub view FoldingTable(chain: Str, bench: bench) {
  <div class="card folding-table">
    <Board chain={chain} bench={bench}/>
    <span class="badge narrow-only tally">{pictures.contacts_text(bench.contacts.size)}</span>
    <div class="controls">
      <div class="row">
        <div class="row moves">
          <PivotButton chain={chain} bench={bench} move={:counterclockwise} label="Swing left">
            <Icon name={icons.rotate_ccw}/>
          </PivotButton>
          <PivotButton chain={chain} bench={bench} move={:clockwise} label="Swing right">
            <Icon name={icons.rotate_cw}/>
          </PivotButton>
          <PivotButton chain={chain} bench={bench} move={:flip} label="Flip">
            <Icon name={icons.flip_vertical_2}/>
          </PivotButton>
        </div>
        <HistoryButtons bench={bench}/>
      </div>
      <p role="status" class="hint" class.danger={bench.clash is not none}>
        if bench.clash is some(pair) {
          "There's no room: beads {pair.earlier + 1} and {pair.later + 1} would be in one place."
        } else if not bench.is_loose(bench.bead) {
          "Bead {bench.bead + 1} is boxed in. Try one that isn't faded below."
        } else {
          "Holding bead {bench.bead + 1}. The shaded arm is the one that moves."
        }
      </p>
      <BeadStrip chain={chain} bench={bench}/>
    </div>
  </div>
}

// The chain in a row, which is easier to pick from with a finger or a keyboard than the board is.
view BeadStrip(chain: Str, bench: bench) {
  <div class="bead-strip" role="group" aria-label="The bead to pivot at">
    for bead in 0..chain.size {
      kind = pictures.kind_of(chain, bead)
      <button
        class="plain bead-button {kind}"
        class.stuck={not bench.is_loose(bead)}
        aria-label="Bead {bead + 1}, {kind}"
        aria-pressed={bead == bench.bead}
        disabled={not pivots.can_pivot_at(bench.fold, bead)}
        on.click={bench.choose(bead)}
      >
        "{bead + 1}"
      </button>
    }
  </div>
}

// Says what the move would do to the count. A blocked one can still be pressed, to find out why.
view PivotButton(chain: Str, bench: bench, move: Pivot, label: Str, children: view()) {
  live outcome = pivots.pivot(bench.fold, bench.bead, move)

  <button
    class="move"
    aria-label={label}
    disabled={@outcome is :no_change}
    on.click={bench.pivot(move)}
  >
    children()
    {label}
    match @outcome {
      :moved(next) => {
        gain = next.contacts(chain).size - bench.contacts.size
        <span class="badge" class.success={gain > 0} class.warning={gain < 0}>
          {pictures.gain_text(gain)}
        </span>
      }
      :blocked(_) => <span class="badge danger">"blocked"</span>
      :no_change => <span class="badge">"in line"</span>
    }
  </button>
}

view HistoryButtons(bench: bench) {
  <div class="row end history">
    <button
      class="ghost icon"
      aria-label="Undo"
      disabled={not bench.can_undo}
      on.click={bench.undo()}
    >
      <Icon name={icons.undo_2}/>
    </button>
    <button
      class="ghost icon"
      aria-label="Redo"
      disabled={not bench.can_redo}
      on.click={bench.redo()}
    >
      <Icon name={icons.redo_2}/>
    </button>
    <button class="ghost" disabled={bench.is_at_start} on.click={bench.start_over()}>
      "Start over"
    </button>
  </div>
}

pub view KeyHelp() {
  <details class="wide-only">
    <summary>"Keyboard shortcuts"</summary>
    <shortcuts.Sheet commands={commands}/>
  </details>
}

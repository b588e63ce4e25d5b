// The grid on which a chain is folded. What's clicked here also has a button under the board, for
// the keyboard and for screen readers.
import ../../share/pivots
import ../../share/folds { Fold }
import ../../share/grid { Diagonal }
import ../../share/pivots { Pivot }
import ../../share/pulls
import ../../share/pulls { Pulled }
import ./bench { bench }
import ./counts { contacts_text, gain_text }
import ./dragging { dragging }
import ./geometry
import ./geometry { Point }
import ./gliding { gliding }
import ./pictures
import ./pictures { ChainDrawing }

pub view Board(chain: Str, bench: bench) {
  live motion = gliding(bench.fold.steps, bench.glide_anchor)
  live points = @motion.points
  live held = @points[bench.bead]
  live frame = geometry.frame(@points, 1.5, 8.0)
  live drag = dragging(bench, @frame, @held)
  live arm: List<Point> = arm_of(bench.fold, @points, bench.bead)
  live preview: Pulled? = if @motion.has_arrived
      and bench.previewed is some(way)
      and pulls.pull(bench.fold, bench.bead, way) is :moved(next) {
    next
  } else {
    none
  }

  <svg
    id="board"
    class="board"
    viewBox={@frame.view_box()}
    role="img"
    aria-label="The folded chain, with {contacts_text(bench.contacts.size)}"
  >
    <GridDots/>
    <g class.faded={@preview is not none}>
      <circle class="held" cx={@held.x} cy={@held.y} r="0.5"/>
      if bench.has_arm { <polyline class="arm" points={geometry.polyline(@arm)}/> }
      <ChainDrawing
        chain={chain}
        points={@points}
        contacts={if @motion.has_arrived { bench.contacts } else { [] }}
      />
      for bead, point in @points key bead {
        <BeadTarget chain={chain} bench={bench} drag={@drag} bead={bead} at={point}/>
      }
    </g>
    if @preview is some(next) {
      <PullPreview chain={chain} next={next} before={@points}/>
    }
    if @drag.at is some(at) {
      <g class="carried">
        <line x1={@held.x} y1={@held.y} x2={at.x} y2={at.y}/>
        <circle class="bead {pictures.kind_of(chain, bench.bead)}" cx={at.x} cy={at.y} r="0.31"/>
      </g>
    }
    for way in Diagonal.all {
      if @motion.has_arrived and pulls.pull(bench.fold, bench.bead, way) is :moved(next) {
        <PullMark bench={bench} way={way} next={next.fold} from={@held}/>
      }
    }
    for move in [Pivot.counterclockwise, Pivot.clockwise] {
      if @motion.has_arrived
          and bench.has_arm
          and pivots.pivot(bench.fold, bench.bead, move) is :moved(next) {
        <SwingHandle bench={bench} next={next} taken={@points} on.pick={bench.pivot(move)}/>
      }
    }
  </svg>
}

// The beads that a pivot would move, starting with the one that's held.
fn arm_of(fold: Fold, points: [Point], bead: Size) -> List<Point> {
  if pivots.moves_tail(fold, bead) { points[bead..] } else { points[..bead + 1].reversed() }
}

// A button on the side that the arm can swing to. Under the pointer, it shows where the arm would
// go.
view SwingHandle(bench: bench, next: Fold, taken: [Point], on.pick) {
  live arm = arm_of(next, geometry.points_of(geometry.angles_of(next.steps)), bench.bead)
  live gain = bench.gain_of(next)

  // If a bead is in that cell now, the button goes in the gap before it.
  live at = if taken.has(@arm[1]) { @arm[0].halfway_to(@arm[1]) } else { @arm[1] }

  <g class="swing">
    <g class="ghost-arm">
      <polyline points={geometry.polyline(@arm[1..])}/>
      for i, point in @arm[1..] key i { <circle cx={point.x} cy={point.y} r="0.2"/> }
    </g>
    <g
      class="handle"
      role="presentation"
      class.gains={@gain > 0}
      transform="translate({@at.x} {@at.y})"
      on.click={on.pick()}
    >
      <rect x="-0.27" y="-0.22" width="0.54" height="0.44" rx="0.16"/>
      <text y="0.09">{gain_text(@gain)}</text>
    </g>
  </g>
}

// A diamond in the cell that the bead can be pulled to. That's diagonal to the bead, and a swing's
// button is in line with it, so they never meet.
view PullMark(bench: bench, way: Diagonal, next: Fold, from: Point) {
  live gain = bench.gain_of(next)

  <g
    class="mark {way.name}"
    role="presentation"
    class.gains={@gain > 0}
    transform="translate({from.x + F64(way.dx)} {from.y + F64(way.dy)})"
    on.click={bench.pull(way)}
    on.pointermove={bench.preview(way)}
    on.pointerleave={bench.preview(none)}
  >
    <circle r="0.46"/>
    <polygon points="0,-0.36 0.36,0 0,0.36 -0.36,0"/>
    <text y="0.09">{gain_text(@gain)}</text>
  </g>
}

// The chain as a pull would leave it. Most beads that follow take another's cell, so it's drawn
// whole.
view PullPreview(chain: Str, next: Pulled, before: [Point]) {
  live drawn = geometry.points_of(geometry.angles_of(next.fold.steps))
  live points = geometry.pinned(@drawn, next.anchor, before[next.anchor])

  <g class="preview">
    <ChainDrawing chain={chain} points={@points} contacts={next.fold.contacts(chain)}/>
    for bead, point in @points key bead {
      <text x={point.x} y={point.y + 0.1} class={pictures.kind_of(chain, bead)}>"{bead + 1}"</text>
    }
  </g>
}

// The rectangle is large enough to fill any window.
view GridDots() {
  <defs>
    <pattern id="dots" x="-0.5" y="-0.5" width="1" height="1" patternUnits="userSpaceOnUse">
      <circle class="dot" cx="0.5" cy="0.5" r="0.04"/>
    </pattern>
  </defs>
  <rect x="-200" y="-200" width="400" height="400" fill="url(#dots)"/>
}

// A bead's number, and its whole cell as a place to press. A finger that starts there drags the
// bead, and anywhere else it scrolls the page. `touch-action` does nothing on a part of an <svg>.
view BeadTarget(chain: Str, bench: bench, drag: dragging, bead: Size, at: Point) {
  <g
    class="target"
    role="presentation"
    class.clashes={bench.is_in_the_way(bead)}
    transform="translate({at.x} {at.y})"
    on.pointerdown={drag.press(bead, event)}
    on.pointermove={drag.move(event)}
    on.pointerup={drag.drop()}
    on.pointercancel={drag.cancel()}
    on.touchstart.prevent={}
  >
    <circle r="0.46"/>
    <text y="0.1" class={pictures.kind_of(chain, bead)}>"{bead + 1}"</text>
  </g>
}

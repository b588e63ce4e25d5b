// The grid on which a chain is folded.
import ../../share/pivots
import ./bench { bench }
import ./geometry
import ./geometry { Point }
import ./pictures
import ./pictures { ChainDrawing }

pub view Board(chain: Str, bench: bench) {
  live points = geometry.points_of(geometry.angles_of(bench.fold.steps))
  live held = @points[bench.bead]

  <svg
    class="board"
    viewBox={geometry.view_box(@points, 1.5, 8.0)}
    role="img"
    aria-label="The folded chain, with {pictures.contacts_text(bench.contacts.size)}"
  >
    <GridDots/>
    <circle class="held" cx={@held.x} cy={@held.y} r="0.5"/>
    <ChainDrawing chain={chain} points={@points} contacts={bench.contacts}/>
    for bead, point in @points key bead {
      <BeadTarget chain={chain} bench={bench} bead={bead} at={point}/>
    }
  </svg>
}

// The rectangle is large enough to fill any window.
view GridDots() {
  <defs>
    <pattern id="dots" x="-0.5" y="-0.5" width="1" height="1" patternUnits="userSpaceOnUse">
      <circle class="dot" cx="0.5" cy="0.5" r="0.04"/>
    </pattern>
  </defs>
  <rect x="-200" y="-200" width="400" height="400" fill="url(#dots)"/>
}

// A bead's number, and its whole cell as a place to click.
view BeadTarget(chain: Str, bench: bench, bead: Size, at: Point) {
  <g
    class="target"
    class.can-pivot={pivots.can_pivot_at(bench.fold, bead)}
    class.clashes={bench.clash is some(pair) and (pair.earlier == bead or pair.later == bead)}
    transform="translate({at.x} {at.y})"
    on.click={bench.choose(bead)}
  >
    <circle r="0.46"/>
    <text class={pictures.kind_of(chain, bead)}>"{bead + 1}"</text>
  </g>
}

// Drawings of chains.
import ../../share/chains
import ../../share/family { published_fold }
import ../../share/folds { Pair }
import ./geometry
import ./geometry { Point }
import ./gliding { gliding }

pub fn kind_of(chain: Str, bead: Int) -> Literal {
  if chains.is_oily(chain, bead) { "oily" } else { "watery" }
}

// A still picture of a published shape.
pub view ShapePicture(chain: Str, path: Str, ...svg) {
  live fold = published_fold(chain, path)
  live points = geometry.points_of(geometry.angles_of(@fold.steps))

  <svg class="picture" viewBox={geometry.view_box(@points, 0.7, 4.0)} aria-hidden="true" ...>
    <ChainDrawing chain={chain} points={@points} contacts={@fold.contacts(chain)}/>
  </svg>
}

// A picture that glides from one shape to the next. The `marked` bead has a ring and its number.
pub view GlidingPicture(chain: Str, path: Str, anchor: Size? = none, marked: Size? = none) {
  live fold = published_fold(chain, path)
  live motion = gliding(@fold.steps, anchor)

  <svg class="picture" viewBox={geometry.view_box(@motion.points, 0.7, 5.0)} aria-hidden="true">
    <ChainDrawing
      chain={chain}
      points={@motion.points}
      contacts={if @motion.has_arrived { @fold.contacts(chain) } else { [] }}
    />
    if marked is some(bead) {
      at = @motion.points[bead]
      <g class="marked {kind_of(chain, bead)}" transform="translate({at.x} {at.y})">
        <circle r="0.5"/>
        <text y="0.11">"{bead + 1}"</text>
      </g>
    }
  </svg>
}

// The links, the contacts and the beads, to go inside an <svg>.
pub view ChainDrawing(chain: Str, points: [Point], contacts: [Pair]) {
  for pair in contacts key (pair.earlier, pair.later) {
    (from, to) = (points[pair.earlier], points[pair.later])
    <line class="contact" x1={from.x} y1={from.y} x2={to.x} y2={to.y}/>
  }
  <polyline class="links" points={geometry.polyline(points)}/>
  for bead, point in points key bead {
    <circle class="bead {kind_of(chain, bead)}" cx={point.x} cy={point.y} r="0.31"/>
  }
}

pub view Legend() {
  <p class="legend">
    <span><i class="swatch oily"></i>"Oily"</span>
    <span><i class="swatch watery"></i>"Watery"</span>
    <span><i class="swatch contact"></i>"Contact"</span>
  </p>
}

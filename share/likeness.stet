// What it means for two paths to be the same shape. This goes only by where the beads lie, and
// shares nothing with the signatures that are proved against it.
import ./chains
import ./folds { place }

// A way to look at a shape. The first three fields give the grid's four turns and their mirror
// images, and the last starts from the chain's other end.
pub data View { swaps_axes: Bool, flips_x: Bool, flips_y: Bool, is_backward: Bool }

// Where a place is seen to be.
pub spec fn View.of(self, east: Int, south: Int) -> (Int, Int) {
  (x, y) = if @swaps_axes { (south, east) } else { (east, south) }
  (if @flips_x { -x } else { x }, if @flips_y { -y } else { y })
}

// The other end only looks like the first if the chain reads the same from both.
pub spec fn View.suits(self, chain: Str) -> Bool { not @is_backward or chains.is_palindrome(chain) }

// Whether `one`, seen in this way, has every bead where `other` has it.
pub spec fn View.shows(self, one: Str, other: Str) -> Bool {
  one.size == other.size and every bead in 0..=one.size { place(other, bead) == @place(one, bead) }
}

pub spec fn View.place(self, path: Str, bead: Int) -> (Int, Int) {
  (first, seen) = if @is_backward { (path.size, path.size - bead) } else { (0, bead) }
  @of(place(path, seen).0 - place(path, first).0, place(path, seen).1 - place(path, first).1)
}

pub spec fn is_same_shape(chain: Str, one: Str, other: Str) -> Bool {
  any view: View { view.suits(chain) and view.shows(one, other) }
}

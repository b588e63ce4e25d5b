// What it means for two paths to be the same shape. This goes only by where the beads lie, and
// shares nothing with the signatures that are proved against it.
import ./chains
import ./folds { Fold, Pair, lies_along, place, spells }

// A way to look at a shape. The first three fields give the grid's four turns and their mirror
// images, and the last starts from the chain's other end.
pub data View { swaps_axes: Bool, flips_x: Bool, flips_y: Bool, is_backward: Bool }

// Where a place is seen to be.
pub spec fn View.of(self, east: Int, south: Int) -> (Int, Int) {
  (x, y) = if @swaps_axes { (south, east) } else { (east, south) }
  (if @flips_x { -x } else { x }, if @flips_y { -y } else { y })
}

// The other end only looks like the first if the chain reads the same from both.
pub spec fn View.suits(self, chain: Str) -> Bool { not @is_backward or chains.is_palindrome(chain) }

// Whether `one`, seen in this way, has every bead where `other` has it.
pub spec fn View.shows(self, one: Str, other: Str) -> Bool {
  one.size == other.size and every bead in 0..=one.size { place(other, bead) == @place(one, bead) }
}

pub spec fn View.place(self, path: Str, bead: Int) -> (Int, Int) {
  (first, seen) = if @is_backward { (path.size, path.size - bead) } else { (0, bead) }
  @of(place(path, seen).0 - place(path, first).0, place(path, seen).1 - place(path, first).1)
}

pub spec fn is_same_shape(chain: Str, one: Str, other: Str) -> Bool {
  any view: View { view.suits(chain) and view.shows(one, other) }
}

// ## Proofs

// So a fold that beats every known shape can't be a copy of one.
pub proof fn copies_have_as_many_contacts(
  chain: Str,
  one: Str,
  fold: Fold,
  other: Str,
  other_fold: Fold,
) {
  require folds.read(chain, one) == fold, folds.read(chain, other) == other_fold
  require is_same_shape(chain, one, other)
  claim other_fold.contacts(chain).size == fold.contacts(chain).size

  prove every view: View {
    if view.suits(chain) and view.shows(one, other) {
      other_fold.contacts(chain).size == fold.contacts(chain).size
    }
  } by {
    contacts_carry_over(chain, view, one, fold, other, other_fold)
    contacts_correspond(chain, view, fold, other_fold)

    // Neither has more than the other.
    contacts_correspond(chain, view, other_fold, fold)
  }
}

spec fn View.pair(self, size: Size, pair: Pair) -> Pair {
  if not @is_backward or pair.earlier >= size or pair.later >= size { return pair }
  Pair { earlier: size - 1 - pair.later, later: size - 1 - pair.earlier }
}

spec fn has_contacts_of(chain: Str, view: View, fold: Fold, other: Fold) -> Bool {
  every later in 0..chain.size {
    every earlier in 0..later {
      seen = view.pair(chain.size, Pair { earlier, later })
      fold.is_contact(chain, earlier, later) == other.is_contact(chain, seen.earlier, seen.later)
    }
  }
}

proof fn contacts_carry_over(
  chain: Str,
  view: View,
  one: Str,
  fold: Fold,
  other: Str,
  other_fold: Fold,
) {
  require fold.cells.size == chain.size,
    other_fold.cells.size == chain.size,
    one.size + 1 == chain.size
  require lies_along(one, fold.cells), lies_along(other, other_fold.cells)
  require view.suits(chain), view.shows(one, other)
  claim has_contacts_of(chain, view, fold, other_fold)
    and has_contacts_of(chain, view, other_fold, fold)
}

proof fn contacts_correspond(chain: Str, view: View, fold: Fold, other: Fold) {
  require has_contacts_of(chain, view, fold, other)
  claim fold.contacts(chain).size <= other.contacts(chain).size

  pigeonhole(fold.contacts(chain), pair => view.pair(chain.size, pair), other.contacts(chain))
}

// The straight chain isn't saved, so it's recognized without a signature.
pub proof fn only_straight_folds_copy_the_start(chain: Str, start: Str, path: Str, fold: Fold) {
  require start.size + 1 == chain.size, every letter in start.bytes { letter == 'E' }
  require folds.read(chain, path) == fold
  claim fold.is_straight() == is_same_shape(chain, start, path)

  if fold.is_straight() {
    step = fold.steps.first() else :east
    view = View {
      swaps_axes: step.dx == 0,
      flips_x: step.dx < 0,
      flips_y: step.dy < 0,
      is_backward: false,
    }

    prove view.suits(chain) and view.shows(start, path)
  }
}

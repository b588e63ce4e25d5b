// Proves that two folds have one signature just when they're the same shape.
part of signatures

// Each path comes with the steps that it spells.
pub proof fn copies_share_a_signature(
  chain: Str,
  one: Str,
  steps: [Direction],
  other: Str,
  other_steps: [Direction],
  view: View,
) {
  require chains.is_chain(chain), spells(one, steps), spells(other, other_steps)
  require view.suits(chain), view.shows(one, other)
  claim signature(chain, other_steps) == signature(chain, steps)

  places_give_steps(view, one, steps, other, other_steps)
  steps_give_bends(view, steps, other_steps)
  palindromes_are_found(chain)
  readings_share_their_first(
    bends(steps),
    bends(other_steps),
    is_mirror(view) != view.is_backward,
    view.is_backward,
    chains.is_palindrome(chain),
  )
}

// So a signature never takes a discovery from its finder.
pub proof fn only_copies_share_a_signature(
  chain: Str,
  one: Str,
  steps: [Direction],
  other: Str,
  other_steps: [Direction],
) {
  require chains.is_chain(chain), spells(one, steps), spells(other, other_steps)
  require steps.size + 1 == chain.size, other_steps.size == steps.size
  require signature(chain, other_steps) == signature(chain, steps)
  claim is_same_shape(chain, one, other)

  palindromes_are_found(chain)
  is_palindrome = chains.is_palindrome(chain)
  signatures_are_readings(chain, steps)
  signatures_are_readings(chain, other_steps)
  (mirrors_one, reverses_one) = reading_of(bends(steps), is_palindrome)
  (mirrors_other, reverses_other) = reading_of(bends(other_steps), is_palindrome)
  readings_combine(
    bends(steps),
    bends(other_steps),
    first_reading(bends(steps), is_palindrome),
    mirrors_one,
    reverses_one,
    mirrors_other,
    reverses_other,
  )
  is_backward = reverses_one != reverses_other
  view = view_between(
    steps[nth(steps.size, 0, is_backward)],
    other_steps[0],
    (mirrors_one != mirrors_other) != is_backward,
    is_backward,
  )
  bends_give_steps(view, steps, other_steps, steps.size)
  steps_give_places(view, one, steps, other, other_steps, steps.size)
  prove view.suits(chain) and view.shows(one, other)
}

proof fn palindromes_are_found(chain: Str) {
  require chains.is_chain(chain)
  claim (chains.reversed(chain) == chain) == chains.is_palindrome(chain)

  prove (chain.bytes.reversed() == chain.bytes) == chains.is_palindrome(chain)
}

// ## From places to steps

spec fn is_mirror(view: View) -> Bool { view.swaps_axes != (view.flips_x != view.flips_y) }

// Whether `step` is seen as `seen`. Going backward, each step is taken the opposite way.
spec fn is_seen_as(view: View, step: Direction, seen: Direction) -> Bool {
  (seen.dx, seen.dy)
    == if view.is_backward { view.of(-step.dx, -step.dy) } else { view.of(step.dx, step.dy) }
}

spec fn nth(size: Int, i: Int, is_backward: Bool) -> Int {
  if is_backward { size - 1 - i } else { i }
}

spec fn steps_match(view: View, steps: [Direction], seen: [Direction]) -> Bool {
  steps.size == seen.size and every i in 0..steps.size {
    is_seen_as(view, steps[nth(steps.size, i, view.is_backward)], seen[i])
  }
}

proof fn places_give_steps(
  view: View,
  one: Str,
  steps: [Direction],
  other: Str,
  other_steps: [Direction],
) {
  require spells(one, steps), spells(other, other_steps), view.shows(one, other)
  claim steps_match(view, steps, other_steps)

  prove every i in 0..steps.size {
    is_seen_as(view, steps[nth(steps.size, i, view.is_backward)], other_steps[i])
  } by {
    takes_a_step(one, steps, nth(steps.size, i, view.is_backward))
    takes_a_step(other, other_steps, i)
    prove place(other, i) == view.place(one, i)
    prove place(other, i + 1) == view.place(one, i + 1)
  }
}

proof fn steps_give_places(
  view: View,
  one: Str,
  steps: [Direction],
  other: Str,
  other_steps: [Direction],
  last: Int,
) {
  require spells(one, steps), spells(other, other_steps), steps_match(view, steps, other_steps)
  require 0 <= last <= steps.size
  claim every bead in 0..=last { place(other, bead) == view.place(one, bead) }

  if last > 0 {
    steps_give_places(view, one, steps, other, other_steps, last - 1)
    takes_a_step(one, steps, nth(steps.size, last - 1, view.is_backward))
    takes_a_step(other, other_steps, last - 1)
    prove place(other, last - 1) == view.place(one, last - 1)
    prove place(other, last) == view.place(one, last)
  }
}

proof fn takes_a_step(path: Str, steps: [Direction], i: Int) {
  require spells(path, steps), 0 <= i < steps.size
  claim place(path, i + 1) == (place(path, i).0 + steps[i].dx, place(path, i).1 + steps[i].dy)
}

// ## From steps to bends

// Whether `other` has the same bends as `one`, in a mirror or from the other end.
spec fn is_reading(one: [u8], other: [u8], is_mirrored: Bool, is_backward: Bool) -> Bool {
  one.size == other.size and every i in 0..one.size {
    other[i] == seen_bend(one[nth(one.size, i, is_backward)], is_mirrored)
  }
}

spec fn seen_bend(letter: u8, is_mirrored: Bool) -> u8 {
  if is_mirrored { other_way(letter) } else { letter }
}

proof fn steps_give_bends(view: View, steps: [Direction], seen: [Direction]) {
  require steps_match(view, steps, seen)
  claim is_reading(bends(steps), bends(seen), is_mirror(view) != view.is_backward, view.is_backward)

  prove every i in 0..steps.size - 1 {
    bends(seen)[i] == seen_bend(
      bends(steps)[nth(steps.size - 1, i, view.is_backward)],
      is_mirror(view) != view.is_backward,
    )
  } by {
    one_bend(
      view,
      steps[nth(steps.size, i, view.is_backward)],
      steps[nth(steps.size, i + 1, view.is_backward)],
      seen[i],
      seen[i + 1],
    )
  }
}

proof fn bends_give_steps(view: View, steps: [Direction], seen: [Direction], count: Int) {
  require 1 <= count <= steps.size, seen.size == steps.size
  require is_seen_as(view, steps[nth(steps.size, 0, view.is_backward)], seen[0])
  require is_reading(
    bends(steps),
    bends(seen),
    is_mirror(view) != view.is_backward,
    view.is_backward,
  )
  claim every i in 0..count {
    is_seen_as(view, steps[nth(steps.size, i, view.is_backward)], seen[i])
  }

  if count > 1 {
    i = count - 2
    bends_give_steps(view, steps, seen, count - 1)
    prove bends(seen)[i] == seen_bend(
      bends(steps)[nth(steps.size - 1, i, view.is_backward)],
      is_mirror(view) != view.is_backward,
    )
    one_bend(
      view,
      steps[nth(steps.size, i, view.is_backward)],
      steps[nth(steps.size, i + 1, view.is_backward)],
      seen[i],
      seen[i + 1],
    )
  }
}

// Any step can be turned to match any other, with or without a mirror.
spec fn view_between(step: Direction, seen: Direction, in_mirror: Bool, is_backward: Bool) -> View {
  claim is_seen_as(result, step, seen)
    and is_mirror(result) == in_mirror
    and result.is_backward == is_backward

  swaps_axes = (step.dx == 0) != (seen.dx == 0)
  is_flipped = (step.dx + step.dy != seen.dx + seen.dy) != is_backward
  is_other_flipped = (in_mirror != swaps_axes) != is_flipped
  (flips_x, flips_y) = if seen.dy == 0 {
    (is_flipped, is_other_flipped)
  } else {
    (is_other_flipped, is_flipped)
  }

  View { swaps_axes, flips_x, flips_y, is_backward }
}

// Once a step has been matched, the next one matches just when the bend between them does.
proof fn one_bend(
  view: View,
  step: Direction,
  next: Direction,
  seen: Direction,
  next_seen: Direction,
) {
  require is_seen_as(view, step, seen)
  claim is_seen_as(view, next, next_seen)
    == (bend(seen, next_seen) == seen_bend(
      if view.is_backward { bend(next, step) } else { bend(step, next) },
      is_mirror(view) != view.is_backward,
    ))
}

// ## From bends to the signature

// Says whether the first reading is in a mirror, and whether it's backward.
spec fn reading_of(forward: List<u8>, is_palindrome: Bool) -> (Bool, Bool) {
  first = first_reading(forward, is_palindrome)
  if first == forward { return (false, false) }
  if first == in_a_mirror(forward) { return (true, false) }
  (first != forward.reversed(), true)
}

proof fn signatures_are_readings(chain: Str, steps: [Direction]) {
  require chains.is_chain(chain)

  spec is_palindrome = chains.is_palindrome(chain)
  spec first = first_reading(bends(steps), is_palindrome)
  spec how = reading_of(bends(steps), is_palindrome)
  claim signature(chain, steps).bytes == first
  claim is_reading(bends(steps), first, how.0, how.1) and (is_palindrome or not how.1)

  palindromes_are_found(chain)
  prove is_reading(bends(steps), first, how.0, how.1)
  prove every letter in first { letter < 128 }
  utf8_ascii(first)
}

proof fn readings_combine(
  one: [u8],
  other: [u8],
  both: [u8],
  mirrors_one: Bool,
  reverses_one: Bool,
  mirrors_other: Bool,
  reverses_other: Bool,
) {
  require is_reading(one, both, mirrors_one, reverses_one),
    is_reading(other, both, mirrors_other, reverses_other)
  claim is_reading(one, other, mirrors_one != mirrors_other, reverses_one != reverses_other)

  prove every i in 0..one.size {
    other[i] == seen_bend(both[nth(one.size, i, reverses_other)], mirrors_other)
  }
}

proof fn readings_share_their_first(
  one: List<u8>,
  other: List<u8>,
  is_mirrored: Bool,
  is_backward: Bool,
  is_palindrome: Bool,
) {
  require is_reading(one, other, is_mirrored, is_backward), is_palindrome or not is_backward
  claim first_reading(other, is_palindrome) == first_reading(one, is_palindrome)

  if is_backward {
    prove other.reversed() == if is_mirrored { in_a_mirror(one) } else { one }
    if is_mirrored { mirror_images_read_alike(one, in_a_mirror(one), true) }
    prove other.reversed().reversed() == other
    prove first_reading(other, true)
      == first_reading(if is_mirrored { in_a_mirror(one) } else { one }, true)
  } else if is_mirrored {
    prove other == in_a_mirror(one)
    mirror_images_read_alike(one, other, is_palindrome)
  } else {
    prove other == one
  }
}

// ## The moves that make a copy
// Every copy of a fold is made by repeating these.

pub proof fn folding_from_the_other_end_keeps_the_signature(
  chain: Str,
  steps: [Direction],
  backward: [Direction],
) {
  require chains.is_chain(chain), chains.is_palindrome(chain)
  require backward == steps.reversed().map(step => step.opposite())
  claim signature(chain, backward) == signature(chain, steps)

  view = View { swaps_axes: false, flips_x: false, flips_y: false, is_backward: true }
  steps_give_bends(view, steps, backward)
  palindromes_are_found(chain)
  readings_share_their_first(bends(steps), bends(backward), true, true, true)
}

pub proof fn turning_keeps_the_signature(chain: Str, steps: [Direction], turned: [Direction]) {
  require turned == steps.map(step => step.clockwise())
  claim signature(chain, turned) == signature(chain, steps)

  prove bends(turned) == bends(steps)
}

pub proof fn mirroring_keeps_the_signature(chain: Str, steps: [Direction], mirrored: [Direction]) {
  require mirrored == steps.map(step => step.mirrored(:east))
  claim signature(chain, mirrored) == signature(chain, steps)

  prove bends(mirrored) == in_a_mirror(bends(steps))

  mirror_images_read_alike(bends(steps), bends(mirrored), chains.reversed(chain) == chain)
}

proof fn mirror_images_read_alike(one: List<u8>, other: List<u8>, is_palindrome: Bool) {
  require other == in_a_mirror(one)
  claim first_reading(other, is_palindrome) == first_reading(one, is_palindrome)

  prove in_a_mirror(other) == one
  prove in_a_mirror(one.reversed()) == other.reversed()
  prove in_a_mirror(other.reversed()) == one.reversed()
}

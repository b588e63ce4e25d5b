// Proves that two folds have one signature just when they're the same shape.
part of signatures

// So no copy gets through, and no discovery is taken from its finder.
pub proof fn signatures_tell_shapes_apart(chain: Str, one: Str, other: Str) {
  require chains.is_chain(chain), is_sound(chain, one), is_sound(chain, other)
  claim (signature_of(chain, one) == signature_of(chain, other)) == is_same_shape(chain, one, other)

  if signature_of(chain, one) == signature_of(chain, other) {
    only_copies_share_a_signature(chain, one, other)
  }

  prove every view: View {
    if view.suits(chain) and view.shows(one, other) {
      signature_of(chain, one) == signature_of(chain, other)
    }
  } by {
    places_give_steps(view, one, steps_of(one), other, steps_of(other))
    matching_steps_read_alike(chain, view, steps_of(one), steps_of(other))
  }
}

// The code works out the signature that the claims are about.
pub proof fn signatures_follow_paths(chain: Str, path: Str, steps: [Direction]) {
  require chains.is_chain(chain), spells(path, steps)
  claim signature(chain, steps).bytes == signature_of(chain, path)

  prove steps_of(path) == steps

  signatures_are_least_readings(chain, steps)
}

proof fn signatures_are_least_readings(chain: Str, steps: [Direction]) {
  require chains.is_chain(chain)
  claim signature(chain, steps).bytes == least_reading(bends_of(steps), chains.is_palindrome(chain))

  prove (chain.bytes.reversed() == chain.bytes) == chains.is_palindrome(chain)
  prove bends(steps) == bends_of(steps)

  least = least_reading(bends_of(steps), chains.is_palindrome(chain))
  prove first_reading(bends(steps), chains.is_palindrome(chain)) == least
  prove every letter in least { letter < 128 }
  utf8_ascii(least)
}

proof fn matching_steps_read_alike(chain: Str, view: View, steps: [Direction], seen: [Direction]) {
  require view.suits(chain), steps_match(view, steps, seen)

  spec is_palindrome = chains.is_palindrome(chain)
  claim least_reading(bends_of(seen), is_palindrome)
    == least_reading(bends_of(steps), is_palindrome)

  steps_give_bends(view, steps, seen)
  readings_share_their_least(bends_of(steps), bends_of(seen), reading_from(view), is_palindrome)
}

proof fn only_copies_share_a_signature(chain: Str, one: Str, other: Str) {
  require spells(one, steps_of(one)),
    spells(other, steps_of(other)),
    one.size == other.size,
    one.size > 0
  require signature_of(chain, one) == signature_of(chain, other)
  claim is_same_shape(chain, one, other)

  (steps, seen) = (steps_of(one), steps_of(other))
  how = reading_between(bends_of(steps), bends_of(seen), chains.is_palindrome(chain))
  view = view_between(steps[nth(steps.size, 0, how.is_backward)], seen[0], how)
  bends_give_steps(view, steps, seen, steps.size)
  steps_give_places(view, one, steps, other, seen, steps.size)
}

// ## From places to steps

// Whether `step` is seen as `seen`. Going backward, each step is taken the opposite way.
spec fn is_seen_as(view: View, step: Direction, seen: Direction) -> Bool {
  (seen.dx, seen.dy)
    == if view.is_backward { view.of(-step.dx, -step.dy) } else { view.of(step.dx, step.dy) }
}

spec fn nth(size: Int, i: Int, is_backward: Bool) -> Int {
  if is_backward { size - 1 - i } else { i }
}

spec fn step_matches(view: View, steps: [Direction], seen: [Direction], i: Int) -> Bool {
  require 0 <= i < steps.size, seen.size == steps.size

  is_seen_as(view, steps[nth(steps.size, i, view.is_backward)], seen[i])
}

spec fn steps_match(view: View, steps: [Direction], seen: [Direction]) -> Bool {
  steps.size == seen.size and every i in 0..steps.size { step_matches(view, steps, seen, i) }
}

proof fn places_give_steps(
  view: View,
  one: Str,
  steps: [Direction],
  other: Str,
  seen: [Direction],
) {
  require spells(one, steps), spells(other, seen), view.shows(one, other)
  claim steps_match(view, steps, seen)

  prove every i in 0..steps.size { step_matches(view, steps, seen, i) } by {
    takes_a_step(other, seen, i)
  }
}

proof fn steps_give_places(
  view: View,
  one: Str,
  steps: [Direction],
  other: Str,
  seen: [Direction],
  last: Int,
) {
  require spells(one, steps), spells(other, seen), steps_match(view, steps, seen)
  require 0 <= last <= steps.size
  claim every bead in 0..=last { place(other, bead) == view.place(one, bead) }

  if last > 0 {
    steps_give_places(view, one, steps, other, seen, last - 1)
    takes_a_step(one, steps, nth(steps.size, last - 1, view.is_backward))
  }
}

proof fn takes_a_step(path: Str, steps: [Direction], i: Int) {
  require spells(path, steps), 0 <= i < steps.size
  claim place(path, i + 1) == (place(path, i).0 + steps[i].dx, place(path, i).1 + steps[i].dy)
}

// ## From steps to bends

// A way to read a list of bends.
data Reading { swaps_sides: Bool, is_backward: Bool }

// A mirror swaps left and right, and so does going backward.
spec fn reading_from(view: View) -> Reading {
  is_mirror = view.swaps_axes != (view.flips_x != view.flips_y)
  Reading { swaps_sides: is_mirror != view.is_backward, is_backward: view.is_backward }
}

spec fn Reading.of(self, letter: u8) -> u8 {
  if @swaps_sides { other_way(letter) } else { letter }
}

spec fn Reading.at(self, letters: [u8], i: Int) -> u8 {
  require 0 <= i < letters.size

  @of(letters[nth(letters.size, i, @is_backward)])
}

spec fn Reading.gives(self, one: [u8], other: [u8]) -> Bool {
  one.size == other.size and every i in 0..one.size { other[i] == @at(one, i) }
}

proof fn steps_give_bends(view: View, steps: [Direction], seen: [Direction]) {
  require steps_match(view, steps, seen)
  claim reading_from(view).gives(bends_of(steps), bends_of(seen))

  prove every i in 0..steps.size - 1 {
    bends_of(seen)[i] == reading_from(view).at(bends_of(steps), i)
  } by {
    one_bend(view, steps, seen, i)
  }
}

proof fn bends_give_steps(view: View, steps: [Direction], seen: [Direction], count: Int) {
  require 1 <= count <= steps.size, seen.size == steps.size, step_matches(view, steps, seen, 0)
  require reading_from(view).gives(bends_of(steps), bends_of(seen))
  claim every i in 0..count { step_matches(view, steps, seen, i) }

  if count > 1 {
    bends_give_steps(view, steps, seen, count - 1)
    one_bend(view, steps, seen, count - 2)
  }
}

// Once a step has been matched, the next one matches just when the bend between them does.
proof fn one_bend(view: View, steps: [Direction], seen: [Direction], i: Int) {
  require 0 <= i < steps.size - 1, seen.size == steps.size, step_matches(view, steps, seen, i)
  claim step_matches(view, steps, seen, i + 1)
    == (bends_of(seen)[i] == reading_from(view).at(bends_of(steps), i))
}

// Any step can be turned to match any other, with or without a mirror.
spec fn view_between(step: Direction, seen: Direction, how: Reading) -> View {
  claim is_seen_as(result, step, seen) and reading_from(result) == how

  swaps_axes = (step.dx == 0) != (seen.dx == 0)
  along = (step.dx + step.dy != seen.dx + seen.dy) != how.is_backward
  across = (how.swaps_sides != how.is_backward) != (swaps_axes != along)
  (flips_x, flips_y) = if seen.dy == 0 { (along, across) } else { (across, along) }
  View { swaps_axes, flips_x, flips_y, is_backward: how.is_backward }
}

// ## From bends to the signature

proof fn readings_share_their_least(one: [u8], other: [u8], how: Reading, is_palindrome: Bool) {
  require how.gives(one, other), is_palindrome or not how.is_backward
  claim least_reading(other, is_palindrome) == least_reading(one, is_palindrome)

  forward = if how.swaps_sides { one.map(other_way) } else { one }
  prove other == if how.is_backward { forward.reversed() } else { forward }
  prove forward.reversed().reversed() == forward
  prove one.map(other_way).map(other_way) == one
  prove one.map(other_way).reversed() == one.reversed().map(other_way)
  prove one.reversed().map(other_way).map(other_way) == one.reversed()
}

spec fn way_to_least(forward: [u8], is_palindrome: Bool) -> Reading {
  claim result.gives(forward, least_reading(forward, is_palindrome))
  claim is_palindrome or not result.is_backward

  least = least_reading(forward, is_palindrome)
  is_backward = least != forward and least != forward.map(other_way)
  Reading {
    swaps_sides: least != if is_backward { forward.reversed() } else { forward },
    is_backward,
  }
}

// Goes from one list to the least reading that they share, and back from there to the other.
spec fn reading_between(one: [u8], other: [u8], is_palindrome: Bool) -> Reading {
  require least_reading(one, is_palindrome) == least_reading(other, is_palindrome)
  claim result.gives(one, other) and (is_palindrome or not result.is_backward)

  (there, back) = (way_to_least(one, is_palindrome), way_to_least(other, is_palindrome))
  prove every i in 0..other.size { other[i] == back.at(least_reading(other, is_palindrome), i) }
  Reading {
    swaps_sides: there.swaps_sides != back.swaps_sides,
    is_backward: there.is_backward != back.is_backward,
  }
}

// ## The moves that make a copy
// Every copy of a fold is made by repeating these.

pub proof fn folding_from_the_other_end_keeps_the_signature(
  chain: Str,
  steps: [Direction],
  backward: [Direction],
) {
  require chains.is_chain(chain), chains.is_palindrome(chain)
  require backward == steps.reversed().map(step => step.opposite())
  claim signature(chain, backward) == signature(chain, steps)

  view = View { swaps_axes: false, flips_x: false, flips_y: false, is_backward: true }
  matching_steps_read_alike(chain, view, steps, backward)

  // That was about the least readings, and each is what the code works out.
  signatures_are_least_readings(chain, steps)
  signatures_are_least_readings(chain, backward)
}

pub proof fn turning_keeps_the_signature(chain: Str, steps: [Direction], turned: [Direction]) {
  require turned == steps.map(step => step.clockwise())
  claim signature(chain, turned) == signature(chain, steps)

  prove bends(turned) == bends(steps)
}

pub proof fn mirroring_keeps_the_signature(chain: Str, steps: [Direction], mirrored: [Direction]) {
  require mirrored == steps.map(step => step.mirrored(:east))
  claim signature(chain, mirrored) == signature(chain, steps)

  mirror_images_read_alike(bends(steps), bends(mirrored), chains.reversed(chain) == chain)
}

proof fn mirror_images_read_alike(one: List<u8>, other: List<u8>, is_palindrome: Bool) {
  require other == in_a_mirror(one)
  claim first_reading(other, is_palindrome) == first_reading(one, is_palindrome)

  prove in_a_mirror(other) == one
  prove in_a_mirror(one.reversed()) == other.reversed()
  prove in_a_mirror(other.reversed()) == one.reversed()
}

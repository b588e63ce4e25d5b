// Tells shapes apart. Two folds are the same shape if one is a turned or mirrored copy of the
// other, and that's just when they have the same signature.
part signature_proofs

import ./chains
import ./folds { is_sound, place, spells, steps_of }
import ./likeness { View, is_same_shape }
import ./grid { Direction }

// A signature says which way the chain bends at each bead, which turning it doesn't change. Each
// way of looking at the shape gives such a list, and the signature is the one that sorts first.
pub type Signature = Text

pub fn signature(chain: Str, steps: [Direction]) -> Signature {
  first_reading(bends(steps), is_palindrome: chains.reversed(chain) == chain).utf8_lossy()
}

// A chain that reads the same from both ends has no first end, so its shape can be read backward
// too.
fn first_reading(forward: List<u8>, is_palindrome: Bool) -> List<u8> {
  as_written = min(forward, in_a_mirror(forward))
  if not is_palindrome { return as_written }
  backward = forward.reversed()
  min(as_written, min(backward, in_a_mirror(backward)))
}

fn bends(steps: [Direction]) -> List<u8> {
  List.filled_by(max(steps.size - 1, 0), i => bend(steps[i], steps[i + 1]))
}

// The letters stand for ahead, right, left and back.
fn bend(from: Direction, to: Direction) -> u8 {
  if to == from { return 'A' }
  if to == from.clockwise() { return 'R' }
  if to == from.counterclockwise() { 'L' } else { 'B' }
}

fn in_a_mirror(letters: [u8]) -> List<u8> { letters.map(other_way) }

table other_way(letter: u8) -> u8 {
  'L'  => 'R'
  'R'  => 'L'
  else => letter
}

// ## For claims
// A claim about every saved row can't call code that builds a list, so it uses these.

pub spec fn signature_of(chain: Str, path: Str) -> [u8] {
  opaque

  least_reading(bends_of(steps_of(path)), chains.is_palindrome(chain))
}

spec fn bends_of(steps: [Direction]) -> [u8] {
  range_list(0, steps.size - 1).map(i => bend(steps[i], steps[i + 1]))
}

spec fn least_reading(forward: [u8], is_palindrome: Bool) -> [u8] {
  backward = if is_palindrome { forward.reversed() } else { forward }
  min(min(forward, forward.map(other_way)), min(backward, backward.map(other_way)))
}

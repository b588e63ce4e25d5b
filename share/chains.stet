// A chain is a toy protein. It's written with a letter for each bead: O if that's oily, and W if
// it's watery. The code counts beads from 0, and the page shows them from 1.

pub const fewest_beads = 4
pub const most_beads = 48

pub type Chain = Text
  where is_chain(it), "Enter 4 to 48 beads, with O for an oily one and W for a watery one."

pub fn is_chain(letters: Str) -> Bool {
  fewest_beads <= letters.size <= most_beads and letters.bytes.all(letter => letter is 'O' | 'W')
}

pub fn is_oily(chain: Str, bead: Int) -> Bool { chain.bytes.get(bead) == some('O') }

// The grid is like a chessboard, and each step changes color. So two beads can only touch if one is
// at an even position and the other is at an odd one.
pub fn can_make_contact(chain: Str) -> Bool {
  claim result == any first in 0..chain.size {
    any second in first + 3..chain.size {
      (second - first) % 2 == 1 and chain[first] == 'O' and chain[second] == 'O'
    }
  }

  for first in 0..chain.size {
    for second in first + 3..chain.size by 2 {
      if is_oily(chain, first) and is_oily(chain, second) { return true }
    }
  }

  false
}

// Reads the chain from its other end.
pub fn reversed(chain: Str) -> Text {
  claim if is_chain(chain) { result.bytes == chain.bytes.reversed() }

  chain.bytes.reversed().utf8_lossy()
}

pub spec fn is_palindrome(chain: Str) -> Bool {
  every bead in 0..chain.size { chain[bead] == chain[chain.size - 1 - bead] }
}

// Spells what a host typed as a chain, without its spacing. Biologists write H for oily and P for
// watery. Anything else stays, so that it's refused, since it may have stood for beads.
pub fn tidied(typed: Str) -> Text {
  var letters = ""
  for letter in typed.upper_ascii().replace("H", "O").replace("P", "W").chars {
    if not letter.is_space() and letter is not '-' | ',' { letters.push_char(letter) }
  }

  letters
}

pub fn are_beads(letters: Str) -> Bool { letters.bytes.all(letter => letter is 'O' | 'W') }

// Makes an oily bead watery, or a watery one oily.
pub fn switched(chain: Str, bead: Size) -> Text {
  "{chain[..bead]}{if is_oily(chain, bead) { "W" } else { "O" }}{chain[bead + 1..]}"
}

test "a chain is 4 to 48 of the letters O and W" {
  expect is_chain(each("OWWO", "WWWW", "O".repeat(48)))
  expect not is_chain(each("", "OWO", "OWXO", "owwo", "OW WO", "ÖÖÖÖ", "O".repeat(49)))
}

test "a contact needs two oily beads that are an odd number of steps apart, and at least three" {
  expect can_make_contact(each("OWWO", "OWWWWO", "WOWWOW"))
  expect not can_make_contact(each("WWWW", "OOWW", "OOOW", "OWOWOWO"))
}

expect reversed("OOWOW") == "WOWOO"
expect tidied(" hp-PH, ow é") == "OWWOOWé"
expect switched("OWWO", 0) == "WWWO" and switched("OWWO", 2) == "OWOO"

// What a host might paste. Each piece stands for one bead, or is only spacing.
table Piece   | text: Str | bead: Str {
  space       | " "       | ""
  hyphen      | "-"       | ""
  oily        | "O"       | "O"
  watery      | "w"       | "W"
  hydrophobic | "h"       | "O"
  polar       | "P"       | "W"
}

test "typing is read as a chain just when all of it is beads and spacing" (
  before: List<Piece>,
  other: Char?,
  after: List<Piece>,
) {
  pieces = [Piece.oily, :watery, :polar, :hydrophobic] + before[..min(before.size, 20)]
  ending = after[..min(after.size, 20)]
  stray = if other is some(it) and not it.is_space() and not "OWHPowhp-,".contains("{it}") {
    "{it}"
  } else {
    ""
  }

  typed = pieces.map(it => it.text).join("") + stray + ending.map(it => it.text).join("")
  beads = (pieces + ending).map(it => it.bead).join("")
  expect Chain.of(tidied(typed)) == if stray.is_empty() { Chain.of(beads) } else { none }
}

// Takes out each stretch that Unicode's isolating marks set apart, and gives those and the rest.
// The end of a paragraph ends them all.
pub fn split_at_isolates(text: Str) -> (List<Text>, Text) {
  var isolates = List<Text>(), rest = "", depth = 0
  for character in text.chars {
    if character is '\n' | '\r' | '\u{1c}'..='\u{1e}' | '\u{85}' | '\u{2029}' { depth = 0 }
    if character is '\u{2066}'..='\u{2068}' {
      if depth == 0 { isolates.push("") }
      depth += 1
    } else if character == '\u{2069}' and depth > 0 {
      depth -= 1
    } else if depth > 0 {
      isolates[isolates.size - 1].push_char(character)
    } else {
      rest.push_char(character)
    }
  }

  (isolates, rest)
}

expect isolated("José, Аня") == "José, Аня"
expect isolated("דנה!") == "\u{2068}דנה!\u{2069}"
expect isolated("Ann\nLee") == "Ann Lee"

// An older name can be any row of these.
const pieces = [
  "a", "7", " ", "\u{200f}", "\u{202b}", "\u{202c}", "\u{202e}", "\u{2066}", "\u{2067}", "\u{2068}",
  "\u{2069}", "\n", "\r", "\u{1c}", "\u{85}", "\u{2029}",
]

test "whatever a saved name holds, all of it is set apart, and nothing after it" (
  before: List<u8>,
  after: List<u8>,
) {
  sides =
    [before, after].map(draws => draws.map(it => Text(pieces[Int(it) % pieces.size])).join(""))
  name = sides.join("ד")
  (isolates, rest) = split_at_isolates("Found by {isolated(name)} 2 minutes ago")
  expect rest == "Found by  2 minutes ago" and isolates.size == 1
  for shown in ["a", "7", "ד"] {
    expect isolates[0].split_text(shown).count(_ => true) == name.split_text(shown).count(_ => true)
  }
}

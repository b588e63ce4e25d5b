// A name or a title may be written from right to left. Unless it's set apart, it draws the numbers
// and stops beside it into its own order. In markup, the page's `Words` does that.

// Sets it apart in a sentence that's plain text, such as a notice or a window's title.
pub fn isolated(words: Str) -> Text {
  line = contained(words)

  // No character before the Hebrew ones can turn a line, so most names need no marks.
  for character in line.chars {
    if character >= '\u{590}' { return "\u{2068}{line}\u{2069}" }
  }

  line
}

// Older names and titles can hold any character, so this takes out the ones that would break out of
// being set apart. Other marks of direction stay, since their effect ends with the words.
pub fn contained(words: Str) -> Text {
  var kept = ""
  for character in words.chars {
    if is_isolating_mark(character) { continue }
    kept.push_char(if is_break_or_control(character) { ' ' } else { character })
  }

  kept
}

pub fn is_isolating_mark(character: Char) -> Bool { character is '\u{2066}'..='\u{2069}' }

pub fn is_break_or_control(character: Char) -> Bool {
  character is '\u{0}'..='\u{1f}' | '\u{7f}'..='\u{9f}' | '\u{2028}' | '\u{2029}'
}

// Names and titles are shown to other people, in the middle of sentences. The saved types don't ask
// for this, so that rows which were saved without it still load.
import calls
import unicode

// `what` is "name" or "title".
pub fn check_legible(text: Str, what: Str) {
  claim succeeds == is_legible(text)

  if not is_legible(text) {
    fail calls.invalid("Enter a {what} that can be seen, with no control characters.")
  }
}

// Whether the text shows as something, and leaves the words around it alone.
pub fn is_legible(text: Str) -> Bool {
  var shows = false
  for character in text.chars {
    if disturbs_its_line(character) { return false }
    if leaves_a_mark(character) { shows = true }
  }

  shows
}

// These break a line, or set the direction of all that follows them.
fn disturbs_its_line(character: Char) -> Bool {
  unicode.category(character) is :control | :line_separator | :paragraph_separator
    or character is '\u{202a}'..='\u{202e}' | '\u{2066}'..='\u{2069}'
}

pub fn leaves_a_mark(character: Char) -> Bool {
  // Unicode calls these symbols, but they're drawn blank: empty Braille, the placeholder for an
  // object, and the null notehead.
  is_blank_symbol = character is '\u{2800}' | '\u{fffc}' | '\u{1d159}'
  unicode.is_printable(character)
    and not unicode.is_default_ignorable(character)
    and character != ' '
    and not is_blank_symbol
}

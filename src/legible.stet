// Names and titles are shown to other people, in the middle of sentences. The saved types don't ask
// for this, so that rows which were saved without it still load.
import calls
import unicode
import ../share/direction { is_break_or_control, is_isolating_mark }

// `what` is "name" or "title".
pub fn check_legible(text: Str, what: Str) {
  claim succeeds == is_legible(text)

  if not is_legible(text) {
    fail calls.invalid("Enter a {what} that can be seen, with no control characters.")
  }
}

// Whether the text shows as something, and leaves the words around it alone.
pub fn is_legible(text: Str) -> Bool {
  var shows = false
  for character in text.chars {
    if disturbs_its_line(character) { return false }
    if leaves_a_mark(character) { shows = true }
  }

  shows
}

// A new name can't have anything that `contained` would take out of an older one. Nor can it have
// the marks that embed or override a direction. Those can't reach past words that are set apart, so
// `contained` leaves them, but they'd still disturb the line anywhere else.
fn disturbs_its_line(character: Char) -> Bool {
  is_break_or_control(character)
    or is_isolating_mark(character)
    or character is '\u{202a}'..='\u{202e}'
}

pub fn leaves_a_mark(character: Char) -> Bool {
  // Unicode calls these symbols, but they're drawn blank: empty Braille, the placeholder for an
  // object, and the null notehead.
  is_blank_symbol = character is '\u{2800}' | '\u{fffc}' | '\u{1d159}'
  unicode.is_printable(character)
    and not unicode.is_default_ignorable(character)
    and character != ' '
    and not is_blank_symbol
}

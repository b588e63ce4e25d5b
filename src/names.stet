// Each account has a name of its own.
import unicode
import ./legible { leaves_a_mark }

// Two names have one key if they differ only in case, spaces or characters that don't show. Those
// go first, since one could stand between a letter and its accent.
pub fn key_of(name: Str) -> Text {
  var shown = ""
  for character in name.chars {
    if leaves_a_mark(character) { shown.push_char(character) }
  }

  unicode.name_key(shown)
}

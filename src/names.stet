// Each account has a name of its own.
import error
import unicode
import ./legible { leaves_a_mark }
import ./state { State, UserName }

// Every name is saved by this. It runs inside a change, so two who ask at once take turns.
pub fn give(edit db: State, id: Text, name: UserName) {
  spec was = old db.names
  spec is_their_own = was.row(id) is some(own) and key_of(own) == key_of(name)
  spec is_free = every other: Text {
    if was.row(other) is some(theirs) { key_of(theirs) != key_of(name) }
  }

  // A name is refused just when it's someone else's alone, and nobody else's name changes.
  claim succeeds == (is_their_own or is_free)
  claim if succeeds { db.names.row(id) == name } else { identical(db.names, was) }
  claim db.names.differs_only_at(was, id)

  is_respelling = db.names.get(id) is some(saved) and key_of(saved) == key_of(name)
  if not is_respelling and is_taken(db, name) {
    fail error.bad_request("That name is taken. Choose another.")
  }

  db.names.put(id, name)
}

// Gives the first of "Admin", "Admin 2" and so on that nobody has.
pub fn for_new_admin(db: State) -> UserName {
  var name: UserName = "Admin", number = 1
  while is_taken(db, name) {
    number += 1
    name = "Admin {number}"
  }

  name
}

fn is_taken(db: State, name: Str) -> Bool {
  claim result == any id: Text {
    db.names.row(id) is some(saved) and key_of(saved) == key_of(name)
  }

  spec holders = db.names.rows_with(it => it.name_key, key_of(name))
  prove if holders.size() > 0 { holders.has(holders.keys()[0]) }
  db.names.count_by(it => it.name_key, key_of(name)) > 0
}

// Two names have one key if they differ only in case, spaces or characters that don't show. Those
// go first, since one could stand between a letter and its accent.
pub fn key_of(name: Str) -> Text {
  var shown = ""
  for character in name.chars {
    if leaves_a_mark(character) { shown.push_char(character) }
  }

  unicode.name_key(shown)
}

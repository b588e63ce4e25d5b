// What a puzzle's host does once it's posted.
import calls { Edit, Seen }
import server/backend { Now, Tx, User }
import ../share/runs { Run }
import ./access
import ./legible { check_legible }
import ./puzzles
import ./puzzles { Details, Summary }
import ./state { Puzzle, State }

// What a host saw when they chose to change a puzzle's closing time. If someone else has changed it
// since, their choice is refused.
pub data Schedule { id: Text, closes_at: Moment? }

export query managed(user: User, db: State, now: Now, id: Text) -> Summary {
  puzzles.summarize(db, id, access.puzzle_to_manage(db, user, id), now)
}

export mutation update(user: User, edit db: State, id: Text, change: Edit<Details>) -> Details {
  saved = access.puzzle_to_manage(db, user, id)
  details = change.over(Details { title: saved.title, description: saved.description })
  check_legible(details.title, "title")
  db.puzzles.put(id, Puzzle { ..saved, title: details.title, description: details.description })
  details
}

// This also reopens a puzzle that has closed. The run starts now.
export mutation keep_open(user: User, edit db: State, edit tx: Tx, seen: Seen<Schedule>, run: Run) {
  saved = puzzle_as_seen(db, user, seen)
  db.puzzles.put(seen.value.id, Puzzle { ..saved, closes_at: run.end(tx.now) })
}

export mutation close(user: User, edit db: State, edit tx: Tx, seen: Seen<Schedule>) {
  saved = puzzle_as_seen(db, user, seen)
  if saved.is_open(tx.now) {
    db.puzzles.put(seen.value.id, Puzzle { ..saved, closes_at: tx.now })
  }
}

fn puzzle_as_seen(db: State, user: User, seen: Seen<Schedule>) -> Puzzle {
  id = seen.value.id
  saved = access.puzzle_to_manage(db, user, id)
  seen.check_unchanged(Schedule { id, closes_at: saved.closes_at })
  saved
}

// This is for a chain that was posted by mistake.
export mutation remove(user: User, edit db: State, id: Text) {
  _ = access.puzzle_to_manage(db, user, id)
  if db.shapes.count_under(id) > 0 {
    fail calls.invalid(
      "Someone has published a shape, so this puzzle stays. You can close it instead."
    )
  }

  db.puzzles.remove(id)
}

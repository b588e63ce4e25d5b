// What a puzzle's host does once it's posted.
import calls { Edit, Seen }
import server/backend { Now, Tx, User }
import ../share/direction { isolated }
import ../share/runs { Run }
import ./access
import ./account
import ./legible { check_legible }
import ./names
import ./puzzles
import ./puzzles { Details, Summary }
import ./state { database, Puzzle, State }

// What a host saw when they chose to change a puzzle's closing time. If someone else has changed it
// since, their choice is refused.
pub data Schedule { id: Text, closes_at: Moment? }

export query managed(user: User, db: State, now: Now, id: Text) -> Summary {
  puzzles.summarize(db, id, access.puzzle_to_manage(db, user, id), now)
}

export mutation update(user: User, edit db: State, id: Text, change: Edit<Details>) -> Details {
  saved = access.puzzle_to_manage(db, user, id)
  details = change.over(Details { title: saved.title, description: saved.description })
  check_legible(details.title, "title")
  db.puzzles.put(id, Puzzle { ..saved, title: details.title, description: details.description })
  details
}

// This also reopens a puzzle that has closed. The run starts now.
export mutation keep_open(user: User, edit db: State, edit tx: Tx, seen: Seen<Schedule>, run: Run) {
  saved = puzzle_as_seen(db, user, seen)
  db.puzzles.put(seen.value.id, Puzzle { ..saved, closes_at: run.end(tx.now) })
}

export mutation close(user: User, edit db: State, edit tx: Tx, seen: Seen<Schedule>) {
  saved = puzzle_as_seen(db, user, seen)
  if saved.is_open(tx.now) {
    db.puzzles.put(seen.value.id, Puzzle { ..saved, closes_at: tx.now })
  }
}

fn puzzle_as_seen(db: State, user: User, seen: Seen<Schedule>) -> Puzzle {
  id = seen.value.id
  saved = access.puzzle_to_manage(db, user, id)
  seen.check_unchanged(Schedule { id, closes_at: saved.closes_at })
  saved
}

// This is for a chain that was posted by mistake.
export mutation remove(user: User, edit db: State, id: Text) {
  _ = access.puzzle_to_manage(db, user, id)
  if db.shapes.count_under(id) > 0 {
    fail calls.invalid(
      "Someone has published a shape, so this puzzle stays. You can close it instead."
    )
  }

  db.puzzles.remove(id)
}

// ## Handing a puzzle over

// What someone saw when they picked a new host. It counts the hand-overs, and doesn't name the
// host, since a puzzle may have been handed on and back.
pub data Tenure { id: Text, hand_overs: Int }

// The address tells apart older accounts that share a name.
pub data Candidate { key id: Text, name: Text, email: Text }

pub data Succession { tenure: Tenure, host: Text, candidates: List<Candidate> }

// A query that reads the members can't take the state as a parameter.
export query succession(user: User, id: Text) -> Succession {
  db = database.state()
  saved = access.puzzle_to_manage(db, user, id)
  candidates = database.members()
    .list().items
    .filter(member => access.bar_to_taking_over(member, saved) is none)
    .map(member => Candidate {
      id: member.id,
      name: account.name_of(db, member.id),
      email: member.name,
    })

  Succession {
    tenure: Tenure { id, hand_overs: saved.hand_overs },
    host: account.name_of(db, saved.host_id()),
    candidates: candidates.sorted_by(candidate => names.key_of(candidate.name)),
  }
}

export mutation hand_over(
  user: User,
  edit db: State,
  edit tx: Tx,
  seen: Seen<Tenure>,
  new_host_id: Text,
) {
  spec was = old db
  spec puzzle_id = seen.value.id

  // It's accepted just when these hold. The ranks are written out, so that a slip in one is caught.
  claim succeeds
    == (was.puzzles.row(puzzle_id) is some(puzzle)
      and (user.role >= 5 or (user.role >= 1 and user.id == puzzle.host_id()))
      and seen.value.hand_overs == puzzle.hand_overs
      and (old tx.members).get(new_host_id) is some(taker)
      and taker.role >= 1
      and not taker.invited
      and not taker.disabled
      and new_host_id != puzzle.host_id())

  claim if succeeds { db.puzzles.row(puzzle_id)?.host_id() == new_host_id }
  claim if fails { identical(db, was) }

  // No other puzzle changes, and nor does any shape, move or name.
  claim db.puzzles.differs_only_at(was.puzzles, puzzle_id)
  claim identical(db, State { ..was, puzzles: db.puzzles })

  id = seen.value.id
  saved = access.puzzle_to_manage(db, user, id)
  host = account.name_of(db, saved.host_id())
  seen.check_unchanged(
    Tenure { id, hand_overs: saved.hand_overs },
    message: "This puzzle was handed to {isolated(host)} after you picked. Pick again to hand it on.",
  )

  member = tx.members.get(new_host_id) else fail calls.invalid("There's no such person.")
  if access.bar_to_taking_over(member, saved) is some(bar) {
    name = account.name_of(db, new_host_id)
    fail calls.invalid("It can't be handed to {isolated(name)}, who {bar}.")
  }

  db.puzzles.put(id, Puzzle { ..saved, handed_to: new_host_id, hand_overs: saved.hand_overs + 1 })
}

// Posting puzzles, and listing them.
import calls
import server/backend { Now, Staff, Tx, User }
import ../share/chains
import ../share/chains { Chain }
import ../share/direction { isolated }
import ../share/family { Relative }
import ../share/runs { Run }
import ./access
import ./account
import ./families
import ./legible { check_legible }
import ./state { Description, Puzzle, State, Title }

pub data Details { title: Title, description: Description = "" }

pub data Summary {
  key id: Text,
  details: Details,
  chain: Chain,
  host: Text,
  closes_at: Moment?,
  is_open: Bool,
  best: Relative,
  shape_count: Int,
}

pub fn summarize(db: State, id: Str, puzzle: Puzzle, now: Moment) -> Summary {
  Summary {
    id,
    details: Details { title: puzzle.title, description: puzzle.description },
    chain: puzzle.chain,
    host: account.name_of(db, puzzle.host_id()),
    closes_at: puzzle.closes_at,
    is_open: puzzle.is_open(now),
    best: families.relative(db, id, db.best_number(id)),
    shape_count: db.shapes.count_under(id),
  }
}

export query list(_user: User, db: State, now: Now) -> List<Summary> {
  access.puzzles(db).map(((id, puzzle)) => summarize(db, id, puzzle, now))
}

export query one(_user: User, db: State, now: Now, id: Text) -> Summary {
  summarize(db, id, access.puzzle(db, id), now)
}

export query may_manage(user: User, db: State, id: Text) -> Bool {
  access.may_manage(user, access.puzzle(db, id))
}

// Returns the new puzzle's id.
export mutation post(
  _host: Staff,
  edit db: State,
  edit tx: Tx,
  chain: Chain,
  details: Details,
  run: Run,
) -> Text {
  check_worth_posting(db, chain)
  Details { title, description } = details
  check_legible(title, "title")
  id = tx.new_id()
  puzzle = Puzzle {
    poster_id: tx.user_id,
    chain,
    title,
    description,
    posted_at: tx.now,
    closes_at: run.end(tx.now),
  }

  db.puzzles.insert(id, puzzle)
  id
}

fn check_worth_posting(db: State, chain: Str) {
  if not chains.can_make_contact(chain) {
    fail calls.invalid(
      "This chain can't make a contact. It needs two oily beads that are 3, 5, 7… steps apart."
    )
  }

  if db.puzzles.find(it => it.chain, state.chain_key(chain)) is some((_, earlier)) {
    fail calls.invalid("This chain has already been posted, as “{isolated(earlier.title)}”.")
  }
}

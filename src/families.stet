// Reading a puzzle's shapes. These don't depend on who asks, so the server can run one query for
// everyone who is watching.
import calls
import server/backend { User }
import ../share/family { Relative }
import ../share/folds
import ./access
import ./account
import ./credit
import ./credit { Standing, Step }
import ./state { Puzzle, Shape, State }

// `steps` lead to the best shape, whose number is `best`.
pub data Family { shapes: List<Relative>, best: Size, steps: List<Step>, standings: List<Standing> }

export query of_puzzle(_user: User, db: State, puzzle_id: Text) -> Family {
  var shapes: List<Relative> = [start_of(db, access.puzzle(db, puzzle_id))]
  for row in db.shapes.all().under(puzzle_id) { shapes.push(shown(db, row.key().1, row.value())) }

  steps = credit.steps_to_best(db, puzzle_id)
  standings = credit.puzzle_standings(db, puzzle_id, steps)
  Family { shapes, best: db.best_number(puzzle_id), steps, standings }
}

export query shape(_user: User, db: State, puzzle_id: Text, number: Int) -> Relative {
  relative(db, puzzle_id, number)
}

pub fn relative(db: State, puzzle_id: Str, number: Int) -> Relative {
  puzzle = access.puzzle(db, puzzle_id)
  if number == 0 { return start_of(db, puzzle) }
  saved =
    db.shapes.get((puzzle_id, number)) else fail calls.not_found("This puzzle has no such shape.")
  shown(db, number, saved)
}

fn start_of(db: State, puzzle: Puzzle) -> Relative {
  Relative {
    number: 0,
    parent: none,
    path: folds.straight(puzzle.chain).path(),
    contacts: 0,
    finder: account.name_of(db, puzzle.host_id),
    published_at: puzzle.posted_at,
  }
}

fn shown(db: State, number: Size, saved: Shape) -> Relative {
  Relative {
    number,
    parent: Size(saved.parent),
    path: saved.path,
    contacts: saved.contacts,
    is_record: saved.is_record,
    finder: account.name_of(db, saved.finder_id),
    published_at: saved.published_at,
  }
}

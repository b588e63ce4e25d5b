// Reading a puzzle's shapes. These don't depend on who asks, so the server can run one query for
// everyone who is watching.
import calls
import server/backend { User }
import ../share/family { Relative }
import ../share/folds
import ../share/moves { Move }
import ./access
import ./account
import ./credit
import ./credit { Award }
import ./points
import ./ranking
import ./ranking { Standing }
import ./state { Puzzle, Shape, State }

// `steps` is the road to the best shape, whose number is `best`. `off_road` has the other records.
pub data Family {
  shapes: List<Relative>,
  best: Size,
  steps: List<Award>,
  off_road: List<Award>,
  standings: List<Standing>,
}

export query of_puzzle(_user: User, db: State, puzzle_id: Text) -> Family {
  claim succeeds == db.puzzles.has(puzzle_id)

  // The page finds a shape by its number, and follows parents back to the straight chain.
  claim if succeeds and db.is_valid() {
    result.shapes.size == db.shapes.count_under(puzzle_id) + 1 and every i, shape in result.shapes {
      shape.number == i and if shape.parent is some(parent) { parent < i } else { i == 0 }
    }
  }

  claim if succeeds and db.is_valid() {
    every i in 1..result.shapes.size {
      db.shapes.get((puzzle_id, i)) is some(saved) and shows(db, result.shapes[i], saved)
    }
  }

  // The best shape is the first with the most contacts.
  claim if succeeds and db.is_valid() {
    result.best < result.shapes.size and every i, shape in result.shapes {
      most = result.shapes[result.best].contacts
      shape.contacts < most or (shape.contacts == most and i >= result.best)
    }
  }

  // The road and the records beside it have every point, and the players' add up to its count.
  claim if succeeds and db.is_valid() {
    credit.lead_to_the_best(db, puzzle_id, result.steps)
      and credit.account_for_every_point(db, puzzle_id, result.steps + result.off_road)
      and (every record in result.off_road { record.points > 0 })
      and ranking.share_out(result.standings, result.steps + result.off_road)
      and result.standings.sum(row => row.points) == result.shapes[result.best].contacts
  }

  // A player has the points that their shapes earned as they were published.
  claim if succeeds and db.is_valid() {
    every row in result.standings { row.points == points.won(db, puzzle_id, row.player_id) }
  }

  shapes = relatives(db, puzzle_id)
  earned = credit.in_puzzle(db, puzzle_id)
  Family {
    shapes,
    best: db.best_number(puzzle_id),
    steps: earned.road,
    off_road: earned.off_road,
    standings: ranking.in_puzzle(db, puzzle_id, earned.awards()),
  }
}

fn relatives(db: State, puzzle_id: Text) -> List<Relative> {
  claim succeeds == db.puzzles.has(puzzle_id)
  claim if succeeds and db.is_valid() {
    result.size == db.shapes.count_in(:under(puzzle_id)) + 1
      and (result[0].number, result[0].parent, result[0].contacts) == (0, none, 0)
      and every i in 1..result.size {
        result[i].number == i
          and db.shapes.row((puzzle_id, i)) is some(saved)
          and shows(db, result[i], saved)
      }
  }

  var shapes: List<Relative> = [start_of(db, access.puzzle(db, puzzle_id))]
  rows = db.shapes.all().under(puzzle_id).to_list()
  prove rows.size == db.shapes.count_in(:under(puzzle_id))
  prove every row in rows { row.0.0 == puzzle_id and db.shapes.row(row.0) == row.1 }
  prove every i in 1..rows.size { rows[i - 1].0.1 < rows[i].0.1 }
  prove if db.is_valid() {
    every row in rows { 1 <= row.0.1 <= rows.size }
  }

  proof rising_numbers_count_up(rows.map(row => row.0.1))
  prove if db.is_valid() {
    every i, row in rows { row.0.1 == i + 1 }
  }

  for (key, saved) in rows { shapes.push(shown(db, key.1, saved)) }

  shapes
}

proof fn rising_numbers_count_up(numbers: [Int]) {
  require every i in 1..numbers.size { numbers[i - 1] < numbers[i] }
  claim if every number in numbers { 1 <= number <= numbers.size } {
    every i, number in numbers { number == i + 1 }
  }
}

export query shape(_user: User, db: State, puzzle_id: Text, number: Int) -> Relative {
  // A player can start from any published shape, and gets the one that they asked for.
  claim succeeds
    == (db.puzzles.has(puzzle_id) and (number == 0 or db.shapes.has((puzzle_id, number))))
  claim if succeeds and number != 0 {
    result.number == number
      and db.shapes.get((puzzle_id, number)) is some(saved)
      and shows(db, result, saved)
  }

  relative(db, puzzle_id, number)
}

// The moves that led to a shape from its parent. It's empty if none were recorded.
export query moves(_user: User, db: State, puzzle_id: Text, number: Int) -> List<Move> {
  claim succeeds == (db.puzzles.has(puzzle_id) and db.has_shape(puzzle_id, number))
  claim if succeeds { result == (db.moves.get((puzzle_id, number)) else []) }

  _ = relative(db, puzzle_id, number)
  db.moves.get((puzzle_id, number)) else []
}

pub fn relative(db: State, puzzle_id: Str, number: Int) -> Relative {
  puzzle = access.puzzle(db, puzzle_id)
  if number == 0 { return start_of(db, puzzle) }
  saved =
    db.shapes.get((puzzle_id, number)) else fail calls.not_found("This puzzle has no such shape.")
  shown(db, number, saved)
}

fn start_of(db: State, puzzle: Puzzle) -> Relative {
  Relative {
    number: 0,
    parent: none,
    path: folds.straight(puzzle.chain).path(),
    contacts: 0,
    finder: account.name_of(db, puzzle.poster_id),
    published_at: puzzle.posted_at,
  }
}

fn shown(db: State, number: Size, saved: Shape) -> Relative {
  Relative {
    number,
    parent: Size(saved.parent),
    path: saved.path,
    contacts: saved.contacts,
    is_record: saved.is_record,
    finder: account.name_of(db, saved.finder_id),
    published_at: saved.published_at,
  }
}

spec fn shows(db: State, seen: Relative, saved: Shape) -> Bool {
  seen.parent is some(parent)
    and parent == saved.parent
    and (seen.path, seen.contacts, seen.is_record) == (saved.path, saved.contacts, saved.is_record)
    and seen.finder == (db.names.row(saved.finder_id) else "")
}

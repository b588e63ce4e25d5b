// Credit over all the puzzles.
import server/backend { User }
import ../share/family { Relative }
import ./access
import ./credit
import ./credit { Standing, Step }
import ./families
import ./points
import ./state { State }

const records_listed = 6

pub data Record { puzzle_id: Text, title: Text, chain: Text, shape: Relative }

export query overall(_user: User, db: State) -> List<Standing> {
  claim succeeds

  // Each player has the credit of their own steps, in the puzzles that others posted.
  claim if succeeds and db.is_valid() {
    credit.share_out(
      result,
      access.puzzles(db).flat_map(((id, puzzle)) => guests_steps(db, id, puzzle.poster_id)),
    )
  }

  // A player's own puzzles add nothing to their points, and any other adds just what they won
  // there.
  claim if succeeds and db.is_valid() {
    every row in result {
      row.points == access.puzzles(db)
        .sum(((id, puzzle)) => won_as_guest(db, id, puzzle.poster_id, row.player_id))
    }
  }

  // There's a point for each contact of each best, apart from those that its poster won.
  claim if succeeds and db.is_valid() {
    result.sum(row => row.points) == access.puzzles(db)
      .sum(((id, puzzle)) => db.best_contacts(id) - points.won(db, id, puzzle.poster_id))
  }

  var steps = List<Step>()
  puzzles = access.puzzles(db)
  for done, (id, puzzle) in puzzles {
    invariant steps == puzzles[..done].flat_map(it => guests_steps(db, it.0, it.1.poster_id))
    invariant every player_id: Text {
      if db.is_valid() {
        credit.points_of(steps, player_id)
          == puzzles[..done].sum(it => won_as_guest(db, it.0, it.1.poster_id, player_id))
      }
    }

    invariant if db.is_valid() {
      steps.sum(step => step.points)
        == puzzles[..done].sum(it => db.best_contacts(it.0) - points.won(db, it.0, it.1.poster_id))
    }

    steps.append(guests_steps(db, id, puzzle.poster_id))
  }

  credit.overall_standings(db, steps)
}

// A host could have solved their chain before they posted it, so their own steps are left out,
// whoever hosts it now.
fn guests_steps(db: State, puzzle_id: Str, poster_id: Str) -> List<Step> {
  claim result
    == credit.in_puzzle(db, puzzle_id).steps().filter(step => step.finder_id != poster_id)
  claim every player_id: Text {
    if db.is_valid() {
      credit.points_of(result, player_id) == won_as_guest(db, puzzle_id, poster_id, player_id)
    }
  }

  claim if db.is_valid() {
    result.sum(step => step.points)
      == db.best_contacts(puzzle_id) - points.won(db, puzzle_id, poster_id)
  }

  var kept = List<Step>()
  steps = credit.in_puzzle(db, puzzle_id).steps()
  for done, step in steps {
    invariant kept.sum(it => it.points)
      == steps[..done].sum(it => it.points) - credit.points_of(steps[..done], poster_id)
    invariant every player_id: Text {
      credit.points_of(kept, player_id)
        == if player_id == poster_id { 0 } else { credit.points_of(steps[..done], player_id) }
    }

    if step.finder_id != poster_id { kept.push(step) }
  }

  kept
}

spec fn won_as_guest(db: State, puzzle_id: Text, poster_id: Text, player_id: Text) -> Int {
  require puzzle_id.size <= Size.max_items()

  if player_id == poster_id { 0 } else { points.won(db, puzzle_id, player_id) }
}

// The newest comes first.
export query latest_records(_user: User, db: State) -> List<Record> {
  keys = db.shapes.all_by(it => it.record_time).reversed().limit(records_listed).keys()
  keys.map(((puzzle_id, number)) => {
    puzzle = access.puzzle(db, puzzle_id)
    Record {
      puzzle_id,
      title: puzzle.title,
      chain: puzzle.chain,
      shape: families.relative(db, puzzle_id, number),
    }
  })
}

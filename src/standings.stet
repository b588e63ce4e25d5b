// Credit over all the puzzles.
import server/backend { User }
import ../share/family { Relative }
import ./access
import ./credit
import ./credit { Standing, Step }
import ./families
import ./state { State }

const records_listed = 6

pub data Record { puzzle_id: Text, title: Text, chain: Text, shape: Relative }

export query overall(_user: User, db: State) -> List<Standing> {
  claim succeeds

  // Each player has the credit of their own steps, and there's a point for each contact of each
  // best.
  claim if succeeds and db.is_valid() {
    credit.share_out(
      result,
      access.puzzles(db).flat_map(((id, _)) => credit.in_puzzle(db, id).steps()),
    )
  }

  claim if succeeds and db.is_valid() {
    result.sum(row => row.points) == access.puzzles(db).sum(((id, _)) => db.best_contacts(id))
  }

  var steps = List<Step>()
  puzzles = access.puzzles(db)
  for done, (id, _) in puzzles {
    invariant steps == puzzles[..done].flat_map(it => credit.in_puzzle(db, it.0).steps())
    invariant if db.is_valid() {
      steps.sum(step => step.points) == puzzles[..done].sum(it => db.best_contacts(it.0))
    }

    steps.append(credit.in_puzzle(db, id).steps())
  }

  credit.overall_standings(db, steps)
}

// The newest comes first.
export query latest_records(_user: User, db: State) -> List<Record> {
  keys = db.shapes.all_by(it => it.record_time).reversed().limit(records_listed).keys()
  keys.map(((puzzle_id, number)) => {
    puzzle = access.puzzle(db, puzzle_id)
    Record {
      puzzle_id,
      title: puzzle.title,
      chain: puzzle.chain,
      shape: families.relative(db, puzzle_id, number),
    }
  })
}

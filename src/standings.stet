// Credit over all the puzzles.
import server/backend { User }
import ../share/family { Relative }
import ./access
import ./credit
import ./credit { Standing }
import ./families
import ./state { State }

const records_listed = 6

pub data Record { puzzle_id: Text, title: Text, chain: Text, shape: Relative }

export query overall(_user: User, db: State) -> List<Standing> {
  steps = access.puzzles(db).flat_map(((id, _)) => credit.steps_to_best(db, id))
  credit.overall_standings(db, steps)
}

// The newest comes first.
export query latest_records(_user: User, db: State) -> List<Record> {
  keys = db.shapes.all_by(it => it.record_time).reversed().limit(records_listed).keys()
  keys.map(((puzzle_id, number)) => {
    puzzle = access.puzzle(db, puzzle_id)
    Record {
      puzzle_id,
      title: puzzle.title,
      chain: puzzle.chain,
      shape: families.relative(db, puzzle_id, number),
    }
  })
}

// Credit over all the puzzles. Whoever posted a chain could have solved it first, so their own
// shapes in it don't count here, whoever hosts it now.
import server/backend { User }
import ../share/family { Relative }
import ./access
import ./credit
import ./credit { Award }
import ./families
import ./points
import ./ranking
import ./ranking { Standing }
import ./state { Puzzle, State }

const records_listed = 6

pub data Record { puzzle_id: Text, title: Text, chain: Text, shape: Relative }

export query overall(_user: User, db: State) -> List<Standing> {
  claim succeeds

  // Each player has the credit of their own awards, in the puzzles that others posted.
  claim if succeeds and db.is_valid() {
    ranking.share_out(
      result,
      access.puzzles(db).flat_map(((id, puzzle)) => awards_that_count(db, id, puzzle.poster_id)),
    )
  }

  // A player's own puzzles add nothing to their points, and any other adds just what they won
  // there.
  claim if succeeds and db.is_valid() {
    every row in result {
      row.points == access.puzzles(db)
        .sum(((id, puzzle)) => won_overall(db, id, puzzle.poster_id, row.player_id))
    }
  }

  // There's a point for each contact of each best, apart from those that its poster won.
  claim if succeeds and db.is_valid() {
    result.sum(row => row.points) == access.puzzles(db)
      .sum(((id, puzzle)) => db.best_contacts(id) - points.won(db, id, puzzle.poster_id))
  }

  var awards = List<Award>()
  puzzles = access.puzzles(db)
  for done, (id, puzzle) in puzzles {
    invariant awards == puzzles[..done].flat_map(it => awards_that_count(db, it.0, it.1.poster_id))
    invariant every player_id: Text {
      if db.is_valid() {
        credit.points_of(awards, player_id)
          == puzzles[..done].sum(it => won_overall(db, it.0, it.1.poster_id, player_id))
      }
    }

    invariant if db.is_valid() {
      awards.sum(award => award.points)
        == puzzles[..done].sum(it => db.best_contacts(it.0) - points.won(db, it.0, it.1.poster_id))
    }

    awards.append(awards_that_count(db, id, puzzle.poster_id))
  }

  ranking.ranked(players_who_count(db, puzzles), awards)
}

// ## Leaving out the poster

// Everyone who has shapes in puzzles that others posted, with how many. This counts by the indexes,
// so that it needn't read every shape.
fn players_who_count(db: State, puzzles: [(Text, Puzzle)]) -> Map<Text, Standing> {
  claim ranking.have_no_credit(result)

  var in_own_puzzles = Map<Text, Int>()
  for (id, puzzle) in puzzles {
    posters_shapes = db.shapes.count_by(it => it.finder_and_puzzle, (puzzle.poster_id, id))
    in_own_puzzles.get_or_insert(puzzle.poster_id, 0) += posters_shapes
  }

  var standings = Map<Text, Standing>()
  for player_id in db.names.all().keys() {
    shapes = db.shapes.count_by(it => it.finder, player_id) - (in_own_puzzles.get(player_id) else 0)
    if shapes > 0 {
      standings[player_id] = Standing { ..ranking.newcomer(db, player_id), shapes }
    }
  }

  standings
}

// A puzzle's credit, without its poster's.
fn awards_that_count(db: State, puzzle_id: Str, poster_id: Str) -> List<Award> {
  claim result
    == credit.in_puzzle(db, puzzle_id).awards().filter(award => award.finder_id != poster_id)
  claim every player_id: Text {
    if db.is_valid() {
      credit.points_of(result, player_id) == won_overall(db, puzzle_id, poster_id, player_id)
    }
  }

  claim if db.is_valid() {
    result.sum(award => award.points)
      == db.best_contacts(puzzle_id) - points.won(db, puzzle_id, poster_id)
  }

  var kept = List<Award>()
  awards = credit.in_puzzle(db, puzzle_id).awards()
  for done, award in awards {
    invariant kept.sum(it => it.points)
      == awards[..done].sum(it => it.points) - credit.points_of(awards[..done], poster_id)
    invariant every player_id: Text {
      credit.points_of(kept, player_id)
        == if player_id == poster_id { 0 } else { credit.points_of(awards[..done], player_id) }
    }

    if award.finder_id != poster_id { kept.push(award) }
  }

  kept
}

spec fn won_overall(db: State, puzzle_id: Text, poster_id: Text, player_id: Text) -> Int {
  require puzzle_id.size <= Size.max_items()

  if player_id == poster_id { 0 } else { points.won(db, puzzle_id, player_id) }
}

// ## The latest records

// The newest comes first. These include a poster's own.
export query latest_records(_user: User, db: State) -> List<Record> {
  keys = db.shapes.all_by(it => it.record_time).reversed().limit(records_listed).keys()
  keys.map(((puzzle_id, number)) => {
    puzzle = access.puzzle(db, puzzle_id)
    Record {
      puzzle_id,
      title: puzzle.title,
      chain: puzzle.chain,
      shape: families.relative(db, puzzle_id, number),
    }
  })
}

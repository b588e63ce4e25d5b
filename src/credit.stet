// Finds the shapes that have credit in a puzzle: the road to its best, and the records beside that.
// A shape earns a point for each contact by which it beat the best, and keeps those for good.
part credit_proofs

import ./points
import ./state { Shape, State }

// The credit for one shape, which is a record or a step on the road. A step that earned no points
// is a stepping stone.
pub data Award { key number: Size, finder_id: Text, points: Int }

// The road goes from the straight chain, which isn't one of its steps, to the best shape. The
// records that it doesn't pass through are off it.
pub data Credit { road: List<Award>, off_road: List<Award> }

pub fn Credit.awards(self) -> List<Award> { @road + @off_road }

pub fn in_puzzle(db: State, puzzle_id: Str) -> Credit {
  claim if db.is_valid() { lead_to_the_best(db, puzzle_id, result.road) }
  claim if db.is_valid() { account_for_every_point(db, puzzle_id, result.awards()) }
  claim if db.is_valid() {
    every award in result.off_road { award.points > 0 }
  }

  claim if db.is_valid() {
    result.awards().sum(award => award.points) == db.best_contacts(puzzle_id)
  }

  claim every player_id: Text {
    if db.is_valid() {
      points_of(result.awards(), player_id) == points.won(db, puzzle_id, player_id)
    }
  }

  records = records_in(db, puzzle_id)
  road = line_to_best(db, puzzle_id).map(((number, shape)) => Award {
    number,
    finder_id: shape.finder_id,
    points: records.first_where(record => record.number == number)?.points else 0,
  })

  off_road = records.filter(record => not road.any(step => step.number == record.number))
  credit = Credit { road, off_road }
  prove if db.is_valid() { account_for_every_point(db, puzzle_id, credit.awards()) }
  prove every player_id: Text {
    if db.is_valid() {
      points_of(credit.awards(), player_id) == points.won(db, puzzle_id, player_id)
    }
  } by {
    if db.is_valid() { nothing_is_lost(db, puzzle_id, credit.awards(), player_id) }
  }

  proof if db.is_valid() { nothing_is_lost(db, puzzle_id, credit.awards(), "") }
  credit
}

// The oldest comes first. This goes by an index, so that it needn't read every shape.
fn records_in(db: State, puzzle_id: Str) -> List<Award> {
  claim if db.is_valid() { account_for_every_point(db, puzzle_id, result) }
  claim if db.is_valid() {
    every award in result { award.points > 0 }
  }

  var records = List<Award>(), best = 0
  rows = db.shapes.all_with_key(it => it.record_puzzle, puzzle_id).to_list()

  // The index gives just the shapes that earned points, in the order that they were published.
  prove every row in rows {
    row.0.0 == puzzle_id and db.shapes.row(row.0) == row.1 and row.1.is_record
  }

  prove every j in 0..rows.size {
    every i in 0..j { rows[i].0.1 < rows[j].0.1 }
  }

  prove every number: Int {
    if db.is_valid() {
      (points.earned_by(db, puzzle_id, number) > 0) == any row in rows { row.0.1 == number }
    }
  } by {
    if db.is_valid() { records_earn_points(db, puzzle_id, number) }
    if db.is_valid() and points.earned_by(db, puzzle_id, number) > 0 {
      prove db.shapes.rows_with(it => it.record_puzzle, puzzle_id).has((puzzle_id, number))
      prove rows.map(row => row.0).has((puzzle_id, number))
    }
  }

  for done, (key, shape) in rows {
    invariant best == if done == 0 { 0 } else { rows[done - 1].1.contacts }
    invariant records.size == done and every i, record in records {
      record.number == rows[i].0.1
        and record.finder_id == rows[i].1.finder_id
        and if db.is_valid() {
          record.points == points.earned_by(db, puzzle_id, record.number)
        }
    }

    proof if db.is_valid() {
      the_best_waits_for_a_record(db, puzzle_id, records.last()?.number else 0, key.1 - 1)
    }

    records.push(Award { number: key.1, finder_id: shape.finder_id, points: shape.contacts - best })
    best = shape.contacts
  }

  records
}

fn line_to_best(db: State, puzzle_id: Str) -> List<(Int, Shape)> {
  claim every entry in result {
    entry.0 > 0 and db.shapes.row((puzzle_id, entry.0)) == entry.1
  }

  claim if db.is_valid() {
    (result.last()?.0 else 0) == db.best_number(puzzle_id) and every i, entry in result {
      entry.1.parent == if i == 0 { 0 } else { result[i - 1].0 }
    }
  }

  claim if db.is_valid() { result.all_distinct(entry => entry.0) }

  var line = List<(Int, Shape)>(), number = db.best_number(puzzle_id)
  while number > 0 {
    invariant every entry in line {
      entry.0 > 0 and db.shapes.row((puzzle_id, entry.0)) == entry.1
    }

    invariant every i in 0..line.size {
      line[i].0 == if i == 0 { db.best_number(puzzle_id) } else { line[i - 1].1.parent }
    }

    invariant if db.is_valid() {
      number >= 0 and line.all(entry => entry.0 > number) and line.all_distinct(entry => entry.0)
    }

    // The claims are about calls that return, so this rules out a panic, or going round in a
    // circle.
    prove if db.is_valid() {
      db.shapes.row((puzzle_id, number)) is some(next) and next.parent < number
    }

    shape = db.shapes.get((puzzle_id, number)) else panic("a shape's parent is never removed")
    line.push((number, shape))
    number = shape.parent
  }

  line.reverse()
  line
}

// Whether each step comes from the one before, the first from the straight chain, and the last is
// the best shape.
pub spec fn lead_to_the_best(db: State, puzzle_id: Text, steps: [Award]) -> Bool {
  require puzzle_id.size <= Size.max_items()

  (steps.last()?.number else 0) == db.best_number(puzzle_id) and every i, step in steps {
    db.shapes.row((puzzle_id, step.number)) is some(shape)
      and shape.parent == (if i == 0 { 0 } else { steps[i - 1].number })
  }
}

// Whether each award has its shape's finder and points, and each shape that earned any is there
// once.
pub spec fn account_for_every_point(db: State, puzzle_id: Text, awards: [Award]) -> Bool {
  awards.all_distinct(award => award.number)
    and (every award in awards {
      points.finder_of(db, puzzle_id, award.number) == award.finder_id
        and award.points == points.earned_by(db, puzzle_id, award.number)
    })
    and every number: Int {
      if points.earned_by(db, puzzle_id, number) > 0 {
        any award in awards { award.number == number }
      }
    }
}

pub spec fn points_of(awards: [Award], player_id: Text) -> Int {
  awards.sum(award => if award.finder_id == player_id { award.points } else { 0 })
}

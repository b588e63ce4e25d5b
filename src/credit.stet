// Credit follows the steps that led to the best shape.
import fields
import ./account
import ./state { Shape, ShapeKey, State }

// Given the contacts of each shape along a line, this says how many points each step earns.
pub fn points_along(contacts: [Int]) -> List<Int> {
  claim result.size == contacts.size
  claim every i in 0..contacts.size { result[i] == max(contacts[i] - highest(contacts[..i]), 0) }

  // A step earns something just when it beats all that came before it. So it doesn't pay to lose
  // contacts and win them back.
  claim every i in 0..contacts.size {
    result[i] >= 0
      and (result[i] > 0) == (contacts[i] > 0 and every j in 0..i { contacts[j] < contacts[i] })
  }

  // The points so far always add up to the highest count so far. So there's one for each contact,
  // however the work is split into steps.
  claim every end in 0..=contacts.size { result[..end].sum() == highest(contacts[..end]) }

  var points = List<Int>(), high = 0
  for done, count in contacts {
    invariant high == highest(contacts[..done])

    points.push(max(count, high) - high)
    high = max(count, high)
  }

  points
}

spec fn highest(counts: [Int]) -> Int {
  claim result >= 0 and every count in counts { count <= result }
  claim result == 0 or counts.has(result)

  last = counts.last() else return 0
  max(last, highest(counts[..counts.size - 1]))
}

// A step that earns no points is a stepping stone.
pub data Step { key number: Size, finder_id: Text, points: Int }

// Lists the steps from the straight chain, which isn't one of them, to the best shape.
pub fn steps_to_best(db: State, puzzle_id: Str) -> List<Step> {
  claim if db.is_valid() { lead_to_the_best(db, puzzle_id, result) }
  claim if db.is_valid() {
    result.sum(step => step.points) == db.best_contacts(puzzle_id)
  }

  var line = List<(Int, Shape)>(), number = db.best_number(puzzle_id)
  while number > 0 {
    invariant every entry in line {
      entry.0 > 0 and db.shapes.row((puzzle_id, entry.0)) == entry.1
    }

    invariant every i in 0..line.size {
      line[i].0 == if i == 0 { db.best_number(puzzle_id) } else { line[i - 1].1.parent }
    }

    invariant number
      == if line.size == 0 { db.best_number(puzzle_id) } else { line[line.size - 1].1.parent }
    invariant if db.is_valid() { number >= 0 }

    // The claims are about calls that return, so this rules out a panic, or going round in a
    // circle.
    prove if db.is_valid() {
      db.shapes.row((puzzle_id, number)) is some(next) and next.parent < number
    }

    shape = db.shapes.get((puzzle_id, number)) else panic("a shape's parent is never removed")
    line.push((number, shape))
    number = shape.parent
  }

  line.reverse()
  contacts = line.map(entry => entry.1.contacts)
  points = points_along(contacts)
  steps = List.filled_by(line.size, i => Step {
    number: line[i].0,
    finder_id: line[i].1.finder_id,
    points: points[i],
  })

  prove steps.map(step => step.points) == points
  prove steps.map(step => contacts_at(db, (puzzle_id, step.number))) == contacts
  prove if db.is_valid() {
    every entry in line { entry.1.contacts <= db.best_contacts(puzzle_id) }
  } by {
    prove every entry in line { db.is_sound((puzzle_id, entry.0)) }
  }

  prove if db.is_valid() { highest(contacts) == db.best_contacts(puzzle_id) }
  prove points[..points.size].sum() == highest(contacts[..points.size])
  steps
}

// Whether each step comes from the one before, the first from the straight chain, and the last is
// the best shape. Each goes to its finder, with a point for each contact that it added to the line.
pub spec fn lead_to_the_best(db: State, puzzle_id: Text, steps: [Step]) -> Bool {
  require puzzle_id.size <= Size.max_items()

  contacts = steps.map(step => contacts_at(db, (puzzle_id, step.number)))
  (steps.last()?.number else 0) == db.best_number(puzzle_id) and every i, step in steps {
    db.shapes.row((puzzle_id, step.number)) is some(shape)
      and shape.parent == (if i == 0 { 0 } else { steps[i - 1].number })
      and step.finder_id == shape.finder_id
      and step.points == max(shape.contacts - highest(contacts[..i]), 0)
  }
}

spec fn contacts_at(db: State, key: ShapeKey) -> Int { db.shapes.row(key)?.contacts else 0 }

// What one player has to their name, in a puzzle or in all of them.
pub data Standing {
  key player_id: Text,
  place: Int = 0,
  name: Text,
  points: Int = 0,
  stepping_stones: Int = 0,
  records: Int = 0,
  shapes: Int = 0,
}

pub Standing is fields.Fields

// Everyone who has published a shape in this puzzle, with the most points first.
pub fn puzzle_standings(db: State, puzzle_id: Str, steps: [Step]) -> List<Standing> {
  claim share_out(result, steps)

  var standings = Map<Text, Standing>()
  for row in db.shapes.all().under(puzzle_id) {
    shape = row.value()
    edit standing = standings.get_or_insert(shape.finder_id, newcomer(db, shape.finder_id))
    standing.shapes += 1
    if shape.is_record { standing.records += 1 }
  }

  ranked(standings, steps)
}

// The same over all the puzzles. This counts by the indexes, so that it needn't read every shape.
pub fn overall_standings(db: State, steps: [Step]) -> List<Standing> {
  claim share_out(result, steps)

  var standings = Map<Text, Standing>()
  for player_id in db.names.all().keys() {
    shapes = db.shapes.count_by(it => it.finder, player_id)
    records = db.shapes.count_by(it => it.record_setter, player_id)
    if shapes > 0 {
      standings[player_id] = Standing { ..newcomer(db, player_id), shapes, records }
    }
  }

  ranked(standings, steps)
}

fn newcomer(db: State, player_id: Str) -> Standing {
  Standing { player_id, name: account.name_of(db, player_id) }
}

// Hands out the steps' credit. Players who have the same points share a place.
fn ranked(take standings: Map<Text, Standing>, steps: [Step]) -> List<Standing> {
  proved require have_no_credit(standings)
  claim share_out(result, steps)

  for done, step in steps {
    invariant every id, row in standings {
      row.player_id == id and has_own_credit(row, steps[..done])
    }

    invariant every i in 0..done { standings.has(steps[i].finder_id) }
    invariant standings.values().sum(row => row.points) == steps[..done].sum(it => it.points)

    edit standing = standings[step.finder_id]
    standing.points += step.points
    if step.points == 0 { standing.stepping_stones += 1 }
  }

  var rows = standings.values()
  rows.sort_by(row => (-row.points, -row.stepping_stones, -row.records))
  prove are_credited(rows, steps)
  give_places(edit rows)
  rows
}

fn give_places(edit rows: List<Standing>) {
  proved require every j in 0..rows.size {
    every i in 0..j { rows[i].points >= rows[j].points }
  }

  claim rows.size == (old rows).size
    and every i, row in rows { row == Standing { ..(old rows)[i], place: row.place } }
  claim are_placed(rows)

  for i in 0..rows.size {
    is_tied = i > 0 and rows[i].points == rows[i - 1].points
    rows[i].place = if is_tied { rows[i - 1].place } else { i + 1 }
  }
}

// ## What the standings have to say

pub spec fn share_out(rows: [Standing], steps: [Step]) -> Bool {
  are_credited(rows, steps) and are_placed(rows)
}

// Each finder has one row, with just their own credit, and no point is lost or made up.
spec fn are_credited(rows: [Standing], steps: [Step]) -> Bool {
  rows.all_distinct(row => row.player_id)
    and (every row in rows { has_own_credit(row, steps) })
    and (every step in steps {
      any row in rows { row.player_id == step.finder_id }
    })
    and rows.sum(row => row.points) == steps.sum(step => step.points)
}

spec fn has_own_credit(row: Standing, steps: [Step]) -> Bool {
  row.points == steps.sum(step => if step.finder_id == row.player_id { step.points } else { 0 })
    and row.stepping_stones
      == steps.count(step => step.finder_id == row.player_id and step.points == 0)
}

// The rows that come before a player's place are just those that have more points.
spec fn are_placed(rows: [Standing]) -> Bool {
  every row in rows {
    1 <= row.place <= rows.size
      and every i, other in rows { (i + 1 < row.place) == (other.points > row.points) }
  }
}

spec fn have_no_credit(standings: Map<Text, Standing>) -> Bool {
  every id, row in standings {
    row.player_id == id and row.points == 0 and row.stepping_stones == 0
  }
}

// Ranks players by the credit that their shapes have.
import fields
import ./account
import ./credit { Award, points_of }
import ./state { State }

// What one player has to their name, in a puzzle or in all of them. In one puzzle, `is_host` marks
// whoever hosts it now, and `is_poster` whoever posted it.
pub data Standing {
  key player_id: Text,
  place: Int = 0,
  name: Text,
  is_host: Bool = false,
  is_poster: Bool = false,
  points: Int = 0,
  stepping_stones: Int = 0,
  records: Int = 0,
  shapes: Int = 0,
}

pub Standing is fields.Fields

// Everyone who has published a shape in this puzzle, with the most points first.
pub fn in_puzzle(db: State, puzzle_id: Str, awards: [Award]) -> List<Standing> {
  claim share_out(result, awards)

  puzzle = db.puzzles.get(puzzle_id)
  (host_id, poster_id) = (puzzle?.host_id(), puzzle?.poster_id)
  var standings = Map<Text, Standing>()
  for row in db.shapes.all().under(puzzle_id) {
    shape = row.value()
    edit standing = standings.get_or_insert(shape.finder_id, newcomer(db, shape.finder_id))
    standing.shapes += 1
    standing.is_host = shape.finder_id == host_id
    standing.is_poster = shape.finder_id == poster_id
  }

  ranked(standings, awards)
}

pub fn newcomer(db: State, player_id: Str) -> Standing {
  Standing { player_id, name: account.name_of(db, player_id) }
}

// Hands out the awards' credit. Players who have the same points share a place.
pub fn ranked(take standings: Map<Text, Standing>, awards: [Award]) -> List<Standing> {
  proved require have_no_credit(standings)
  claim share_out(result, awards)

  for done, award in awards {
    invariant every id, row in standings {
      row.player_id == id and has_own_credit(row, awards[..done])
    }

    invariant every i in 0..done { standings.has(awards[i].finder_id) }
    invariant standings.values().sum(row => row.points) == awards[..done].sum(it => it.points)

    edit standing = standings[award.finder_id]
    standing.points += award.points
    if award.points == 0 { standing.stepping_stones += 1 } else { standing.records += 1 }
  }

  var rows = standings.values()
  rows.sort_by(row => (-row.points, -row.stepping_stones, -row.records))
  prove are_credited(rows, awards)
  give_places(edit rows)
  rows
}

fn give_places(edit rows: List<Standing>) {
  proved require every j in 0..rows.size {
    every i in 0..j { rows[i].points >= rows[j].points }
  }

  claim rows.size == (old rows).size
    and every i, row in rows { row == Standing { ..(old rows)[i], place: row.place } }
  claim are_placed(rows)

  for i in 0..rows.size {
    is_tied = i > 0 and rows[i].points == rows[i - 1].points
    rows[i].place = if is_tied { rows[i - 1].place } else { i + 1 }
  }
}

// ## What the standings have to say

pub spec fn share_out(rows: [Standing], awards: [Award]) -> Bool {
  are_credited(rows, awards) and are_placed(rows)
}

// Each finder has one row, with just their own credit, and no point is lost or made up.
spec fn are_credited(rows: [Standing], awards: [Award]) -> Bool {
  rows.all_distinct(row => row.player_id)
    and (every row in rows { has_own_credit(row, awards) })
    and (every award in awards {
      any row in rows { row.player_id == award.finder_id }
    })
    and rows.sum(row => row.points) == awards.sum(award => award.points)
}

spec fn has_own_credit(row: Standing, awards: [Award]) -> Bool {
  row.points == points_of(awards, row.player_id)
    and row.stepping_stones
      == awards.count(award => award.finder_id == row.player_id and award.points == 0)
    and row.records == awards.count(award => award.finder_id == row.player_id and award.points != 0)
}

// The rows that come before a player's place are just those that have more points.
spec fn are_placed(rows: [Standing]) -> Bool {
  every row in rows {
    1 <= row.place <= rows.size
      and every i, other in rows { (i + 1 < row.place) == (other.points > row.points) }
  }
}

pub spec fn have_no_credit(standings: Map<Text, Standing>) -> Bool {
  every id, row in standings {
    row.player_id == id and row.points == 0 and row.stepping_stones == 0 and row.records == 0
  }
}

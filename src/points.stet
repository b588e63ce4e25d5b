// What a player's points have to be. These read each shape's finder and count, in the order that
// they were published, and nothing else.
import ./state { Shape, State }

// A proof's texts and numbers have no limit, but a key's do.
spec fn shape_at(db: State, puzzle_id: Text, number: Int) -> Shape? {
  if puzzle_id.size > Size.max_items() or not 1 <= number <= Int.max_value() { return none }
  db.shapes.row((puzzle_id, number))
}

pub spec fn contacts_of(db: State, puzzle_id: Text, number: Int) -> Int {
  shape_at(db, puzzle_id, number)?.contacts else 0
}

pub spec fn finder_of(db: State, puzzle_id: Text, number: Int) -> Text? {
  shape_at(db, puzzle_id, number)?.finder_id
}

// The puzzle's best count when it had this many shapes.
pub spec fn best_after(db: State, puzzle_id: Text, count: Int) -> Int {
  claim result >= 0 and every number in 1..=count { contacts_of(db, puzzle_id, number) <= result }
  claim result == 0 or any number in 1..=count { contacts_of(db, puzzle_id, number) == result }

  if count <= 0 { return 0 }
  max(best_after(db, puzzle_id, count - 1), contacts_of(db, puzzle_id, count))
}

// A shape earns a point for each contact by which it beat the best.
pub spec fn earned_by(db: State, puzzle_id: Text, number: Int) -> Int {
  max(contacts_of(db, puzzle_id, number) - best_after(db, puzzle_id, number - 1), 0)
}

// A player's points when the puzzle had this many shapes.
pub spec fn won_after(db: State, puzzle_id: Text, player_id: Text, count: Int) -> Int {
  if count <= 0 { return 0 }
  is_theirs = finder_of(db, puzzle_id, count) == player_id
  won_after(db, puzzle_id, player_id, count - 1)
    + if is_theirs { earned_by(db, puzzle_id, count) } else { 0 }
}

pub spec fn won(db: State, puzzle_id: Text, player_id: Text) -> Int {
  require puzzle_id.size <= Size.max_items()

  won_after(db, puzzle_id, player_id, db.shapes.count_in(:under(puzzle_id)))
}

// Take a game, give its shapes any other parents, and publish any more. Each player had just as
// many points at that stage of the new game, and never has fewer later on.
pub proof fn points_stay(
  was: State,
  now: State,
  id: Text,
  player_id: Text,
  count: Int,
  later: Int,
) {
  decreases later
  require 0 <= count <= later
  require every number in 1..=count {
    finder_of(now, id, number) == finder_of(was, id, number)
      and contacts_of(now, id, number) == contacts_of(was, id, number)
  }

  claim best_after(now, id, count) == best_after(was, id, count)
  claim won_after(now, id, player_id, count) == won_after(was, id, player_id, count)
  claim won_after(now, id, player_id, later) >= won_after(was, id, player_id, count)

  if later > count {
    points_stay(was, now, id, player_id, count, later - 1)
  } else if count > 0 {
    points_stay(was, now, id, player_id, count - 1, count - 1)
  }
}

// Why the records, which an index finds, add up to what points.stet says.
part of credit

// A shape's mark says whether it earned anything.
proof fn records_earn_points(db: State, id: Text, number: Int) {
  require db.is_valid(), id.size <= Size.max_items()
  claim (points.earned_by(db, id, number) > 0)
    == (1 <= number <= db.shapes.count_in(:under(id))
      and db.shapes.row((id, number))?.is_record == true)

  if 1 <= number <= db.shapes.count_in(:under(id)) { prove db.is_truly_marked((id, number)) }
}

proof fn the_best_waits_for_a_record(db: State, id: Text, from: Int, to: Int) {
  decreases to - from
  require from <= to, every number in from + 1..=to { points.earned_by(db, id, number) == 0 }
  claim points.best_after(db, id, to) == points.best_after(db, id, from)

  if from < to { the_best_waits_for_a_record(db, id, from, to - 1) }
}

// The awards give each player just what their shapes earned, which adds up to the best count.
proof fn nothing_is_lost(db: State, id: Text, awards: [Award], player_id: Text) {
  require db.is_valid(), id.size <= Size.max_items(), account_for_every_point(db, id, awards)
  claim awards.sum(award => award.points) == db.best_contacts(id)
  claim points_of(awards, player_id) == points.won(db, id, player_id)

  count = db.shapes.count_in(:under(id))
  awards_add_up(db, id, awards, player_id, count)
  prove every number in 1..=count {
    points.contacts_of(db, id, number) <= db.best_contacts(id)
  } by {
    if number <= Int.max_value() { prove db.is_sound((id, number)) }
  }

  prove points.contacts_of(db, id, db.best_number(id)) == db.best_contacts(id)
  prove every award in awards { 1 <= award.number <= count }
  prove points.best_after(db, id, count) == db.best_contacts(id)
}

// The same at each stage of the game, going one shape at a time.
proof fn awards_add_up(db: State, id: Text, awards: [Award], player_id: Text, count: Int) {
  require account_for_every_point(db, id, awards), count >= 0
  claim awards.sum(award => points_by(award, count)) == points.best_after(db, id, count)
  claim awards.sum(award => own_points_by(award, player_id, count))
    == points.won_after(db, id, player_id, count)

  if count == 0 { return }
  awards_add_up(db, id, awards, player_id, count - 1)
  if awards.find_where(award => award.number == count) is some(at) {
    sum_differs_at(awards, at, it => points_by(it, count), it => points_by(it, count - 1))
    sum_differs_at(
      awards,
      at,
      it => own_points_by(it, player_id, count),
      it => own_points_by(it, player_id, count - 1),
    )
  }
}

spec fn points_by(award: Award, count: Int) -> Int {
  if award.number <= count { award.points } else { 0 }
}

spec fn own_points_by(award: Award, player_id: Text, count: Int) -> Int {
  if award.finder_id == player_id { points_by(award, count) } else { 0 }
}

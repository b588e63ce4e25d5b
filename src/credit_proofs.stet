// Why the records, which an index finds, add up to what points.stet says.
part of credit

// A shape's mark says whether it earned anything.
proof fn records_earn_points(db: State, id: Text, number: Int) {
  require db.is_valid(), id.size <= Size.max_items()
  claim (points.earned_by(db, id, number) > 0)
    == (1 <= number <= db.shapes.count_in(:under(id))
      and db.shapes.row((id, number))?.is_record == true)

  if 1 <= number <= db.shapes.count_in(:under(id)) { prove db.is_truly_marked((id, number)) }
}

proof fn the_best_waits_for_a_record(db: State, id: Text, from: Int, to: Int) {
  decreases to - from
  require from <= to, every number in from + 1..=to { points.earned_by(db, id, number) == 0 }
  claim points.best_after(db, id, to) == points.best_after(db, id, from)

  if from < to { the_best_waits_for_a_record(db, id, from, to - 1) }
}

// The steps give each player just what their shapes earned, which adds up to the best count.
proof fn nothing_is_lost(db: State, id: Text, steps: [Step], player_id: Text) {
  require db.is_valid(), id.size <= Size.max_items(), account_for_every_point(db, id, steps)
  claim steps.sum(step => step.points) == db.best_contacts(id)
  claim points_of(steps, player_id) == points.won(db, id, player_id)

  count = db.shapes.count_in(:under(id))
  steps_add_up(db, id, steps, player_id, count)
  prove every number in 1..=count {
    points.contacts_of(db, id, number) <= db.best_contacts(id)
  } by {
    if number <= Int.max_value() { prove db.is_sound((id, number)) }
  }

  prove points.contacts_of(db, id, db.best_number(id)) == db.best_contacts(id)
  prove every step in steps { 1 <= step.number <= count }
  prove points.best_after(db, id, count) == db.best_contacts(id)
}

// The same at each stage of the game, going one shape at a time.
proof fn steps_add_up(db: State, id: Text, steps: [Step], player_id: Text, count: Int) {
  require account_for_every_point(db, id, steps), count >= 0
  claim steps.sum(step => points_by(step, count)) == points.best_after(db, id, count)
  claim steps.sum(step => own_points_by(step, player_id, count))
    == points.won_after(db, id, player_id, count)

  if count == 0 { return }
  steps_add_up(db, id, steps, player_id, count - 1)
  if steps.find_where(step => step.number == count) is some(at) {
    sum_differs_at(steps, at, it => points_by(it, count), it => points_by(it, count - 1))
    sum_differs_at(
      steps,
      at,
      it => own_points_by(it, player_id, count),
      it => own_points_by(it, player_id, count - 1),
    )
  }
}

spec fn points_by(step: Step, count: Int) -> Int {
  if step.number <= count { step.points } else { 0 }
}

spec fn own_points_by(step: Step, player_id: Text, count: Int) -> Int {
  if step.finder_id == player_id { points_by(step, count) } else { 0 }
}

// These tests break each rule in `State.rules` on purpose. The mutations never do, so nothing else
// would notice if a rule were weakened or removed.

import ../share/moves { left, right }

const pearl = Puzzle {
  poster_id: "hana",
  chain: "OWWOWO",
  title: "Pearl",
  posted_at: Moment.epoch(),
  closes_at: Moment.epoch() + 1h,
}

const ivos_pearl = Puzzle { ..pearl, handed_to: "ivo", hand_overs: 1 }

const anns_shape = Shape {
  parent: 0,
  path: "ESWWW",
  contacts: 1,
  is_record: true,
  finder_id: "ann",
  published_at: Moment.epoch(),
}

const bos_shape = Shape { ..anns_shape, parent: 1, path: "ESWWN", contacts: 2, finder_id: "bo" }
const bos_tie = Shape { ..bos_shape, path: "ESWSS", contacts: 1, is_record: false }

// Hana has posted the puzzle "pearl", which closes an hour after the epoch, and Ann has found a
// shape with one contact. Cy has a name.
fn after_anns_shape() -> State {
  var db = State {}
  db.names.insert("cy", "Cy")
  db.puzzles.insert("pearl", pearl)
  force_shape(edit db, 1, anns_shape)
  db
}

// Returns the rule that this edit breaks, if any.
fn broken_rule(
  user_id: Str,
  role: Role,
  late_by: Duration = 0s,
  make_edit: fn(edit State),
) -> Text? {
  before = after_anns_shape()
  var after = copy before, tx = saved_state.fake_tx(user_id, Moment.epoch() + late_by, role.rank())
  make_edit(edit after)
  saved_state.run_rules(before, after, edit tx)
  tx.broken_rule.map(rule => "{rule.text()}")
}

// Saves a shape with none of the checks that publishing makes.
fn force_shape(edit db: State, number: Int, shape: Shape) {
  db.shapes.put(("pearl", number), shape)
  if shape.is_record { db.leaders.put("pearl", number) }
  fold = folds.read(pearl.chain, shape.path) else return
  key = (Text("pearl"), signature(pearl.chain, fold.steps))
  if not db.discoveries.has(key) { db.discoveries.put(key, number) }
}

fn broken_by_bo(shape: Shape) -> Text? {
  broken_rule("bo", :player, db => force_shape(edit db, 2, shape))
}

test "only a host can set someone else's name" {
  expect broken_rule("ann", :player, db => db.names.put("ann", "Ann")) is none
  expect broken_rule("bo", :player, db => db.names.put("ann", "Ann")) is not none
  expect broken_rule("bo", :host, db => db.names.put("ann", "Ann")) is none
}

test "only an admin renames someone else who has joined" {
  expect broken_rule("cy", :player, db => db.names.put("cy", "Fox")) is none
  expect broken_rule("bo", :admin, db => db.names.put("cy", "Fox")) is none
  expect broken_rule("bo", :host, db => db.names.put("cy", "Fox"))
    == "only an admin renames someone else who has joined"
}

test "nobody takes a name that another account has, even an admin" {
  expect broken_rule("bo", :admin, db => {
    db.names.put("ann", "Ann Lee")
    db.names.put("bo", each("Ann Lee", "annlee"))
  }) == "nobody takes a name that another account has"
}

test "a new name or title can be read" {
  (rule, untitled) = ("a new name or title can be read", Puzzle { ..pearl, title: "\u{3164}" })
  expect broken_rule("ann", :player, db => db.names.put("ann", "\u{3164}")) == rule
  expect broken_rule("hana", :host, db => db.puzzles.put("pearl", untitled)) == rule
}

test "only a host posts a puzzle, and only in their own name" {
  another = Puzzle { ..pearl, chain: "OWWO" }
  expect broken_rule("hana", :host, db => db.puzzles.put("new", another)) is none
  expect broken_rule("hana", :player, db => db.puzzles.put("new", another)) is not none
  expect broken_rule("bo", :admin, db => db.puzzles.put("new", another)) is not none
  for_bo = Puzzle { ..another, handed_to: "bo" }
  expect broken_rule(each("hana", "bo"), :admin, db => db.puzzles.put("new", for_bo)) is not none
}

test "only its host or an admin changes a puzzle" {
  renamed = Puzzle { ..pearl, title: "Opal" }
  expect broken_rule("hana", :host, db => db.puzzles.put("pearl", renamed)) is none
  expect broken_rule("bo", :admin, db => db.puzzles.put("pearl", renamed)) is none
  expect broken_rule("bo", :host, db => db.puzzles.put("pearl", renamed)) is not none
  expect broken_rule("hana", :player, db => db.puzzles.put("pearl", renamed)) is not none
}

test "once a puzzle is handed over, its new host may change it, and its poster may not" {
  var before = after_anns_shape()
  before.puzzles.put("pearl", ivos_pearl)
  var after = copy before
  _ = after.puzzles.update("pearl", puzzle => { puzzle.title = "Opal" })
  expect only_hosts_manage(before, after, "ivo", Role.host.rank())
  expect not only_hosts_manage(before, after, "hana", Role.host.rank())
}

// A fake change has no members, so the rest of the rule is tried on a member alone.
test "a puzzle is only handed to a host or an admin who has joined and isn't disabled" {
  expect broken_rule("hana", :admin, db => db.puzzles.put("pearl", ivos_pearl))
    == "a puzzle is only handed to a host or an admin who has joined and isn't disabled"

  ivo = members.Member { id: "ivo", name: "", role: each(Role.host, Role.admin).rank() }
  expect can_host(ivo)
  expect not can_host(members.Member { ..ivo, role: Role.player.rank() })
  expect not can_host(members.Member { ..ivo, invited: true })
  expect not can_host(members.Member { ..ivo, disabled: true })
}

fn is_counted(next: Puzzle) -> Bool {
  var after = after_anns_shape()
  after.puzzles.put("pearl", next)
  hand_overs_are_counted(after_anns_shape(), after)
}

test "each hand-over is counted, and changes nothing else in its puzzle" {
  expect broken_rule("hana", :host, db => db.puzzles.put("pearl", Puzzle {
    ..pearl,
    hand_overs: 1,
  })) == "each hand-over is counted, and changes nothing else in its puzzle"

  expect is_counted(ivos_pearl)
  expect not is_counted(Puzzle { ..ivos_pearl, hand_overs: 0 })
  expect not is_counted(Puzzle { ..ivos_pearl, closes_at: none })
}

test "a puzzle keeps its chain, its poster and its shapes" {
  rule = "a puzzle keeps its chain, its poster and its shapes"
  changed = each(Puzzle { ..pearl, chain: "OOOOOO" }, Puzzle { ..pearl, poster_id: "bo" })
  expect broken_rule("hana", :admin, db => db.puzzles.put("pearl", changed)) == rule
  expect broken_rule("hana", :admin, db => db.puzzles.remove("pearl")) == rule
}

test "an honest shape breaks no rule" { expect broken_by_bo(each(bos_shape, bos_tie)) is none }

test "a discovery is never changed or removed, even by an admin" {
  rule = "a discovery is never changed or removed"
  stolen = Shape { ..anns_shape, finder_id: "bo" }
  expect broken_rule("bo", :admin, db => db.shapes.put(("pearl", 1), stolen)) == rule
  expect broken_rule("bo", :admin, db => db.shapes.remove(("pearl", 1))) == rule
  expect broken_rule("bo", :admin, db => db.discoveries.remove(db.discoveries.all().keys()[0]))
    == rule
}

test "nobody publishes in another's name" {
  expect broken_by_bo(Shape { ..bos_shape, finder_id: "cy" })
    == "nobody publishes in another's name"
}

test "a shape is a fold of its chain, with the right count" {
  unsound = each(
    Shape { ..bos_shape, contacts: 3 },
    Shape { ..bos_shape, path: "ESWNN" },
    Shape { ..bos_shape, path: "ESWWNN" },
  )
  expect broken_by_bo(unsound) == "a shape is a fold of its chain, with the right count"
}

test "a copy of a known shape is never published" {
  rule = "a copy of a known shape is never published"
  expect broken_by_bo(Shape { ..bos_tie, path: each("ESWWW", "SWNNN", "ENWWW") }) == rule
  expect broken_by_bo(Shape { ..bos_tie, path: "SSSSS", contacts: 0 }) == rule
}

test "a shape comes from an earlier one" {
  expect broken_by_bo(Shape { ..bos_shape, parent: each(-1, 2, 3) })
    == "a shape comes from an earlier one"
}

test "a shape's moves never change once it's published, even if it had none" {
  rule = "a shape's moves never change once it's published"
  expect broken_rule("ann", :admin, db => db.moves.put(("pearl", 1), [left(2)])) == rule

  var before = after_anns_shape()
  before.moves.put(("pearl", 1), [left(2)])
  var after = copy before
  if each(true, false) { after.moves.clear() } else { after.moves.put(("pearl", 1), [right(2)]) }
  expect not moves_stay(before, after)
}

fn broken_by_moves(number: Int, moves: List<Move>) -> Text? {
  broken_rule("bo", :player, db => {
    force_shape(edit db, 2, bos_shape)
    db.moves.put(("pearl", number), moves)
  })
}

test "a shape's moves lead to it from its parent" {
  rule = "a shape's moves lead to it from its parent"
  expect broken_by_moves(2, [right(5)]) is none
  expect broken_by_moves(2, [left(5)]) == rule
  expect broken_by_moves(2, [right(5), right(6)]) == rule
  expect broken_by_moves(2, List.filled(301, right(5))) == rule
  expect broken_by_moves(3, [right(5)]) == rule
}

test "nothing is published to a closed puzzle" {
  expect broken_rule("bo", :player, late_by: 1h, db => force_shape(edit db, 2, bos_shape))
    == "nothing is published to a closed puzzle"
}

test "the best shape is the first with the most contacts" {
  rule = "the best shape is the first with the most contacts"
  expect broken_by_bo(Shape { ..bos_tie, is_record: true }) == rule
  expect broken_by_bo(Shape { ..bos_shape, is_record: false }) == rule
  expect broken_rule("bo", :admin, db => db.leaders.remove("pearl")) == rule
}

test "a puzzle's shapes are numbered with no holes" {
  expect broken_rule("bo", :player, db => force_shape(edit db, 3, bos_shape))
    == "a puzzle's shapes are numbered with no holes"
}

test "a signature is only filed with its shape" {
  (puzzle_id, number) = each(("pearl", 2), ("pearl", 1), ("pearl", 0), ("nothing", 1))
  expect broken_rule("bo", :admin, db => db.discoveries.put((puzzle_id, "LLAL"), number))
    == "a signature is only filed with its shape"
}

// ## The rows that a release starts with

fn is_valid_after(make_edit: fn(edit State)) -> Bool {
  var db = after_anns_shape()
  make_edit(edit db)
  db.has_valid_rows()
}

test "honest rows are valid" {
  expect State {}.has_valid_rows()
  expect is_valid_after(db => force_shape(edit db, 2, each(bos_shape, bos_tie)))
}

test "rows aren't valid with a hole, a missing parent or a missing puzzle" {
  expect not is_valid_after(db => force_shape(edit db, each(-1, 0, 3), bos_tie))
  expect not is_valid_after(db => force_shape(edit db, 2, Shape { ..bos_tie, parent: each(-1, 2) }))
  expect not is_valid_after(db => db.puzzles.remove("pearl"))
}

test "rows aren't valid unless each shape has a signature of its own, and no other is filed" {
  expect not is_valid_after(db => force_shape(edit db, 2, Shape {
    ..bos_tie,
    path: each("SWNNN", "ESWNN"),
  }))

  expect not is_valid_after(db => db.discoveries.clear())
  expect not is_valid_after(db => db.discoveries.put(("pearl", "LLAL"), each(1, 2)))
}

test "rows aren't valid unless the first shape with the most contacts leads" {
  expect not is_valid_after(db => force_shape(edit db, 2, Shape { ..bos_shape, is_record: false }))
  expect not is_valid_after(db => force_shape(edit db, 2, Shape { ..bos_tie, is_record: true }))
  expect not is_valid_after(db => db.leaders.put(each("pearl", "nothing"), 2))
}

test "rows aren't valid unless just the shapes that beat all before them are marked as records" {
  (unmarked, marked) =
    (Shape { ..anns_shape, is_record: false }, Shape { ..bos_tie, is_record: true })
  (number, shape) = each((1, unmarked), (2, marked))
  expect not is_valid_after(db => {
    force_shape(edit db, 2, bos_tie)
    force_shape(edit db, 3, bos_shape)
    db.shapes.put(("pearl", number), shape)
  })
}

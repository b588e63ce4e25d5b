// These tests break each rule in `State.rules` on purpose. The mutations never do, so nothing else
// would notice if a rule were weakened or removed.

const pearl = Puzzle { host_id: "hana", chain: "OWWOWO", title: "Pearl" }

// Returns the rule that this edit breaks, if any. Beforehand, Hana has posted the puzzle "pearl".
fn broken_rule(user_id: Str, role: Role, make_edit: fn(edit State)) -> Text? {
  var before = State {}
  before.puzzles.insert("pearl", pearl)
  var after = copy before, tx = saved_state.fake_tx(user_id, Moment.epoch(), role.rank())
  make_edit(edit after)
  saved_state.run_rules(before, after, edit tx)
  tx.broken_rule.map(rule => "{rule.text()}")
}

test "only a host can set someone else's name" {
  expect broken_rule("ann", :player, db => db.names.put("ann", "Ann")) is none
  expect broken_rule("bo", :player, db => db.names.put("ann", "Ann")) is not none
  expect broken_rule("bo", :host, db => db.names.put("ann", "Ann")) is none
}

test "only a host posts a puzzle, and only in their own name" {
  another = Puzzle { ..pearl, chain: "OWWO" }
  expect broken_rule("hana", :host, db => db.puzzles.put("new", another)) is none
  expect broken_rule("hana", :player, db => db.puzzles.put("new", another)) is not none
  expect broken_rule("bo", :admin, db => db.puzzles.put("new", another)) is not none
}

test "only its host or an admin changes a puzzle" {
  renamed = Puzzle { ..pearl, title: "Opal" }
  expect broken_rule("hana", :host, db => db.puzzles.put("pearl", renamed)) is none
  expect broken_rule("bo", :admin, db => db.puzzles.put("pearl", renamed)) is none
  expect broken_rule("bo", :host, db => db.puzzles.put("pearl", renamed)) is not none
  expect broken_rule("hana", :player, db => db.puzzles.put("pearl", renamed)) is not none
}

test "a puzzle keeps its chain and its host" {
  changed = each(Puzzle { ..pearl, chain: "OOOOOO" }, Puzzle { ..pearl, host_id: "bo" })
  expect broken_rule("hana", :admin, db => db.puzzles.put("pearl", changed))
    == "a puzzle keeps its chain and its host"
}

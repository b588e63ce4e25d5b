// The rules that every change has to follow, whichever mutation, job or sign-up made it. If one is
// broken, nothing is saved, and `stet prove` shows that no mutation can break one that says
// `keeps_rule`. state.tests breaks each on purpose.
part of state

pub State is saved_state.Stored {
  keeps_members = true
  keeps_jobs = true
  staff_role = Role.host.rank()  // The lowest rank for an export that takes `Staff`.

  fn rules(before: State, after: State, edit tx: saved_state.Tx) {
    kept_names = tx.keeps_rule(
      "only a host can set someone else's name",
      only_hosts_name_others(before, after, tx.user_id, tx.role),
    )
    proved require kept_names

    // This one is only guarded, since a proof can't tell whom the library lets a host invite again.
    tx.guard_rule(
      "only an admin renames someone else who has joined",
      only_admins_rename_members(before, after, tx),
    )

    kept_own_names = tx.keeps_rule(
      "nobody takes a name that another account has",
      names_are_not_taken(before, after),
    )
    proved require kept_own_names

    kept_words = tx.keeps_rule("a new name or title can be read", words_are_legible(before, after))
    proved require kept_words

    kept_hosts = tx.keeps_rule(
      "only a host posts a puzzle, and only its present host or an admin changes it",
      only_hosts_manage(before, after, tx.user_id, tx.role),
    )
    proved require kept_hosts

    kept_chains = tx.keeps_rule(
      "a puzzle keeps its chain, its poster and its shapes",
      puzzles_stay(before, after),
    )
    proved require kept_chains

    kept_new_hosts = tx.keeps_rule(
      "a puzzle is only handed to a host or an admin who has joined and isn't disabled",
      new_hosts_can_host(before, after, tx.members),
    )
    proved require kept_new_hosts

    kept_hand_overs = tx.keeps_rule(
      "each hand-over is counted, and changes nothing else in its puzzle",
      hand_overs_are_counted(before, after),
    )
    proved require kept_hand_overs

    kept_history =
      tx.keeps_rule("a discovery is never changed or removed", discoveries_stay(before, after))
    proved require kept_history

    kept_finders = tx.keeps_rule(
      "nobody publishes in another's name",
      finders_are_callers(before, after, tx.user_id),
    )
    proved require kept_finders

    kept_folds = tx.keeps_rule(
      "a shape is a fold of its chain, with the right count",
      shapes_are_sound(before, after),
    )
    proved require kept_folds

    kept_originals =
      tx.keeps_rule("a copy of a known shape is never published", shapes_are_new(before, after))
    proved require kept_originals

    kept_parents =
      tx.keeps_rule("a shape comes from an earlier one", parents_come_first(before, after))
    proved require kept_parents

    kept_old_moves =
      tx.keeps_rule("a shape's moves never change once it's published", moves_stay(before, after))
    proved require kept_old_moves

    kept_new_moves = tx.keeps_rule(
      "a shape's moves lead to it from its parent",
      moves_lead_to_shapes(before, after),
    )
    proved require kept_new_moves

    kept_deadlines = tx.keeps_rule(
      "nothing is published to a closed puzzle",
      puzzles_were_open(before, after, tx.now),
    )
    proved require kept_deadlines

    kept_best = tx.keeps_rule(
      "the best shape is the first with the most contacts",
      best_is_first_and_highest(before, after),
    )
    proved require kept_best

    kept_numbers =
      tx.keeps_rule("a puzzle's shapes are numbered with no holes", numbers_run_on(before, after))
    proved require kept_numbers

    kept_signatures = tx.keeps_rule(
      "a signature is only filed with its shape",
      signatures_have_shapes(before, after),
    )
    proved require kept_signatures

    // Only a test skips the proof, to break a rule on purpose.
    if not tx.skips_proof {
      proved require if before.is_valid() { after.is_valid() }
    }
  }

  // A new release also tests these on the rows that it starts with.
  fn invariants(before: State, after: State, edit checks: saved_state.Checks) {
    // At a start, `before` is empty. Later changes are proved, so they needn't test every row.
    if before.shapes.size() == 0 {
      checks.guard_rule("every saved count is right", shapes_are_sound(before, after))
      checks.guard_rule("all saved moves lead to their shapes", moves_lead_to_shapes(before, after))
      checks.guard_rule("the saved rows agree with one another", after.has_valid_rows())
    }

    proved require if before.is_valid() and checks.have_passed() { after.is_valid() }
  }
}

// ## People and puzzles

fn only_hosts_name_others(before: State, after: State, user_id: Str, role: Int) -> Bool {
  role >= Role.host.rank() or after.names.all_changes(before.names, (id, _, _) => id == user_id)
}

fn only_admins_rename_members(before: State, after: State, tx: saved_state.Tx) -> Bool {
  tx.role >= Role.admin.rank()
    or after.names.all_changes(before.names, (id, old_name, new_name) => {
      old_name is none
        or new_name is none
        or id == tx.user_id
        or tx.members.get(id)?.invited == true
    })
}

// An account that respells its name isn't taking one.
fn names_are_not_taken(before: State, after: State) -> Bool {
  after.names.all_changes(before.names, (_, old_name, new_name) => {
    key = key_of(new_name else return true)
    (old_name is some(previous) and key_of(previous) == key)
      or after.names.count_by(it => it.name_key, key) <= 1
  })
}

fn words_are_legible(before: State, after: State) -> Bool {
  after.names.all_new_values(before.names, name => name, name => is_legible(name))
    and after.puzzles.all_new_values(
      before.puzzles,
      puzzle => puzzle.title,
      title => is_legible(title),
    )
}

fn only_hosts_manage(before: State, after: State, user_id: Str, role: Int) -> Bool {
  is_host = role >= Role.host.rank()
  after.puzzles.all_changes(before.puzzles, (_, old_puzzle, new_puzzle) => {
    previous = old_puzzle
      else return is_host and new_puzzle?.poster_id == user_id and new_puzzle?.host_id() == user_id
    role >= Role.admin.rank() or (is_host and previous.host_id() == user_id)
  })
}

fn puzzles_stay(before: State, after: State) -> Bool {
  after.puzzles.all_changes(before.puzzles, (id, old_puzzle, new_puzzle) => {
    previous = old_puzzle else return true
    next = new_puzzle else return after.shapes.count_under(id) == 0
    next.chain == previous.chain and next.poster_id == previous.poster_id
  })
}

fn new_hosts_can_host(before: State, after: State, everyone: members.Members) -> Bool {
  after.puzzles.all_changes(before.puzzles, (_, old_puzzle, new_puzzle) => {
    (some(previous), some(next)) = (old_puzzle, new_puzzle) else return true
    next.host_id() == previous.host_id()
      or (everyone.get(next.host_id()) is some(member) and can_host(member))
  })
}

fn can_host(member: members.Member) -> Bool {
  member.role >= Role.host.rank() and not member.invited and not member.disabled
}

// The count is how a choice that was made before a hand-over gets refused.
fn hand_overs_are_counted(before: State, after: State) -> Bool {
  after.puzzles.all_changes(before.puzzles, (_, old_puzzle, new_puzzle) => {
    (some(previous), some(next)) = (old_puzzle, new_puzzle) else return true
    if next.host_id() == previous.host_id() { return next.hand_overs == previous.hand_overs }
    next.hand_overs > previous.hand_overs
      and next == Puzzle { ..previous, handed_to: next.handed_to, hand_overs: next.hand_overs }
  })
}

// ## Shapes

fn discoveries_stay(before: State, after: State) -> Bool {
  after.shapes.all_old_rows(before.shapes, _ => false)
    and after.discoveries.all_old_rows(before.discoveries, _ => false)
}

fn finders_are_callers(before: State, after: State, user_id: Str) -> Bool {
  after.shapes.all_new_values(before.shapes, shape => shape.finder_id, id => id == user_id)
}

fn shapes_are_sound(before: State, after: State) -> Bool {
  after.shapes.all_changes(before.shapes, (key, _, new_shape) => {
    shape = new_shape else return true
    chain = after.puzzles.get(key.0)?.chain else return false
    folds.read(chain, shape.path) is some(fold) and shape.contacts == fold.contacts(chain).size
  })
}

// Each shape has to be filed under its signature, where there's only room for one.
fn shapes_are_new(before: State, after: State) -> Bool {
  after.shapes.all_changes(before.shapes, (key, _, new_shape) => {
    (puzzle_id, number) = key
    shape = new_shape else return true
    chain = after.puzzles.get(puzzle_id)?.chain else return false
    fold = folds.read(chain, shape.path) else return false
    not fold.is_straight()
      and after.discoveries.get((puzzle_id, signature(chain, fold.steps))) == number
  })
}

// No shape is removed, so a number that's within their count is the next one.
fn numbers_run_on(before: State, after: State) -> Bool {
  after.shapes.all_changes(before.shapes, (key, _, _) => {
    (puzzle_id, number) = key
    1 <= number <= after.shapes.count_under(puzzle_id)
  })
}

// A stray signature would block its shape for good.
fn signatures_have_shapes(before: State, after: State) -> Bool {
  after.discoveries.all_changes(before.discoveries, (key, _, new_number) => {
    (puzzle_id, filed) = key
    number = new_number else return true
    chain = after.puzzles.get(puzzle_id)?.chain else return false
    shape = after.shapes.get((puzzle_id, number)) else return false
    folds.read(chain, shape.path) is some(fold) and signature(chain, fold.steps) == filed
  })
}

fn parents_come_first(before: State, after: State) -> Bool {
  after.shapes.all_changes(before.shapes, (key, _, new_shape) => {
    (puzzle_id, number) = key
    parent = new_shape?.parent else return true
    parent < number and (parent == 0 or before.shapes.has((puzzle_id, parent)))
  })
}

fn moves_stay(before: State, after: State) -> Bool {
  after.moves.all_changes(
    before.moves,
    (key, old_moves, _) => old_moves is none and not before.shapes.has(key),
  )
}

fn moves_lead_to_shapes(before: State, after: State) -> Bool {
  after.moves.all_changes(before.moves, (key, _, new_moves) => {
    (puzzle_id, number) = key
    moves = new_moves else return true
    parent = after.shapes.get(key)?.parent else return false
    start = after.fold_of(puzzle_id, parent) else return false
    fold = after.fold_of(puzzle_id, number) else return false
    moves.size <= most_moves and stages_of(start, moves).get(moves.size) == fold
  })
}

fn puzzles_were_open(before: State, after: State, now: Moment) -> Bool {
  after.shapes.all_changes(before.shapes, (key, _, _) => {
    before.puzzles.get(key.0) is some(puzzle) and puzzle.is_open(now)
  })
}

// A new shape takes the lead if it beats the best, and the lead never changes in any other way.
fn best_is_first_and_highest(before: State, after: State) -> Bool {
  records_lead = after.shapes.all_changes(before.shapes, (key, _, new_shape) => {
    (puzzle_id, number) = key
    shape = new_shape else return true
    shape.is_record == (shape.contacts > before.best_contacts(puzzle_id))
      and (not shape.is_record or after.best_number(puzzle_id) == number)
  })

  records_lead and after.leaders.all_changes(before.leaders, (puzzle_id, _, _) => {
    after.best_contacts(puzzle_id) > before.best_contacts(puzzle_id)
  })
}

// How the saved rows agree with one another. Every change is proved to keep a state valid, and a
// new release tests that its rows are before it starts.
part of state

pub spec fn State.is_valid(self) -> Bool {
  @has_no_holes()
    and @has_sound_shapes()
    and @has_no_stray_signatures()
    and @has_true_leaders()
    and @has_true_records()
}

pub proof fn a_new_state_is_valid() { claim State {}.is_valid() }

// A puzzle's shapes have just the numbers from 1 up to their count.
pub spec fn State.has_no_holes(self) -> Bool {
  every id: Text {
    every number: Int {
      (@shapes.row((id, number)) is not none) == (1 <= number <= @shapes.count_in(:under(id)))
    }
  }
}

pub spec fn State.has_sound_shapes(self) -> Bool {
  every key: ShapeKey { @is_sound(key) }
}

// A shape is a fold of its chain, comes from an earlier one, and is filed under its signature. It
// has fewer contacts than the best, or else came no sooner.
pub spec fn State.is_sound(self, key: ShapeKey) -> Bool {
  (id, number) = key
  shape = @shapes.row(key) else return true
  chain = @puzzles.row(id)?.chain else return false
  most = @best_contacts(id)
  folds.is_sound(chain, shape.path)
    and 0 <= shape.parent < number
    and (every filed: Signature {
      if filed.bytes == signature_of(chain, shape.path) { @discoveries.row((id, filed)) == number }
    })
    and (shape.contacts < most or (shape.contacts == most and number >= @best_number(id)))
}

pub spec fn State.has_no_stray_signatures(self) -> Bool {
  every key: (Text, Signature) { @has_its_shape(key) }
}

pub spec fn State.has_its_shape(self, key: (Text, Signature)) -> Bool {
  (id, filed) = key
  number = @discoveries.row(key) else return true
  chain = @puzzles.row(id)?.chain else return false
  @shapes.row((id, number)) is some(shape) and filed.bytes == signature_of(chain, shape.path)
}

pub spec fn State.has_true_leaders(self) -> Bool {
  every id: Text {
    if @leaders.row(id) is some(number) {
      @shapes.row((id, number)) is some(best) and best.contacts > 0
    }
  }
}

// A shape is marked as a record just when it has a contact, and more than each earlier shape.
pub spec fn State.has_true_records(self) -> Bool {
  every key: ShapeKey { @is_truly_marked(key) }
}

pub spec fn State.is_truly_marked(self, key: ShapeKey) -> Bool {
  (id, number) = key
  shape = @shapes.row(key) else return true
  shape.is_record
    == (shape.contacts > 0 and every earlier: Int {
      if earlier < number and @shapes.row((id, earlier)) is some(other) {
        other.contacts < shape.contacts
      }
    })
}

// ## Testing every row

fn State.has_valid_rows(self) -> Bool {
  claim result == @is_valid()

  @check_shapes()
    and @check_signatures()
    and @check_leaders()
    and @check_numbers()
    and @check_records()
}

fn State.check_shapes(self) -> Bool {
  claim result == @has_sound_shapes()

  for row in @shapes.all() {
    if not @check_shape(row.key()) { return false }
  }

  true
}

fn State.check_shape(self, key: ShapeKey) -> Bool {
  claim result == @is_sound(key)

  (id, number) = key
  shape = @shapes.get(key) else return true
  filed = @signature_at(key) else return false
  most = @best_contacts(id)
  0 <= shape.parent < number
    and @discoveries.get((id, filed)) == number
    and (shape.contacts < most or (shape.contacts == most and number >= @best_number(id)))
}

fn State.check_signatures(self) -> Bool {
  proved require @has_sound_shapes()
  claim result == @has_no_stray_signatures()

  for row in @discoveries.all() {
    (id, filed) = row.key()
    if @signature_at((id, row.value())) != filed { return false }
  }

  true
}

fn State.check_leaders(self) -> Bool {
  claim result == @has_true_leaders()

  @leaders.all().to_list().all(key => @shapes.get(key) is some(best) and best.contacts > 0)
}

fn State.check_numbers(self) -> Bool {
  proved require @has_sound_shapes()
  claim result == @has_no_holes()

  ids = @puzzles.all().keys()
  for done, id in ids {
    invariant every i in 0..done {
      every number: Int {
        (@shapes.row((ids[i], number)) is not none)
          == (1 <= number <= @shapes.count_in(:under(ids[i])))
      }
    }

    keys = @shapes.keys_in(:under(id))
    if not keys.all(key => 1 <= key.1 <= keys.size) { return false }

    // No two shapes have one number, so that leaves no room for a hole.
    proof pigeonhole_in_range(keys, key => key.1, 1, keys.size + 1)
  }

  true
}

fn State.check_records(self) -> Bool {
  proved require @has_sound_shapes() and @has_no_holes()
  claim result == @has_true_records()

  @puzzles.all().keys().all(id => @check_records_in(id))
}

fn State.check_records_in(self, id: Text) -> Bool {
  proved require @has_no_holes()
  claim result == every number: Int { @is_truly_marked((id, number)) }

  var best = 0
  for number in 1..=@shapes.count_under(id) {
    invariant every earlier in 1..number { @is_truly_marked((id, earlier)) }
    invariant best >= 0 and every earlier in 1..number {
      @shapes.row((id, earlier)) is some(it) and it.contacts <= best
    }

    invariant best == 0 or any earlier in 1..number { @shapes.row((id, earlier))?.contacts == best }

    shape = @shapes.get((id, number)) else panic("the numbers have no holes")
    if shape.is_record != (shape.contacts > best) { return false }
    best = max(best, shape.contacts)
  }

  true
}

// Works out a saved shape's signature afresh. It's none unless that's a fold of its chain.
fn State.signature_at(self, key: ShapeKey) -> Signature? {
  claim match (@puzzles.row(key.0), @shapes.row(key)) {
    (some(puzzle), some(shape)) if folds.is_sound(puzzle.chain, shape.path) =>
      result is some(filed) and filed.bytes == signature_of(puzzle.chain, shape.path)
    else => result is none
  }

  (chain, path) = (try @puzzles.get(key.0)?.chain, try @shapes.get(key)?.path)
  fold = try folds.read(chain, path)
  proof signatures.signatures_follow_paths(chain, path, fold.steps)
  signature(chain, fold.steps)
}

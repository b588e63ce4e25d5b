// When a shape has to be accepted, in terms of what it looks like and not of signatures.
part of shapes

spec fn is_new(db: State, puzzle_id: Text, path: Str) -> Bool {
  require puzzle_id.size <= Size.max_items()

  not is_line(path) and every number: Int { not looks_like(db, (puzzle_id, number), path) }
}

spec fn is_line(path: Str) -> Bool {
  every letter in path.bytes { letter == path[0] }
}

spec fn looks_like(db: State, key: ShapeKey, path: Str) -> Bool {
  chain = db.puzzles.row(key.0)?.chain else return false
  db.shapes.row(key) is some(shape) and is_same_shape(chain, shape.path, path)
}

// Whether the moves end at exactly this fold, if they're played from the parent as it was saved.
spec fn lead_to(db: State, parent: ShapeKey, moves: [Move], fold: Fold) -> Bool {
  chain = db.puzzles.row(parent.0)?.chain else return false
  start = if db.shapes.row(parent) is some(shape) {
    folds.read(chain, shape.path)
  } else {
    some(folds.straight(chain))
  }

  start is some(first) and fold_after(first, moves, moves.size) == fold
}

proof fn signatures_find_likenesses(db: State, puzzle_id: Text, chain: Str, path: Str) {
  require puzzle_id.size <= Size.max_items()
  require db.puzzles.row(puzzle_id)?.chain == chain, folds.is_sound(chain, path)
  claim every number: Int {
    if db.is_valid() {
      looks_like(db, (puzzle_id, number), path)
        == (db.shapes.row((puzzle_id, number)) is some(shape)
          and signature_of(chain, shape.path) == signature_of(chain, path))
    }
  } by {
    if db.shapes.row((puzzle_id, number)) is some(shape) {
      prove db.is_sound((puzzle_id, number))
      signatures.signatures_tell_shapes_apart(chain, shape.path, path)
    }
  }
}

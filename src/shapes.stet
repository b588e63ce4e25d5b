// Publishing a shape.
part shape_claims

import calls
import server/backend { Tx, User }
import ../share/direction { isolated }
import ../share/folds
import ../share/folds { Fold }
import ../share/likeness { is_same_shape }
import ../share/moves { Move, fold_after, most_moves, stages_of }
import ../share/signatures
import ../share/signatures { signature, signature_of }
import ./access
import ./account
import ./state { Shape, ShapeKey, State }

// This keeps one player from burying a family tree. A record is welcome however many they have.
const most_shapes_each = 200

pub data Published { number: Int, is_record: Bool }

// The page sends only the path and any moves. The contacts are counted, and the moves played, here.
export mutation publish(
  user: User,
  edit db: State,
  edit tx: Tx,
  puzzle_id: Text,
  parent: Int,
  path: Text,
  moves: List<Move> = [],
) -> Published {
  // A new, sound shape is accepted. The limits are written out, so that a slip in one is caught.
  spec was = old db
  claim if was.is_valid() {
    succeeds
      == (was.puzzles.get(puzzle_id) is some(puzzle)
        and puzzle.is_open(old tx.now)
        and 0 <= parent <= was.shapes.count_under(puzzle_id)
        and folds.read(puzzle.chain, path) is some(fold)
        and is_new(was, puzzle_id, path)
        and (moves.is_empty()
          or (moves.size <= 300 and lead_to(was, (puzzle_id, parent), moves, fold)))
        and (fold.contacts(puzzle.chain).size > was.best_contacts(puzzle_id)
          or was.shapes.rows_with(it => it.finder_and_puzzle, (old tx.user_id, puzzle_id)).size()
            < 200))
  }

  // What's saved is what was sent.
  claim if succeeds {
    db.shapes.get((puzzle_id, result.number)) is some(saved)
      and (saved.parent, saved.path, saved.is_record) == (parent, path, result.is_record)
  }

  claim if succeeds and not moves.is_empty() { db.moves.get((puzzle_id, result.number)) == moves }

  puzzle = access.puzzle(db, puzzle_id)
  if not puzzle.is_open(tx.now) {
    fail calls.forbidden("This puzzle has closed, so it takes no more shapes.")
  }

  number = db.shapes.count_under(puzzle_id) + 1
  if parent >= number or not db.has_shape(puzzle_id, parent) {
    fail calls.not_found("The shape that you started from isn't in this puzzle.")
  }

  fold = read_fold(puzzle.chain, path)
  if find_original(db, puzzle_id, puzzle.chain, path, fold) is some(original) {
    fail calls.invalid(copy_notice(db, user, puzzle_id, original))
  }

  if not moves.is_empty() {
    check_moves(db.fold_of(puzzle_id, parent) else panic("a saved shape is a fold"), moves, fold)
  }

  contacts = fold.contacts(puzzle.chain).size
  is_record = contacts > db.best_contacts(puzzle_id)
  if not is_record { check_room(db, tx.user_id, puzzle_id) }

  proof signatures.signatures_follow_paths(puzzle.chain, path, fold.steps)
  shape = Shape { parent, path, contacts, is_record, finder_id: tx.user_id, published_at: tx.now }

  // The claims are about calls that return, so this rules out a panic at a number that's taken.
  prove if db.is_valid() { not db.shapes.has((puzzle_id, number)) }

  db.shapes.insert((puzzle_id, number), shape)
  if not moves.is_empty() { db.moves.insert((puzzle_id, number), moves) }
  db.discoveries.insert((puzzle_id, signature(puzzle.chain, fold.steps)), number)
  if is_record { db.leaders.put(puzzle_id, number) }

  // To beat the best is to beat every earlier shape, and a later shape can't make a mark wrong.
  prove if was.is_valid() { db.is_truly_marked((puzzle_id, number)) } by {
    if was.is_valid() {
      prove every key: ShapeKey { was.is_sound(key) }
      prove was.best_contacts(puzzle_id) == 0
        or (0 < was.best_number(puzzle_id) < number
          and db.shapes.row((puzzle_id, was.best_number(puzzle_id)))?.contacts
            == was.best_contacts(puzzle_id))
    }
  }

  prove every key: ShapeKey {
    if was.is_valid() { db.is_truly_marked(key) }
  } by {
    if was.is_valid() { prove was.is_truly_marked(key) }
  }

  Published { number, is_record }
}

// Says why this fold would be refused as a copy, or gives none if it's new.
export query known_as(user: User, db: State, puzzle_id: Text, path: Text) -> Text? {
  chain = access.puzzle(db, puzzle_id).chain
  original = try find_original(db, puzzle_id, chain, path, read_fold(chain, path))
  copy_notice(db, user, puzzle_id, original)
}

// Finds the number of the known shape that this fold is, or is a turned or mirrored copy of.
fn find_original(db: State, puzzle_id: Text, chain: Str, path: Str, fold: Fold) -> Int? {
  proved require db.puzzles.row(puzzle_id)?.chain == chain
  proved require folds.is_sound(chain, path) and folds.spells(path, fold.steps)

  // So a refusal names the true finder.
  claim if db.is_valid() {
    match result {
      none => is_new(db, puzzle_id, path)
      some(0) => is_line(path)
      some(number) => looks_like(db, (puzzle_id, number), path)
    }
  }

  proof signatures.signatures_follow_paths(chain, path, fold.steps)
  proof signatures_find_likenesses(db, puzzle_id, chain, path)
  if fold.is_straight() { return 0 }
  db.discoveries.get((puzzle_id, signature(chain, fold.steps)))
}

fn read_fold(chain: Str, path: Str) -> Fold {
  folds.read(chain, path)
    else fail calls.invalid("That isn't a fold of this chain. Each bead needs a place of its own.")
}

fn check_moves(start: Fold, moves: [Move], fold: Fold) {
  claim succeeds == (moves.size <= 300 and fold_after(start, moves, moves.size) == fold)

  if moves.size > most_moves {
    fail calls.invalid("A shape can't keep over {most_moves} moves. Publish it without them.")
  }

  stages = stages_of(start, moves)
  end = stages.get(moves.size) else fail calls.invalid("Move {stages.size} can't be made.")
  if end != fold { fail calls.invalid("Those moves don't end at this fold.") }
}

fn copy_notice(db: State, user: User, puzzle_id: Str, number: Int) -> Text {
  original = db.shapes.get((puzzle_id, number))
    else return "That's the straight chain, which everyone starts from."
  finder = if original.finder_id == user.id {
    "You"
  } else {
    isolated(account.name_of(db, original.finder_id))
  }

  "{finder} already found this, as shape {number}. Turned and mirrored copies count as the same shape."
}

fn check_room(db: State, user_id: Str, puzzle_id: Str) {
  if db.shapes.count_by(it => it.finder_and_puzzle, (user_id, puzzle_id)) >= most_shapes_each {
    fail calls.invalid(
      "You've published {most_shapes_each} shapes here, so your next has to beat the best."
    )
  }
}

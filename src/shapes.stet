// Publishing a shape.
import calls
import server/backend { Tx, User }
import ../share/folds
import ../share/folds { Fold }
import ../share/signatures
import ../share/signatures { signature }
import ./access
import ./account
import ./state { Shape, State }

// This keeps one player from burying a family tree. A record is welcome however many they have.
const most_shapes_each = 200

pub data Published { number: Int, is_record: Bool }

// The page sends only the path. Its contacts are counted here.
export mutation publish(
  user: User,
  edit db: State,
  edit tx: Tx,
  puzzle_id: Text,
  parent: Int,
  path: Text,
) -> Published {
  puzzle = access.puzzle(db, puzzle_id)
  if not puzzle.is_open(tx.now) {
    fail calls.forbidden("This puzzle has closed, so it takes no more shapes.")
  }

  number = db.shapes.count_under(puzzle_id) + 1
  if parent >= number or not db.has_shape(puzzle_id, parent) {
    fail calls.not_found("The shape that you started from isn't in this puzzle.")
  }

  fold = read_fold(puzzle.chain, path)
  proof signatures.signatures_follow_paths(puzzle.chain, path, fold.steps)
  if db.original_of(puzzle_id, puzzle.chain, fold) is some(original) {
    fail calls.invalid(copy_notice(db, user, puzzle_id, original))
  }

  contacts = fold.contacts(puzzle.chain).size
  is_record = contacts > db.best_contacts(puzzle_id)
  if not is_record { check_room(db, tx.user_id, puzzle_id) }

  shape = Shape { parent, path, contacts, is_record, finder_id: tx.user_id, published_at: tx.now }
  db.shapes.insert((puzzle_id, number), shape)
  db.discoveries.insert((puzzle_id, signature(puzzle.chain, fold.steps)), number)
  if is_record { db.leaders.put(puzzle_id, number) }
  Published { number, is_record }
}

// Says why this fold would be refused as a copy, or gives none if it's new.
export query known_as(user: User, db: State, puzzle_id: Text, path: Text) -> Text? {
  chain = access.puzzle(db, puzzle_id).chain
  original = try db.original_of(puzzle_id, chain, read_fold(chain, path))
  copy_notice(db, user, puzzle_id, original)
}

fn read_fold(chain: Str, path: Str) -> Fold {
  folds.read(chain, path)
    else fail calls.invalid("That isn't a fold of this chain. Each bead needs a place of its own.")
}

fn copy_notice(db: State, user: User, puzzle_id: Str, number: Int) -> Text {
  original = db.shapes.get((puzzle_id, number))
    else return "That's the straight chain, which everyone starts from."
  finder = if original.finder_id == user.id {
    "You"
  } else {
    account.name_of(db, original.finder_id)
  }

  "{finder} already found this, as shape {number}. Turned and mirrored copies count as the same shape."
}

fn check_room(db: State, user_id: Str, puzzle_id: Str) {
  if db.shapes.count_by(it => it.finder_and_puzzle, (user_id, puzzle_id)) >= most_shapes_each {
    fail calls.invalid(
      "You've published {most_shapes_each} shapes here, so your next has to beat the best."
    )
  }
}

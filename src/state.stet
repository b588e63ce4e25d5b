// What the server saves. Rows are held in memory, and each change is synced to a log on disk before
// the reply is sent. rules.stet has the rules that every change has to follow.
part rules
part invariants

import server/members
import server/saved_state
import server/store
import ../share/chains
import ../share/chains { Chain }
import ../share/folds
import ../share/folds { Fold }
import ../share/moves { Move, most_moves, stages_of }
import ../share/signatures
import ../share/signatures { Signature, signature, signature_of }
import ./legible { is_legible }
import ./names { key_of }
import ./roles { Role }

// A form shows the message that follows each `where`.
pub type UserName = Text
  where not it.is_blank() and it.char_count() <= 100, "Enter a name of up to 100 characters."

// This isn't a unique index, since accounts that were saved with one name still have to load.
pub data NameIndexes { name_key: store.Index<Text> }

pub NameIndexes is store.Indexes<Text, UserName> {
  fn add_keys(edit self, _id: Text, name: UserName) { @name_key.add(key_of(name)) }
}

pub type Title = Text
  where not it.is_blank() and it.char_count() <= 60, "Enter a title of up to 60 characters."

pub type Description = Text where it.char_count() <= 300, "Keep this to 300 characters."

// Credit goes by who posted a puzzle, and managing it by who hosts it now.
pub data Puzzle {
  poster_id: Text,
  chain: Chain,
  title: Title,
  description: Description = "",
  posted_at: Moment,
  closes_at: Moment? = none,
  handed_to: Text? = none,  // whoever got it in the latest hand-over
  hand_overs: Int = 0,
}

// Until puzzles could be handed over, the poster was called the host, and saved rows still have
// that name for the field. It isn't `host_id()`, which is someone else after a hand-over.
pub Puzzle is store.Row { poster_id as "host_id" }

// Whoever hosts it now.
pub fn Puzzle.host_id(self) -> Text { @handed_to else @poster_id }

pub fn Puzzle.is_open(self, now: Moment) -> Bool {
  claim result == (@closes_at is none or (@closes_at is some(end) and now < end))

  @closes_at.map(end => now < end) else true
}

pub data PuzzleIndexes { chain: store.Index<Text> }

pub PuzzleIndexes is store.Indexes<Text, Puzzle> {
  fn add_keys(edit self, _id: Text, puzzle: Puzzle) { @chain.add_unique(chain_key(puzzle.chain)) }
}

// A chain has the same key whichever end it's written from.
pub fn chain_key(chain: Str) -> Text { min(Text(chain), chains.reversed(chain)) }

pub proof fn keys_tell_chains_apart(one: Chain, other: Chain) {
  claim (chain_key(one) == chain_key(other))
    == (other == one or other.bytes == one.bytes.reversed())

  reversed_twice(one.bytes)
}

// A puzzle's shapes are numbered from 1, in the order that they were published. Number 0 is the
// straight chain, which is nobody's and isn't saved.
pub type ShapeKey = (Text, Int)

// `path` spells the fold as its finder left it. A record had more contacts than any earlier shape.
pub data Shape {
  parent: Int,
  path: Text,
  contacts: Int,
  is_record: Bool,
  finder_id: Text,
  published_at: Moment,
}

pub data ShapeIndexes {
  finder: store.Index<Text>,
  finder_and_puzzle: store.Index<(Text, Text)>,
  record_puzzle: store.Index<Text>,
  record_time: store.Index<Moment>,
}

pub ShapeIndexes is store.Indexes<ShapeKey, Shape> {
  fn add_keys(edit self, key: ShapeKey, shape: Shape) {
    @finder.add(shape.finder_id)
    @finder_and_puzzle.add((shape.finder_id, key.0))
    if not shape.is_record { return }
    @record_puzzle.add(key.0)
    @record_time.add(shape.published_at)
  }
}

// Every player may see all of these rows.
pub type State {
  // By user id. Show these to others, and not email addresses.
  pub names: store.Table<Text, UserName, store.InMemory, NameIndexes> = store.Table(),
  pub puzzles: store.Table<Text, Puzzle, store.InMemory, PuzzleIndexes> = store.Table(),  // by id
  pub shapes: store.Table<ShapeKey, Shape, store.InMemory, ShapeIndexes> = store.Table(),

  // The moves that led to a shape from its parent, if it has any. They're kept apart from the shape
  // so that reading a family doesn't read them.
  pub moves: store.Table<ShapeKey, List<Move>> = store.Table(),

  // Each shape's number, by its puzzle and its signature.
  pub discoveries: store.Table<(Text, Signature), Int> = store.Table(),

  // The number of each puzzle's best shape, once that isn't the straight chain.
  pub leaders: store.Table<Text, Int> = store.Table(),
}

pub fn State.best_number(self, puzzle_id: Str) -> Int { @leaders.get(puzzle_id) else 0 }

pub fn State.best_contacts(self, puzzle_id: Str) -> Int {
  @shapes.get((puzzle_id, @best_number(puzzle_id)))?.contacts else 0
}

pub fn State.has_shape(self, puzzle_id: Str, number: Int) -> Bool {
  number == 0 or @shapes.has((puzzle_id, number))
}

// A shape's fold, lying as it was saved.
pub fn State.fold_of(self, puzzle_id: Str, number: Int) -> Fold? {
  chain = try @puzzles.get(puzzle_id)?.chain
  if number == 0 { return folds.straight(chain) }
  folds.read(chain, try @shapes.get((puzzle_id, number))?.path)
}

pub State is store.Tables

pub const database = saved_state.Database<State>.new()

// Users sign in with an email address that they've shown is theirs. Their session is in a cookie.
pub const store_options: saved_state.Options = saved_state.Options {
  members: members.Options {
    token_transport: :cookie,
    names: :confirmed_emails,
    // This lets an admin who leaves be removed by another.
    top_role: Role.admin.rank(),
  },
}

// A puzzle's shapes, as the page gets them. A shape's number is its position in the list.
import ./folds
import ./folds { Fold }

// The straight chain comes first. It has no parent, and its `finder` is whoever posted the puzzle.
pub data Relative {
  key number: Size,
  parent: Size?,
  path: Text,
  contacts: Int,
  is_record: Bool = false,
  finder: Text,
  published_at: Moment,
}

pub fn Relative.title(self) -> Text {
  if @number == 0 { "The start" } else { "Shape {@number}" }
}

// How many more contacts it has than its parent.
pub fn Relative.gain(self, shapes: [Relative]) -> Int? { @contacts - shapes[try @parent].contacts }

// The server only sends paths that it has checked.
pub fn published_fold(chain: Str, path: Str) -> Fold {
  folds.read(chain, path) else panic("a published shape is a fold of its chain")
}

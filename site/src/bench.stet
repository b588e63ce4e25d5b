// The state of a chain that someone is folding.
import extra/undo
import widgets/shortcuts
import ../../share/folds
import ../../share/folds { Fold, Pair }
import ../../share/grid { Diagonal }
import ../../share/pivots
import ../../share/pivots { Pivot }
import ../../share/pulls
import ./pictures

pub type Command = pivot(Pivot) | pull(Diagonal) | previous_bead | next_bead | undo | redo

pub const commands: List<shortcuts.Command<Command>> = [
  shortcuts.Command { id: :previous_bead, label: "Previous bead", keys: "left" },
  shortcuts.Command { id: :next_bead, label: "Next bead", keys: "right" },
  shortcuts.Command { id: :pivot(:counterclockwise), label: "Swing left", keys: "a" },
  shortcuts.Command { id: :pivot(:clockwise), label: "Swing right", keys: "d" },
  shortcuts.Command { id: :pivot(:flip), label: "Flip", keys: "f" },
  shortcuts.Command { id: :pull(:northwest), label: "Pull northwest", keys: "q" },
  shortcuts.Command { id: :pull(:northeast), label: "Pull northeast", keys: "e" },
  shortcuts.Command { id: :pull(:southwest), label: "Pull southwest", keys: "z" },
  shortcuts.Command { id: :pull(:southeast), label: "Pull southeast", keys: "c" },
  shortcuts.Command { id: :undo, label: "Undo", keys: "mod+z" },
  shortcuts.Command { id: :redo, label: "Redo", keys: "mod+shift+z" },
]

// Why a move wasn't made. A pivot's has the two beads that would have met.
pub type Refusal = pivot(Pair) | pull(pulls.Refusal)

// The caller keeps `path`, which may come from the address. If that isn't a fold of the chain, the
// bench shows `start`.
pub helper bench(chain: Text, start: Text, path: Text, on.change: Text) {
  var history = undo.History<Text>.new()
  var listener = shortcuts.Listener()

  pub live fold: Fold = folds.read(chain, path) else pictures.published_fold(chain, start)
  pub live contacts: List<Pair> = @fold.contacts(chain)
  live hinges: List<Size> = pivots.loose_beads(@fold)
  live are_loose: List<Bool> = List.filled_by(chain.size, i => @hinges.has(i) or pulls.can_pull(@fold, i))
  pub live is_at_start = @fold.path() == start
  pub live can_undo = @history.can_undo()
  pub live can_redo = @history.can_redo()

  // The bead that's held. At first, that's the one nearest the middle of those that can pivot.
  pub var bead: Size = @hinges.min_by(it => (it - chain.size / 2).abs()) else 1

  pub live has_arm = pivots.can_pivot_at(@fold, @bead)
  pub live can_pivot = @hinges.has(@bead)
  pub var refusal: Refusal? = none

  pub fn is_loose(position: Int) -> Bool { @are_loose[position] }

  pub fn is_in_the_way(position: Int) -> Bool {
    match @refusal else return false {
      :pivot(pair) => pair.earlier == position or pair.later == position
      :pull(:cell_taken(other) | :corner_taken(other)) => other == position
      else => false
    }
  }

  pub fn choose(chosen: Int) {
    if not 0 <= chosen < chain.size { return }
    @bead = chosen
    @refusal = none
  }

  pub fn pivot(move: Pivot) {
    if not @has_arm { return }
    match pivots.pivot(@fold, @bead, move) {
      :moved(next) => change_to(next.path())
      :blocked(pair) => @refusal = :pivot(pair)
      :no_change => @refusal = none
    }
  }

  pub fn pull(way: Diagonal) {
    match pulls.pull(@fold, @bead, way) {
      :moved(next) => change_to(next.fold.path())
      :refused(reason) => @refusal = :pull(reason)
    }
  }

  pub fn start_over() { change_to(start) }

  pub fn undo() {
    var earlier = @fold.path()
    if @history.undo(edit earlier) { show(earlier) }
  }

  pub fn redo() {
    var later = @fold.path()
    if @history.redo(edit later) { show(later) }
  }

  // A screen calls this from its outermost element, so that the keys work wherever the focus is.
  pub fn press(event: KeyEvent) {
    match @listener.press(event, commands) else return {
      :pivot(move) => pivot(move)
      :pull(way) => pull(way)
      :previous_bead => choose(@bead - 1)
      :next_bead => choose(@bead + 1)
      :undo => undo()
      :redo => redo()
    }
  }

  fn change_to(next: Text) {
    @history.record(@fold.path())
    show(next)
  }

  fn show(next: Text) {
    @refusal = none
    on.change(next)
  }
}

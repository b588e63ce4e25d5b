// The state of a chain that someone is folding.
import extra/undo
import widgets/shortcuts
import ../../share/folds
import ../../share/folds { Fold, Pair }
import ../../share/pivots
import ../../share/pivots { Pivot }
import ./pictures

pub type Command = pivot(Pivot) | previous_bead | next_bead | undo | redo

pub const commands: List<shortcuts.Command<Command>> = [
  shortcuts.Command { id: :previous_bead, label: "Previous bead", keys: "left" },
  shortcuts.Command { id: :next_bead, label: "Next bead", keys: "right" },
  shortcuts.Command { id: :pivot(:counterclockwise), label: "Swing left", keys: "a" },
  shortcuts.Command { id: :pivot(:clockwise), label: "Swing right", keys: "d" },
  shortcuts.Command { id: :pivot(:flip), label: "Flip", keys: "f" },
  shortcuts.Command { id: :undo, label: "Undo", keys: "mod+z" },
  shortcuts.Command { id: :redo, label: "Redo", keys: "mod+shift+z" },
]

// The caller keeps `path`, which may come from the address. If that isn't a fold of the chain, the
// bench shows `start`.
pub helper bench(chain: Text, start: Text, path: Text, on.change: Text) {
  var history = undo.History<Text>.new()
  var listener = shortcuts.Listener()

  pub live fold: Fold = folds.read(chain, path) else pictures.published_fold(chain, start)
  pub live contacts: List<Pair> = @fold.contacts(chain)
  live loose_beads: List<Size> = pivots.loose_beads(@fold)
  pub live is_at_start = @fold.path() == start
  pub live can_undo = @history.can_undo()
  pub live can_redo = @history.can_redo()

  // The bead to pivot at, which is at first the loose one that's nearest the middle.
  pub var bead: Size = @loose_beads.min_by(it => (it - chain.size / 2).abs()) else 1

  // The two beads that would have met, if the last pivot was refused.
  pub var clash: Pair? = none

  pub fn is_loose(position: Int) -> Bool { @loose_beads.any(it => it == position) }

  pub fn choose(chosen: Int) {
    if not pivots.can_pivot_at(@fold, chosen) { return }
    @bead = chosen
    @clash = none
  }

  pub fn pivot(move: Pivot) {
    match pivots.pivot(@fold, @bead, move) {
      :moved(next) => change_to(next.path())
      :blocked(pair) => @clash = pair
      :no_change => @clash = none
    }
  }

  pub fn start_over() { change_to(start) }

  pub fn undo() {
    var earlier = @fold.path()
    if @history.undo(edit earlier) { show(earlier) }
  }

  pub fn redo() {
    var later = @fold.path()
    if @history.redo(edit later) { show(later) }
  }

  // A screen calls this from its outermost element, so that the keys work wherever the focus is.
  pub fn press(event: KeyEvent) {
    match @listener.press(event, commands) else return {
      :pivot(move) => pivot(move)
      :previous_bead => choose(@bead - 1)
      :next_bead => choose(@bead + 1)
      :undo => undo()
      :redo => redo()
    }
  }

  fn change_to(next: Text) {
    @history.record(@fold.path())
    show(next)
  }

  fn show(next: Text) {
    @clash = none
    on.change(next)
  }
}

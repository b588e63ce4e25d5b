// The state of a chain that someone is folding.
import extra/undo
import widgets/shortcuts
import ../../share/family { published_fold }
import ../../share/folds
import ../../share/folds { Fold, Pair }
import ../../share/grid { Diagonal }
import ../../share/moves { Move }
import ../../share/pivots
import ../../share/pivots { Pivot }
import ../../share/pulls
import ./trails

pub type Command = pivot(Pivot) | pull(Diagonal) | previous_bead | next_bead | undo | redo

pub const commands: List<shortcuts.Command<Command>> = [
  shortcuts.Command { id: :previous_bead, label: "Previous bead", keys: "left" },
  shortcuts.Command { id: :next_bead, label: "Next bead", keys: "right" },
  shortcuts.Command { id: :pivot(:counterclockwise), label: "Swing left", keys: "a" },
  shortcuts.Command { id: :pivot(:clockwise), label: "Swing right", keys: "d" },
  shortcuts.Command { id: :pivot(:flip), label: "Flip", keys: "f" },
  shortcuts.Command { id: :pull(:northwest), label: "Pull northwest", keys: "q" },
  shortcuts.Command { id: :pull(:northeast), label: "Pull northeast", keys: "e" },
  shortcuts.Command { id: :pull(:southwest), label: "Pull southwest", keys: "z" },
  shortcuts.Command { id: :pull(:southeast), label: "Pull southeast", keys: "c" },
  shortcuts.Command { id: :undo, label: "Undo", keys: "mod+z" },
  shortcuts.Command { id: :redo, label: "Redo", keys: "mod+shift+z" },
]

// Why a move wasn't made. A pivot's has the two beads that would have met.
pub type Refusal = pivot(Pair) | pull(pulls.Refusal) | not_diagonal

// A step of the history. `moves` spells its trail. If a pull led to it, `anchor` is the bead which
// that pull left in its cell.
pub data Stage { path: Text, moves: Text, anchor: Size? }

// The caller keeps `path` and `moves`, which may come from the address. If the path isn't a fold of
// the chain, the bench shows `start`.
pub helper bench(chain: Text, start: Text, path: Text, moves: Text, on.change: Stage) {
  var history = undo.History<Stage>.new()
  var listener = shortcuts.Listener()

  // The one part of the present stage that the caller doesn't keep.
  var stage_anchor: Size? = none

  pub live fold: Fold = folds.read(chain, path) else published_fold(chain, start)
  live trail = trails.read(published_fold(chain, start), moves, @fold)
  pub live recorded: List<Move>? = @trail.moves_to(@fold)
  pub live is_trail_full = @trail.is_full()
  live stage = Stage { path: @fold.path(), moves, anchor: @stage_anchor }
  pub live contacts: List<Pair> = @fold.contacts(chain)
  live hinges: List<Size> = pivots.loose_beads(@fold)

  live are_loose: List<Bool> =
    List.filled_by(chain.size, i => @hinges.has(i) or pulls.can_pull(@fold, i))

  pub live is_at_start = @fold.path() == start
  pub live can_undo = @history.can_undo()
  pub live can_redo = @history.can_redo()

  // The bead that's held. At first, that's the one nearest the middle of those that can pivot.
  pub var bead: Size = @hinges.min_by(it => (it - chain.size / 2).abs()) else 1

  pub live has_arm = pivots.can_pivot_at(@fold, @bead)
  pub live can_pivot = @hinges.has(@bead)
  pub var refusal: Refusal? = none

  // The anchor for the board's glide to this fold, if a pull has just been made, undone or redone.
  pub var glide_anchor: Size? = none

  // The pull that's being pointed at, whose result the board shows.
  pub var previewed: Diagonal? = none

  pub fn preview(way: Diagonal?) { @previewed = way }

  // How many contacts a move to this fold would add.
  pub fn gain_of(next: Fold) -> Int { next.contacts(chain).size - @contacts.size }

  pub fn is_loose(position: Int) -> Bool { @are_loose[position] }

  pub fn is_in_the_way(position: Int) -> Bool {
    match @refusal else return false {
      :pivot(pair) => pair.earlier == position or pair.later == position
      :pull(:cell_taken(other) | :corner_taken(other)) => other == position
      else => false
    }
  }

  pub fn choose(chosen: Int) {
    if not 0 <= chosen < chain.size { return }
    @bead = chosen
    @previewed = none
    @refusal = none
  }

  pub fn pivot(move: Pivot) {
    if not @has_arm { return }
    match pivots.pivot(@fold, @bead, move) {
      :moved(next) => make(:pivot(@bead, move), next, none)
      :blocked(pair) => @refusal = :pivot(pair)
      :no_change => @refusal = none
    }
  }

  pub fn pull(way: Diagonal) {
    match pulls.pull(@fold, @bead, way) {
      :moved(next) => make(:pull(@bead, way), next.fold, next.anchor)
      :refused(reason) => @refusal = :pull(reason)
    }
  }

  pub fn refuse_drop() { @refusal = :not_diagonal }

  pub fn start_over() { change_to(Stage { path: start, moves: "", anchor: none }) }

  pub fn undo() {
    var earlier = copy @stage
    if @history.undo(edit earlier) { show(earlier, is_undoing: true) }
  }

  pub fn redo() {
    var later = copy @stage
    if @history.redo(edit later) { show(later) }
  }

  // A screen calls this from its outermost element, so that the keys work wherever the focus is.
  pub fn press(event: KeyEvent) {
    match @listener.press(event, commands) else return {
      :pivot(move) => pivot(move)
      :pull(way) => pull(way)
      :previous_bead => choose(@bead - 1)
      :next_bead => choose(@bead + 1)
      :undo => undo()
      :redo => redo()
    }
  }

  fn make(move: Move, next: Fold, anchor: Size?) {
    var longer = copy @trail
    longer.follow(@fold, move)
    change_to(Stage { path: next.path(), moves: longer.spelled(), anchor })
  }

  fn change_to(next: Stage) {
    @history.record(@stage)
    show(next)
  }

  fn show(next: Stage, is_undoing: Bool = false) {
    @refusal = none
    @previewed = none

    // The move between two stages is the one that led to the later of them. An undo leaves that
    // stage, and anything else arrives at it.
    @glide_anchor = if is_undoing { @stage_anchor } else { next.anchor }
    @stage_anchor = next.anchor
    on.change(next)
  }
}

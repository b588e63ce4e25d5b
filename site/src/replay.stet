// Plays back the moves that made the selected shape, or each shape's along a road.
import ../../share/family { Relative, published_fold }
import ../../share/folds { Fold }
import ../../share/moves { Move, stages_of }
import ../../share/pulls
import ../../src/families

// `made` counts the moves of shape `number` that are shown.
data Cursor { number: Size, made: Size, is_playing: Bool = false, went_back: Bool = false }

// Until a replay begins, the shape is shown whole. Only the selected shape's moves are loaded.
pub helper replay(
  puzzle_id: Text,
  chain: Text,
  shapes: List<Relative>,
  selected: Size,
  on.select: Size,
) {
  var last_cursor: Cursor? = none
  live cursor: Cursor? = if @last_cursor?.number == selected { @last_cursor } else { none }

  // The shapes that are still to come after this one.
  var road = List<Size>()
  live reply = Server.families.moves(puzzle_id, selected)

  pub live is_loaded = @reply is not none
  pub live moves: List<Move> = @reply else []
  pub live has_begun = @cursor is not none
  pub live is_playing = @cursor?.is_playing == true
  pub live made: Size = min(@cursor?.made else @moves.size, @moves.size)
  pub live has_more = @made < @moves.size or (@has_begun and not @road.is_empty())

  // The move that led to what's shown.
  pub live move: Move? = if @has_begun { @moves.get(@made - 1) } else { none }

  live shape = shapes[selected]
  live start = published_fold(chain, shapes[@shape.parent else 0].path)
  live stages: List<Fold> = stages_of(@start, @moves)

  pub live path: Text = if not @has_begun or (@is_loaded and @moves.is_empty()) {
    @shape.path
  } else {
    @stages[@made].path()
  }

  // The anchor of the pull that has just been made or taken back.
  pub live anchor: Size? =
    anchor_of(@moves, @stages, if @cursor?.went_back == true { @made } else { @made - 1 })

  task play_on {
    run while @is_playing and @is_loaded
    restart on @cursor

    if not @has_more { return pause() }
    await sleep(1s)
    advance(true)
  }

  pub fn play() {
    show(Cursor { number: selected, made: if @has_more { @made } else { 0 }, is_playing: true })
  }

  pub fn play_road(numbers: List<Size>) {
    show(Cursor { number: 0, made: 0, is_playing: true })
    @road = numbers
  }

  pub fn pause() {
    if edit @last_cursor is some(at) { at.is_playing = false }
  }

  pub fn step_forward() {
    if @has_begun { advance(false) } else { show(Cursor { number: selected, made: 1 }) }
  }

  pub fn step_back() {
    if @made > 0 {
      show(Cursor { number: selected, made: @made - 1, went_back: true })
    }
  }

  pub fn stop() { @last_cursor = none }

  fn advance(goes_on: Bool) {
    if @made < @moves.size {
      show(Cursor { number: selected, made: @made + 1, is_playing: goes_on })
    } else if @is_loaded and @has_more {
      // The next shape's moves start from what's shown, so the first of them is made at once.
      show(Cursor { number: @road.remove(0), made: 1, is_playing: goes_on })
    }
  }

  // This also selects the shape, so that a new best doesn't take its place midway.
  fn show(next: Cursor) {
    if not @has_begun { @road = [] }
    @last_cursor = next
    on.select(next.number)
  }
}

fn anchor_of(moves: [Move], stages: [Fold], index: Int) -> Size? {
  :pull(bead, way) = try moves.get(index) else return none
  :moved(next) = pulls.pull(stages[index], bead, way) else return none
  next.anchor
}

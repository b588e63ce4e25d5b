// Where a player folds a published shape into a new one, and publishes that.
import icons { Icon }
import router
import widgets/toasts
import ../../share/direction { isolated }
import ../../share/family { Relative }
import ../../share/moves { Move, most_moves }
import ../../src/families
import ../../src/puzzles { Summary }
import ../../src/shapes
import ./bench { bench }
import ./bench_controls { FoldingTable, KeyHelp }
import ./closing { ClosingBadge }
import ./counts { contacts_text }
import ./layout { Shell }
import ./pictures { Legend }
import ./words { Words }

// The fold and its moves are kept in the address, so they last through a reload and can be
// bookmarked.
view FoldScreen(
  id: Text,
  number: Int,
  edit path: Text = "",
  edit moves: Text = "",
) at "/puzzles/{id}/fold/{number}" in Shell {
  live puzzle = await Server.puzzles.one(id)
  live parent = await Server.families.shape(id, number)
  live work = bench(@puzzle.chain, @parent.path, @path, @moves, on.change: {
    @path = value.path
    @moves = value.moves
  })

  <div class="stack" on.keydown={@work.press(event)}>
    <title>"Folding {isolated(@puzzle.details.title)}"</title>
    <hgroup>
      <a class="back" href="/puzzles/{id}?shape={number}">
        <Icon name={icons.arrow_left}/>"Family tree"
      </a>
      <h1><Words text={@puzzle.details.title}/> " " <ClosingBadge puzzle={@puzzle}/></h1>
    </hgroup>
    <div class="with-sidebar">
      <FoldingTable chain={@puzzle.chain} bench={@work}/>
      <div class="stack">
        <PublishCard puzzle={@puzzle} parent={@parent} work={@work}/>
        <Legend/>
        <KeyHelp/>
      </div>
    </div>
  </div>
}

view PublishCard(puzzle: Summary, parent: Relative, work: bench) {
  live count = work.contacts.size
  live lookup = Server.shapes.known_as(puzzle.id, work.fold.path())
  live copy_notice: Text? = @lookup else none
  live is_pointless = not puzzle.is_open or work.is_at_start or @copy_notice is not none

  <form
    class="card stack"
    on.submit={await publish(puzzle.id, parent.number, work.fold.path(), work.recorded else [])}
  >
    <p class="score">
      <strong>"{@count}"</strong> if @count == 1 { " contact" } else { " contacts" }
    </p>
    <ul class="list benchmarks">
      <Benchmark label="You started from" shape={parent}/>
      <Benchmark label="The one to beat" shape={puzzle.best}/>
    </ul>
    <p role="status" class="verdict">
      if not puzzle.is_open {
        "This puzzle has closed. You can still fold, but you can't publish."
      } else if work.is_at_start {
        "Pivot the chain, or pull a bead, to make a shape of your own."
      } else if @copy_notice is some(notice) {
        {notice}
      } else if @lookup is none {
        "Looking for this shape in the family tree…"
      } else if @count > puzzle.best.contacts {
        <strong class="success">"That beats the best! Publish it before someone else does."</strong>
      } else {
        "Nobody has found this shape. It isn't the best, but it could lead there."
      }
    </p>
    <p role="status" class="recording" class.warning={work.recorded is none}>
      if puzzle.is_open and not work.is_at_start {
        if work.recorded is some(moves) {
          "Its {moves.size.with_noun("move", "moves")} will be recorded, for anyone to replay."
        } else if work.is_trail_full {
          "No moves will be recorded, since it took over {most_moves}. The shape counts just the same."
        } else {
          "No moves will be recorded, since this address has none that lead here. The shape counts just the same."
        }
      }
    </p>
    <button class="primary" disabled={@is_pointless}>"Publish"</button>
  </form>
}

view Benchmark(label: Str, shape: Relative) {
  <li>
    <div>
      {label}
      <small>
        if shape.number == 0 {
          "The straight chain"
        } else {
          "{shape.title()}, by " <Words text={shape.finder}/>
        }
      </small>
    </div>
    <strong aria-label={contacts_text(shape.contacts)}>"{shape.contacts}"</strong>
  </li>
}

fn publish(puzzle_id: Text, parent: Int, path: Text, moves: List<Move>) {
  published = await Server.shapes.publish(puzzle_id, parent, path, moves)
  news = if published.is_record { "and it's the new best!" } else { "for others to build on." }
  toasts.show("Shape {published.number} is yours, {news}", kind: :success)
  router.push("/puzzles/{puzzle_id}?shape={published.number}")
}

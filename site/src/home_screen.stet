// The first screen, which lists the puzzles.
import ../../src/account
import ../../src/puzzles { Summary }
import ./closing { ClosingBadge }
import ./counts { contacts_text }
import ./layout { Shell }
import ./pictures { ShapePicture }
import ./words { Words }

view HomeScreen() at "/" in Shell {
  live everything = await Server.puzzles.list()
  live is_host = await Server.account.is_host()
  live open = @everything.filter(puzzle => puzzle.is_open)
  live closed = @everything.filter(puzzle => not puzzle.is_open)

  <header>
    <hgroup>
      <h1>"Puzzles"</h1>
      <p>"Pick a chain, start from anyone's shape, and tuck in one more oily bead."</p>
    </hgroup>
    if @is_host { <a class="button primary" href="/post">"Post a chain"</a> }
  </header>
  if @open.is_empty() {
    <p class="empty">
      if @everything.is_empty() {
        <span>"No chain has been posted yet."</span>
      } else {
        <span>"No puzzle is open just now."</span>
      }
      <a href="/how-to-play">"Practice in the meantime"</a>
    </p>
  } else {
    <PuzzleCards puzzles={@open} id="open"/>
  }
  if not @closed.is_empty() {
    <section>
      <h2>"Finished"</h2>
      <PuzzleCards puzzles={@closed} id="finished"/>
    </section>
  }
}

view PuzzleCards(puzzles: [Summary], ...ul) {
  <ul class="puzzle-cards" ...>
    for puzzle in puzzles { <PuzzleCard puzzle={puzzle}/> }
  </ul>
}

view PuzzleCard(puzzle: Summary) {
  <li class="card">
    <div class="cover">
      <ShapePicture chain={puzzle.chain} path={puzzle.best.path}/>
      <ClosingBadge puzzle={puzzle}/>
    </div>
    <h3><a href="/puzzles/{puzzle.id}"><Words text={puzzle.details.title}/></a></h3>
    <p class="best">
      if puzzle.best.number == 0 {
        "Nobody has made a contact yet"
      } else {
        <strong>{contacts_text(puzzle.best.contacts)}</strong>
        ", by "
        <Words text={puzzle.best.finder}/>
      }
    </p>
    <small class="muted">
      "{puzzle.chain.size} beads · {puzzle.shape_count.with_noun("shape", "shapes")} · hosted by "
      <Words text={puzzle.host}/>
    </small>
  </li>
}

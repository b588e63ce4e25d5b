// The first screen, which lists the puzzles.
import ../../src/puzzles { Summary }
import ./layout { Shell }
import ../../src/account

view HomeScreen() at "/" in Shell {
  live everything = await Server.puzzles.list()
  live is_host = await Server.account.is_host()

  <header>
    <h1>"Puzzles"</h1>
    if @is_host { <a class="button primary" href="/post">"Post a chain"</a> }
  </header>
  if @everything.is_empty() { <p class="empty">"No chain has been posted yet."</p> }
  <ul class="list">
    for puzzle in @everything { <PuzzleCard puzzle={puzzle}/> }
  </ul>
}

view PuzzleCard(puzzle: Summary) {
  <li>
    <h3>{puzzle.details.title}</h3>
    <small>"{puzzle.chain.size} beads, posted by {puzzle.host}"</small>
  </li>
}

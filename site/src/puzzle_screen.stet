// One puzzle: its shapes, and who has the credit for the best.
import ../../src/families { Family }
import ../../src/puzzles { Summary }
import ./closing { ClosingBadge }
import ./family_tree { FamilyTree }
import ./layout { Shell }
import ./shape_panel { ShapePanel }

// `shape` is the one that's being looked at. Until one is picked, that's whichever is the best.
view PuzzleScreen(id: Text, edit shape: Size? = none) at "/puzzles/{id}" in Shell {
  live puzzle = await Server.puzzles.one(id)
  live family = await Server.families.of_puzzle(id)
  live selected: Size = if @shape is some(number) and number < @family.shapes.size {
    number
  } else {
    @family.best
  }

  <title>{@puzzle.details.title}</title>
  <header>
    <hgroup>
      <h1>{@puzzle.details.title} " " <ClosingBadge puzzle={@puzzle}/></h1>
      <p>"{@puzzle.chain.size} beads, posted by {@puzzle.host}. {@puzzle.details.description}"</p>
    </hgroup>
    <Figures family={@family}/>
  </header>
  <div class="with-sidebar">
    <div class="card">
      <FamilyTree
        chain={@puzzle.chain}
        family={@family}
        selected={@selected}
        on.select={@shape = value}
      />
    </div>
    <ShapePanel puzzle={@puzzle} family={@family} number={@selected} on.select={@shape = value}/>
  </div>
}

view Figures(family: Family) {
  live best = family.shapes[family.best]

  <dl class="stats">
    <div><dt>"Most contacts"</dt><dd>"{@best.contacts}"</dd></div>
    <div><dt>"Distinct shapes"</dt><dd>"{family.shapes.size - 1}"</dd></div>
    <div><dt>"Players"</dt><dd>"{family.standings.size}"</dd></div>
  </dl>
}

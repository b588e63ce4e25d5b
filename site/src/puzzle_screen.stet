// One puzzle: its shapes, and who has the credit for the best.
import widgets/tabs
import ../../share/direction { isolated }
import ../../src/families { Family }
import ../../src/puzzles { Summary }
import ./closing { ClosingBadge }
import ./credit_section { CreditSection }
import ./family_tree { FamilyTree }
import ./layout { Shell }
import ./replay { replay }
import ./shape_list { ShapeList }
import ./shape_panel { ShapePanel }
import ./words { Words }

table Listing | label: Str {
  tree        | "Family tree"
  list        | "List"
}

// `shape` is the one that's being looked at. Until one is picked, that's whichever is the best.
view PuzzleScreen(id: Text, edit shape: Size? = none) at "/puzzles/{id}" in Shell {
  live puzzle = await Server.puzzles.one(id)
  live family = await Server.families.of_puzzle(id)
  live may_manage = await Server.puzzles.may_manage(id)
  live selected: Size = if @shape is some(number) and number < @family.shapes.size {
    number
  } else {
    @family.best
  }

  live playback = replay(id, @puzzle.chain, @family.shapes, @selected, on.select: @shape = value)
  var listing = Listing.tree

  // On a phone, the panel is under the tree.
  fn select(number: Size) {
    @playback.stop()
    @shape = number
    Window.scroll_into_view("shape-panel")
  }

  // The panel has the button that pauses it.
  fn replay_road() {
    @playback.play_road(@family.steps.map(step => step.number))
    Window.scroll_into_view("shape-panel")
    Window.focus("play")
  }

  <title>{isolated(@puzzle.details.title)}</title>
  <header>
    <hgroup>
      <h1><Words text={@puzzle.details.title}/> " " <ClosingBadge puzzle={@puzzle}/></h1>
      <p>
        "{@puzzle.chain.size} beads, hosted by " <Words text={@puzzle.host}/> ". "
        <span class="description">{@puzzle.details.description}</span>
      </p>
    </hgroup>
    <Figures family={@family}/>
    if @may_manage {
      <a class="button manage" href="/puzzles/{id}/manage">"Manage"</a>
    }
  </header>
  <div class="with-sidebar">
    <div class="card stack">
      <tabs.Tabs
        id="shapes"
        aria-label="Shapes"
        items={Listing.all}
        selected={@listing}
        on.select={@listing = value}
      >
        view label(tab) { {tab.label} }
      </tabs.Tabs>
      <tabs.Panel id="shapes">
        match @listing {
          :tree => <FamilyTree
            chain={@puzzle.chain}
            family={@family}
            selected={@selected}
            on.select={select(value)}
          />
          :list => <ShapeList
            chain={@puzzle.chain}
            shapes={@family.shapes}
            selected={@selected}
            on.select={select(value)}
          />
        }
      </tabs.Panel>
    </div>
    <ShapePanel
      puzzle={@puzzle}
      family={@family}
      number={@selected}
      replay={@playback}
      on.select={select(value)}
    />
  </div>
  <CreditSection
    chain={@puzzle.chain}
    family={@family}
    selected={@selected}
    on.select={select(value)}
    on.replay={replay_road()}
  />
}

view Figures(family: Family) {
  live best = family.shapes[family.best]

  <dl class="stats">
    <div><dt>"Most contacts"</dt><dd>"{@best.contacts}"</dd></div>
    <div><dt>"Distinct shapes"</dt><dd>"{family.shapes.size - 1}"</dd></div>
    <div><dt>"Players"</dt><dd>"{family.standings.size}"</dd></div>
  </dl>
}

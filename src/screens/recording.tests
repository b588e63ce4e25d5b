import test_tabs { BrowserTab, css, wait }
import server/scenarios { TestClient }
import ../../share/folds { fold_of }
import ../../share/moves { Move, anns_moves, left, right, stages_of, wandering }
import ../families
import ../helpers/accounts { joined, new_host }
import ../helpers/games { discover, posted }
import ../helpers/page { pivot_at, pull_at, score }
import ../main { play }
import ../puzzles

with scenarios, test_tabs

fn notice(tab: BrowserTab) -> Text { tab.texts(css(".recording")).join("") }

// Publishes what's on the board, and gives the moves that were saved with it.
fn published(tab: BrowserTab, player: TestClient, id: Str) -> List<Move> {
  tab.click("Publish")
  player.send(Server.families.moves(id, player.send(Server.puzzles.one(id)).shape_count))
}

test "a fold's moves last through a reload or a bookmark, and are published with it" {
  set_time_limit(2m)
  play(() => {
    (ann, id) = (joined("ann"), posted(new_host(), "OOOOOOOOO"))
    tab = ann.open_tab("/puzzles/{id}/fold/0")
    pivot_at(tab, 5, "Swing right")
    pivot_at(tab, 6, "Swing right")
    wait(1s)
    bookmark = tab.address()
    tab.visit("/")
    tab.visit(bookmark)
    pull_at(tab, 6, "northeast")
    wait(1s)
    tab.reload()
    expect tab.address() == "/puzzles/{id}/fold/0?path=EEEEESWW&moves=5r.6r.6ne"
    expect notice(tab) == "Its 3 moves will be recorded, for anyone to replay."
    expect published(tab, ann, id) == anns_moves()
    expect tab.texts(css(".road .badge")) == ["2 points"]
  })
}

test "swings to the left and a flip are kept in the address, and are named in the replay" {
  set_time_limit(2m)
  play(() => {
    (ann, id) = (joined("ann"), posted(new_host(), "OOOOOOOOO"))
    tab = ann.open_tab("/puzzles/{id}/fold/0")
    for (bead, move) in [(8, "Swing left"), (7, "Swing left"), (7, "Flip")] {
      pivot_at(tab, bead, move)
    }

    wait(1s)
    expect tab.address() == "/puzzles/{id}/fold/0?path=EEEEEESW&moves=8l.7l.7f"
    tab.click("Publish")
    for expected in [
      "Swing left at bead 8 Move 1 of 3 · 0 contacts",
      "Swing left at bead 7 Move 2 of 3 · 1 contact",
      "Flip at bead 7 Move 3 of 3 · 1 contact",
    ] {
      tab.click("Step forward")
      wait(1s)
      expect tab.texts(css(".narration")) == [expected]
    }
  })
}

test "detours and undone moves are left out, and a copy doesn't replace a shape's moves" {
  set_time_limit(2m)
  play(() => {
    (ann, bo, id) = (joined("ann"), joined("bo"), posted(new_host(), "OOOOOOOOO"))
    tab = ann.open_tab("/puzzles/{id}/fold/0")
    for (bead, side) in [(5, "right"), (8, "left"), (8, "right"), (6, "right")] {
      pivot_at(tab, bead, "Swing {side}")
    }

    pull_at(tab, 9, "southeast")
    tab.click("Undo")
    expect published(tab, ann, id) == [right(5), right(6)]
    expect discover(bo, id, 0, "EEEENWWW", moves: [left(5), left(6)]) fails e
      and e.message.starts_with("ann already found this")
    expect bo.send(Server.families.moves(id, 1)) == [right(5), right(6)]
  })
}

test "undoing a return brings back the detour's moves, and starting over drops them all" {
  play(() => {
    tab = joined("ann").open_tab("/puzzles/{posted(new_host(), "OOOOOOOOO")}/fold/0")
    for (bead, side) in [(5, "right"), (8, "left"), (8, "right")] {
      pivot_at(tab, bead, "Swing {side}")
    }

    expect notice(tab).starts_with("Its 1 move ")
    for (button, count) in [
      ("Undo", 2), ("Start over", 0), ("Undo", 2), ("Redo", 0), ("Swing left", 1),
    ] {
      tab.click(button)
      expect if count == 0 {
        notice(tab) == ""
      } else {
        notice(tab).starts_with("Its {count} move")
      }
    }
  })
}

test "a fold whose address has no moves that lead to it is published without, after a warning" {
  set_time_limit(2m)
  play(() => {
    (bo, id) = (joined("bo"), posted(new_host(), "OOOOOOOOO"))
    _ = discover(joined("ann"), id, 0, "EEEEESWW", moves: anns_moves())
    tab = bo.open_tab("/puzzles/{id}/fold/1?path=EESSWWNE{each("", "&moves=5r.6r")}")
    expect score(tab) == "4"
    expect notice(tab).starts_with("No moves will be recorded, since this address has none")
    pull_at(tab, 1, "northeast")
    expect notice(tab).starts_with("No moves will be recorded")
    tab.click("Undo")
    expect published(tab, bo, id).is_empty()
    expect tab.texts(css(".road .badge")) == ["2 points", "2 points"]
  })
}

fn spelled(move: Move) -> Text {
  match move {
    :pivot(bead, kind) => "{bead + 1}{if kind == :clockwise { "r" } else { "l" }}"
    :pull(bead, way) => "{bead + 1}{way.name[..1]}{way.name[5..6]}"
  }
}

test "the board publishes 300 moves, and after 301 it says that it will publish none" {
  set_time_limit(2m)
  play(() => {
    (ann, id) = (joined("ann"), posted(new_host(), "O".repeat(20)))
    moves = wandering(fold_of("E".repeat(19)), 300)
    path = stages_of(fold_of("E".repeat(19)), moves)[300].path()
    tab = ann.open_tab("/puzzles/{id}/fold/0?path={path}&moves={moves.map(spelled).join(".")}")
    pivot_at(tab, 2, "Swing right")
    expect notice(tab).starts_with("No moves will be recorded, since it took over 300.")
    if each(true, false) {
      tab.click("Undo")
      expect notice(tab).starts_with("Its 300 moves") and published(tab, ann, id) == moves
    } else {
      wait(1s)
      tab.reload()
      expect notice(tab).contains("over 300") and published(tab, ann, id).is_empty()
      expect tab.is_visible("Shape 1")
    }
  })
}

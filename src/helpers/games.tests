// Posting, publishing and hosting by calls to the server, and the games that scenes start from.
import calls { Seen }
import server/scenarios { TestClient }
import ../../share/chains { Chain }
import ../../share/folds { all_folds }
import ../../share/moves { Move }
import ../../share/runs { Run }
import ../../share/signatures { signature }
import ../hosting { Schedule, Tenure }
import ../puzzles { Details }
import ../shapes
import ../state { Title }
import ./accounts { id_of, joined, new_host, signed_in }

// Returns the puzzle's id.
pub fn posted(
  host: TestClient,
  chain: Chain,
  title: Title = "Pearl",
  run: Run = :open_ended,
) -> Text {
  host.send(Server.puzzles.post(chain, Details { title }, run))
}

// Returns the new shape's number.
pub fn discover(
  player: TestClient,
  puzzle_id: Str,
  parent: Int,
  path: Str,
  moves: [Move] = [],
) -> Int {
  player.send(Server.shapes.publish(puzzle_id, parent, path, moves)).number
}

// Returns paths for this many different shapes, in each of which the chain's ends are apart.
pub fn loose_paths(chain: Str, count: Int) -> List<Text> {
  loose =
    all_folds(chain.size - 1).filter(it => it.contacts(chain).is_empty() and not it.is_straight())
  Map.of(loose, fold => (signature(chain, fold.steps), fold.path())).values()[..count]
}

pub data Story {
  id: Text,
  hana: TestClient,
  ann: TestClient,
  bo: TestClient,
  cy: TestClient,
  di: TestClient,
}

// Many tests start from this tree. Each shape has its number, its finder and its contacts.
//
//     start ── 1 ann (2) ┬─ 3 cy (1) ── 4 di (4), the best
//                        └─ 2 bo (3) ── 5 bo (4), a tie
pub fn story() -> Story {
  (hana, ann, bo, cy, di) = (new_host(), joined("ann"), joined("bo"), joined("cy"), joined("di"))
  id = posted(hana, "OOOOOOOOO")
  _ = discover(ann, id, 0, "EESWWWWW")
  _ = discover(bo, id, 1, "EEESWWWW")
  _ = discover(cy, id, 1, "ESWWWWWW")
  _ = discover(di, id, 3, "EESWWSEE")
  _ = discover(bo, id, 2, "EESSWWNE")
  Story { id, hana, ann, bo, cy, di }
}

// Each of the ten shapes comes from the one before, and the last is the best. Gives the puzzle's
// id.
pub fn with_line_of_ten(ann: TestClient) -> Text {
  id = posted(new_host(), "OOOOOOOOO")
  for parent, path in [
    "EEEEEEES", "EEEEEESS", "EEEEESSS", "EEEESSSS", "EEEEEESE",
    "EEEEESSE", "EEEEESEE", "EEEEEESW", "EEEEESWW", "EEEESWWW",
  ] {
    _ = discover(ann, id, parent, path)
  }

  id
}

pub fn schedule(host: TestClient, id: Str) -> Seen<Schedule> {
  Seen.of(Schedule { id, closes_at: host.send(Server.puzzles.one(id)).closes_at })
}

pub data Hosts { id: Text, admin: TestClient, hana: TestClient, ivo: TestClient, jo: TestClient }

// Hana has posted a puzzle for a week.
pub fn three_hosts() -> Hosts {
  (hana, jo, ivo) = (new_host(), new_host("jo"), new_host("ivo"))
  Hosts { id: posted(hana, "OOOOOOOOO", run: :week), admin: signed_in("admin"), hana, ivo, jo }
}

pub fn tenure(manager: TestClient, id: Str) -> Seen<Tenure> {
  Seen.of(manager.send(Server.hosting.succession(id)).tenure)
}

pub fn hand(manager: TestClient, id: Str, name: Str) {
  manager.send(Server.hosting.hand_over(tenure(manager, id), id_of(manager, name)))
}

pub fn host_of(viewer: TestClient, id: Str) -> Text { viewer.send(Server.puzzles.one(id)).host }

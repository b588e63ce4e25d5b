// Plays generated games on the server and on plain lists, and compares all that a player is told.
// The model works from NOTES.md, and shares no signature, index or score with the server.
import server/scenarios { TestClient, kill, start }
import ../share/chains { Chain }
import ../share/folds { all_folds, fold_of }
import ../share/grid { Diagonal }
import ../share/moves { Move }
import ../share/pivots { Pivot }
import ../share/signatures { plainest_picture }
import ./families
import ./helpers/accounts { id_of, joined, new_host }
import ./helpers/games { host_of, posted, schedule, tenure }
import ./hosting
import ./main { play }
import ./ranking { Standing }
import ./shapes
import ./standings

with scenarios

// Bo and Cy are hosts, and each posts one of the two puzzles.
type Player = ann | bo | cy
type Contacts = Size where it <= 3

// `back` counts from the newest shape to the parent.
data Attempt { player: Player, back: u8, contacts: Contacts, pick: u8 }

// Moves are made on one of 8 beads. Those that can't be made are passed over.
type Try = pivot(u8, Pivot) | pull(u8, Diagonal)

type Action =
  | publish(Attempt)
  | publish_lopsided(Attempt)
  | build_on_newest(Attempt)
  | fold_and_publish(Attempt, List<Try>)
  | close_or_reopen
  | hand_over(is_lopsided: Bool, giver: Player, taker: Player)
  | crash

type Actions = List<Action> where it.size <= 24

data Found { finder: Player, parent: Size, path: Text, contacts: Int, moves: List<Move> }

// `paths` has every fold of the chain, by its contacts.
data Game {
  poster: Player,
  host: Player,
  chain: Chain,
  id: Text,
  paths: Frozen<List<List<Text>>>,
  is_open: Bool = true,
  found: List<Found> = [],
}

fn new_game(clients: [TestClient], host: Player, chain: Chain) -> Game {
  Game {
    poster: host,
    host,
    chain,
    id: posted(clients[Int(host)], chain),
    paths: Frozen.of(paths_by_contacts(chain)),
  }
}

fn paths_by_contacts(chain: Str) -> List<List<Text>> {
  paths = all_folds(chain.size - 1).map(fold => fold.path())
  List.filled_by(4, count => paths.filter(path => contacts_of(chain, path) == count))
}

fn contacts_of(chain: Str, path: Str) -> Int {
  cells = fold_of(path).cells
  var count = 0
  for i, a in cells {
    for j, b in cells {
      are_beside = (a.x - b.x).pow(2) + (a.y - b.y).pow(2) == 1
      if j > i + 1 and are_beside and chain[i] == 'O' and chain[j] == 'O' { count += 1 }
    }
  }

  count
}

// Shape n is found[n - 1].
fn Game.best(self) -> Size {
  var best: Size = 0
  for i, shape in @found {
    if shape.contacts > 0 and @found[..i].all(it => it.contacts < shape.contacts) { best = i + 1 }
  }

  best
}

fn Game.line(self, number: Size) -> List<Found> {
  if number == 0 { [] } else { @line(@found[number - 1].parent) + [copy @found[number - 1]] }
}

// Gives how a refusal of this path would begin, if it's a copy.
fn Game.copy_notice(self, player: Player, path: Str) -> Text? {
  picture = plainest_picture(@chain, fold_of(path))
  if picture == plainest_picture(@chain, fold_of("EEEEEEE")) { return "That's the straight chain" }
  at = try @found.find_where(it => plainest_picture(@chain, fold_of(it.path)) == picture)
  finder = if @found[at].finder == player { "You" } else { @found[at].finder.name }
  "{finder} already found this, as shape {at + 1}."
}

// A player's points, stepping stones, records and shapes. Each contact's point goes to the first
// shape that had that many.
fn Game.figures(self, player: Player) -> List<Int> {
  var figures: List<Int> = [0, 0, 0, 0]
  line = @line(@best())
  earners = [1, 2, 3].filter_map(count => @found.find_where(it => it.contacts >= count))
  for i, shape in @found {
    if shape.finder != player { continue }
    figures[0] += earners.count(earner => earner == i)
    if line.has(shape) and not earners.has(i) { figures[1] += 1 }
    if shape.contacts > 0 and @found[..i].all(it => it.contacts < shape.contacts) {
      figures[2] += 1
    }

    figures[3] += 1
  }

  figures
}

fn check_standings(standings: [Standing], games: [Game], is_overall: Bool) {
  totals = Player.all.map(player => {
    counted = games.filter(game => not is_overall or game.poster != player)
    List.filled_by(4, column => counted.sum(game => game.figures(player)[column]))
  })

  expected = Player.all.filter(player => totals[Int(player)][3] > 0).map(player => {
    figures = copy totals[Int(player)]
    (Text(player.name), 1 + totals.count(other => other[0] > figures[0]), figures)
  })

  seen = standings.map(row => {
    figures: List<Int> = [row.points, row.stepping_stones, row.records, row.shapes]
    (copy row.name, row.place, figures)
  })

  expect seen.sorted() == expected
}

fn check_family(viewer: TestClient, game: Game) {
  family = viewer.send(Server.families.of_puzzle(game.id))
  expect family.shapes[1..].map(it => (copy it.finder, it.parent, copy it.path, it.contacts))
    == game.found.map(it => (Text(it.finder.name), some(it.parent), copy it.path, it.contacts))
  for i, shape in game.found {
    expect viewer.send(Server.families.moves(game.id, i + 1)) == shape.moves
  }

  expect family.best == game.best()
  expect family.steps.map(step => copy family.shapes[step.number].path)
    == game.line(game.best()).map(it => copy it.path)
  expect (family.steps + family.off_road)
      .filter(step => step.points > 0)
      .map(step => Int(step.number))
      .sorted()
    == family.shapes.filter(it => it.is_record).map(it => Int(it.number))
  check_standings(family.standings, [copy game], false)
  expect host_of(viewer, game.id) == game.host.name and family.shapes[0].finder == game.poster.name
  for row in family.standings {
    expect row.is_host == (row.name == game.host.name)
    expect row.is_poster == (row.name == game.poster.name)
  }
}

fn folded(start: Str, tries: [Try]) -> (Text, List<Move>) {
  var fold = fold_of(start), moves = List<Move>()
  for attempt in tries {
    move = match attempt {
      :pivot(bead, kind) => Move.pivot(bead % 8, kind)
      :pull(bead, way) => Move.pull(bead % 8, way)
    }

    fold = move.made_on(fold) else continue
    moves.push(move)
  }

  (fold.path(), moves)
}

// With no `tries`, the attempt picks a fold, which is published without moves. Nothing that the
// model expects depends on them.
fn Game.try_shape(edit self, clients: [TestClient], attempt: Attempt, tries: [Try] = []) {
  (player, client) = (attempt.player, clients[Int(attempt.player)])
  choices = @paths[attempt.contacts]
  parent = Size(@found.size - Int(attempt.back) % (@found.size + 1))
  (path, moves) = if tries.is_empty() {
    (copy choices[Int(attempt.pick) * 37 % choices.size], List<Move>())
  } else {
    folded(@found.get(parent - 1)?.path else "EEEEEEE", tries)
  }

  (expected, told) = (@copy_notice(player, path), client.send(Server.shapes.known_as(@id, path)))
  publishing = Server.shapes.publish(@id, parent, path, moves)
  expect (told is none) == (expected is none)
  if not @is_open {
    expect client.send(publishing) fails e and e.message.contains("has closed")
  } else if expected is some(notice) {
    expect client.send(publishing) fails e and e.message.starts_with(notice) and e.message == told
  } else {
    published = client.send(publishing)
    @found.push(Found { finder: player, parent, path, contacts: contacts_of(@chain, path), moves })
    expect (published.number, published.is_record) == (@found.size, @best() == @found.size)
  }
}

fn Game.try_hand_over(edit self, clients: [TestClient], giver: Player, taker: Player) {
  host = clients[Int(@host)]
  handing = Server.hosting.hand_over(tenure(host, @id), id_of(host, taker.name))
  if giver != @host {
    expect clients[Int(giver)].send(handing) fails e and e.kind is :forbidden
  } else if taker == @host or taker is :ann {
    expect host.send(handing) fails e and e.kind is :invalid
  } else {
    host.send(handing)
    @host = taker
  }
}

test "the server agrees with plain lists of shapes" (actions: Actions) {
  set_time_limit(2m)
  play(() => {
    clients = [joined("ann"), new_host("bo"), new_host("cy")]
    var games = [new_game(clients, :bo, "OOOOOOOO"), new_game(clients, :cy, "OWOOOOOO")]
    for action in actions {
      match action {
        :publish(attempt) => games[0].try_shape(clients, attempt)
        :build_on_newest(attempt) => games[0].try_shape(clients, Attempt { ..attempt, back: 0 })
        :publish_lopsided(attempt) => games[1].try_shape(clients, attempt)
        :fold_and_publish(attempt, tries) => games[0].try_shape(clients, attempt, tries: tries)
        :close_or_reopen => {
          edit game = games[1]
          host = clients[Int(game.host)]
          seen = schedule(host, game.id)
          if game.is_open {
            host.send(Server.hosting.close(seen))
          } else {
            host.send(Server.hosting.keep_open(seen, :open_ended))
          }

          game.is_open = not game.is_open
        }
        :hand_over(is_lopsided, giver, taker) =>
          games[if is_lopsided { 1 } else { 0 }].try_hand_over(clients, giver, taker)
        :crash => {
          kill()
          start([])
        }
      }

      for game in games { check_family(clients[0], game) }
      check_standings(clients[0].send(Server.standings.overall()), games, true)
    }
  })
}

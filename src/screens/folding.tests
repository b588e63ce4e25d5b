import test_tabs { BrowserTab, css, wait }
import server/scenarios { TestClient }
import ../families
import ../helpers/accounts { joined, new_host }
import ../helpers/games { discover, posted }
import ../helpers/page { pivot_at, score }
import ../main { play }

with scenarios, test_tabs

// In the chain OWWOWO, this makes one contact, between the first bead and the fourth.
fn make_hook(tab: BrowserTab, move: Str = "Swing right") {
  pivot_at(tab, 2, move)
  pivot_at(tab, 3, move)
}

fn verdict(tab: BrowserTab) -> Text { copy tab.texts(css(".verdict"))[0] }

fn finders(player: TestClient, id: Str) -> List<Text> {
  player.send(Server.families.of_puzzle(id)).shapes[1..].map(shape => copy shape.finder)
}

test "one player folds the straight chain, and another improves on their shape" {
  set_time_limit(3m)
  play(() => {
    id = posted(new_host(), "OWWOWO")
    ann = joined("ann").open_tab("/puzzles/{id}")
    ann.click("Fold from the start")
    expect ann.is_disabled("Publish")
    make_hook(ann)
    expect score(ann) == "1" and verdict(ann).starts_with("That beats the best!")
    ann.click("Publish")
    expect ann.is_visible("Shape 1 is yours, and it's the new best!")
    expect ann.texts(css("aside .row > *")) == ["Shape 1", "Best", "1 contact"]

    bo = joined("bo").open_tab("/puzzles/{id}")
    bo.click("Fold from shape 1")
    expect score(bo) == "1"
    pivot_at(bo, 5, "Swing right")
    expect score(bo) == "1" and verdict(bo).starts_with("Nobody has found this shape.")
    bo.click("Publish")
    expect bo.is_visible("Shape 2 is yours, for others to build on.")
    expect bo.has_text(css(".origin"), "It has as many as shape 1")
  })
}

test "a player is told while folding that a mirrored copy is known, and what there is to beat" {
  play(() => {
    (ann, id) = (joined("ann"), posted(new_host(), "OWWOWO"))
    _ = discover(ann, id, 0, "ESWWW")
    _ = discover(joined("cy"), id, 1, "ESWWN")
    bo = joined("bo").open_tab("/puzzles/{id}/fold/0")
    expect bo.texts(css(".benchmarks small")) == ["The straight chain", "Shape 2, by cy"]
    expect bo.texts(css(".benchmarks strong")) == ["0", "2"]
    make_hook(bo, each("Swing left", "Swing right"))
    expect verdict(bo).starts_with("ann already found this, as shape 1.")
      and bo.is_disabled("Publish")
  })
}

test "of two players who publish one shape, the slower is told, and keeps their fold" {
  set_time_limit(3m)
  play(() => {
    hana = new_host()
    id = posted(hana, "OWWOWO")
    (ann, bo) = (
      joined("ann").open_tab("/puzzles/{id}/fold/0"),
      joined("bo").open_tab("/puzzles/{id}/fold/0"),
    )
    make_hook(ann)
    make_hook(bo, "Swing left")
    bo.set_network(:late_request(2s))
    bo.click("Publish")
    ann.click("Publish")
    wait(10s)
    expect bo.has_text(css("form"), "ann already found this") and score(bo) == "1"
    expect finders(hana, id) == ["ann"]
  })
}

test "a shape is published once, whatever the network does" {
  set_time_limit(3m)
  play(() => {
    (ann, id) = (joined("ann"), posted(new_host(), "OWWOWO"))
    tab = ann.open_tab("/puzzles/{id}/fold/0")
    make_hook(tab)
    tab.set_network(each(:lost_request(1), :lost_reply(1), :repeat(5s)))
    tab.click("Publish")
    wait(45s)
    expect finders(ann, id) == ["ann"] and tab.address() == "/puzzles/{id}?shape=1"
  })
}

test "a fold lasts through a reload, and a crossed one in the address is ignored" {
  play(() => {
    id = posted(new_host(), "OWWOWO")
    tab = joined("ann").open_tab("/puzzles/{id}/fold/0")
    make_hook(tab)
    wait(1s)
    tab.reload()
    expect score(tab) == "1"
    tab.visit("/puzzles/{id}/fold/0?path=ESWNN")
    expect score(tab) == "0" and tab.is_disabled("Publish")
  })
}

test "a player who is still folding when time runs out is told" {
  play(() => {
    (ann, id) = (joined("ann"), posted(new_host(), "OWWOWO", run: :hour))
    scenarios.wait(59m)
    tab = ann.open_tab("/puzzles/{id}/fold/0")
    make_hook(tab)
    expect tab.is_enabled("Publish")
    wait(65s)
    expect verdict(tab).starts_with("This puzzle has closed.") and tab.is_disabled("Publish")
  })
}

test "a tight fold fades the beads that can't move" {
  play(() => {
    (ann, id) = (joined("ann"), posted(new_host(), "O".repeat(16)))
    _ = discover(ann, id, 0, "EEESSSWWWNNEESW")
    tab = ann.open_tab("/puzzles/{id}/fold/1")
    expect tab.texts(css(".stuck")) == ["13", "14", "15", "16"]
    tab.click("Bead 14, oily")
    expect tab.is_visible("Bead 14 is boxed in. Try one that isn't faded below.")
  })
}

test "a shape descends from the one that its player started from, and not from the best" {
  play(() => {
    (ann, id) = (joined("ann"), posted(new_host(), "OWWOWO"))
    _ = discover(ann, id, 0, "EEEES")
    _ = discover(ann, id, 0, "ESWWN")
    tab = joined("bo").open_tab("/puzzles/{id}/fold/1")
    pivot_at(tab, 2, "Swing left")
    tab.click("Publish")
    expect ann.send(Server.families.shape(id, 3)).parent == 1
  })
}

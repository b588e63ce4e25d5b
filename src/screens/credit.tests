import test_tabs { BrowserTab, css, open_tab, wait }
import server/scenarios
import ../helpers/accounts { invited, joined, new_host, rename, signed_in }
import ../helpers/games { Hosts, Story, discover, hand, posted, story, three_hosts }
import ../helpers/page { standings }
import ../main { play }
import ../people
import ../roles { Role }

with scenarios, test_tabs

// Gives the finder, the shape and the points on each card.
fn award_cards(tab: BrowserTab, list: Literal) -> List<Text> {
  (finders, shapes) = (tab.texts(css("{list} strong")), tab.texts(css("{list} small")))
  points = tab.texts(css("{list} .badge"))
  List.filled_by(finders.size, i => "{finders[i]}, {shapes[i]}, {points[i]}")
}

test "a record is shown on the road or beside it, with the same points either way" {
  play(() => {
    (ann, bo, id) = (joined("ann"), joined("bo"), posted(new_host(), "OOOOOOOOO"))
    (anns, bos) = ("ann, #1 · 2 contacts, 2 points", "bo, #2 · 4 contacts, 2 points")
    parent = each(0, 1)
    _ = discover(ann, id, 0, "EEEEESWW")
    _ = discover(bo, id, parent, "EESSWWNE")
    tab = ann.open_tab("/puzzles/{id}")
    expect standings(tab) == ["1. ann 2 0 1 1", "1. bo 2 0 1 1"]
    if parent == 0 {
      expect award_cards(tab, ".road") == [bos] and award_cards(tab, ".off-road") == [anns]
      tab.click(css(".off-road button"))
      expect tab.texts(css("aside h2")) == ["Shape 1"]
    } else {
      expect award_cards(tab, ".road") == [anns, bos] and not tab.is_visible("Records off the road")
    }
  })
}

test "each screen that explains points says that they're for beating the best, and for good" {
  play(() => {
    Story { id, ann, .. } = story()
    for tab in [
      open_tab("/"),
      ann.open_tab("/how-to-play"),
      ann.open_tab("/standings"),
      ann.open_tab("/puzzles/{id}"),
    ] {
      words = tab.screen()
      expect words.contains("a point for each contact")
        and words.contains("for good, whichever branch leads later")
    }
  })
}

test "the road shows what each step earned, and the table adds that up" {
  play(() => {
    Story { id, ann, .. } = story()
    tab = ann.open_tab("/puzzles/{id}")
    expect tab.texts(css(".road strong")) == ["ann", "cy", "di"]
    expect tab.texts(css(".road small")) == ["#1 · 2 contacts", "#3 · 1 contact", "#4 · 4 contacts"]
    expect tab.texts(css(".road .badge")) == ["2 points", "Stepping stone", "1 point"]
    expect award_cards(tab, ".off-road") == ["bo, #2 · 3 contacts, 1 point"]
    expect standings(tab) == ["1. ann 2 0 1 1", "2. bo 1 0 1 2", "2. di 1 0 1 1", "4. cy 0 1 0 1"]
  })
}

test "a road of 40 steps is shown whole, and a longer one opens without its stepping stones" {
  set_time_limit(2m)
  play(() => {
    (ann, id) = (joined("ann"), posted(new_host(), "OWWO" + "W".repeat(44)))
    stones = each(39, 40)
    for n in 1..=stones {
      _ = discover(ann, id, n - 1, "E".repeat(n) + "S".repeat(47 - n))
    }

    _ = discover(ann, id, stones, "ES" + "W".repeat(45))
    tab = ann.open_tab("/puzzles/{id}")
    if stones == 39 {
      expect tab.count(css(".road li")) == 40 and not tab.screen().contains("stepping stones")
    } else {
      expect award_cards(tab, ".road") == ["ann, #41 · 1 contact, 1 point"]
      tab.click("Show the 40 stepping stones too")
      expect tab.count(css(".road li")) == 41
      tab.click("Hide the stepping stones")
      expect tab.count(css(".road li")) == 1
    }
  })
}

test "a replay goes from the start to the best, unless a shape is picked on the way" {
  play(() => {
    Story { id, ann, .. } = story()
    tab = ann.open_tab("/puzzles/{id}")
    tab.click("Replay")
    wait(500ms)
    for title in ["The start", "Shape 1", "Shape 3", "Shape 4", "Shape 4"] {
      expect tab.texts(css("aside h2")) == [title]
      wait(1s)
    }

    tab.click("Replay")
    tab.click(css(".road li:first-child button"))
    wait(5s)
    expect tab.texts(css("aside h2")) == ["Shape 1"]
  })
}

test "a new puzzle has no credit to show, and nothing to replay" {
  play(() => {
    hana = new_host()
    tab = hana.open_tab("/puzzles/{posted(hana, "OWWO")}")
    expect tab.is_visible("Nobody has made a contact yet, so all the credit is still to be won.")
    expect tab.texts(css(".stats dd")) == ["0", "0", "0"] and not tab.is_visible("Replay")
  })
}

test "the standings add up every puzzle, and list the latest records" {
  play(() => {
    Story { hana, ann, bo, di, .. } = story()
    opal = posted(hana, "OWWOWO", title: "Opal")
    _ = discover(bo, opal, 0, "ESWWW")
    _ = discover(di, opal, 1, "ESWWN")
    tab = ann.open_tab("/standings")
    expect standings(tab) == ["1. bo 2 0 2 3", "1. di 2 0 2 2", "1. ann 2 0 1 1", "4. cy 0 1 0 1"]
    expect tab.texts(css(".records a")) == [
      "2 contacts in Opal",
      "1 contact in Opal",
      "4 contacts in Pearl",
      "3 contacts in Pearl",
      "2 contacts in Pearl",
    ]
    tab.click("3 contacts in Pearl")
    expect tab.texts(css("aside h2")) == ["Shape 2"]
  })
}

test "the latest records are just the newest six, and include the poster's own" {
  play(() => {
    (hana, ann) = (new_host(), joined("ann"))
    id = posted(hana, "O".repeat(16))
    for contacts in 1..=6 {
      _ = discover(ann, id, contacts - 1, "E".repeat(14 - contacts) + "S" + "W".repeat(contacts))
    }

    _ = discover(hana, id, 6, "EEEEEEESWWWWWWW")
    tab = ann.open_tab("/standings")
    expect tab.texts(css(".records a")) == [7, 6, 5, 4, 3, 2].map(it => "{it} contacts in Pearl")
    expect tab.texts(css(".records small bdi")) == ["hana", "ann", "ann", "ann", "ann", "ann"]
    expect standings(tab) == ["1. ann 6 0 6 6"]
  })
}

test "a host's shapes count in their own puzzle, but overall only in other people's" {
  play(() => {
    ((hana, hana_id), ann, admin) = (invited("hana", :host), joined("ann"), signed_in("admin"))
    id = posted(hana, "OOOOOOOOO")
    _ = discover(hana, id, 0, "EEEESWWW")
    _ = discover(ann, id, 1, "EESSWWNE")
    for role in [Role.host, Role.player] {
      admin.send(Server.people.set_role(hana_id, role))
      tab = ann.open_tab("/puzzles/{id}")
      expect standings(tab) == ["1. hana 3 0 1 1", "2. ann 1 0 1 1"]
      expect tab.texts(css(".standings .badge")) == ["Host"]
        and tab.texts(css(".standings tbody tr:first-child .badge")) == ["Host"]
      tab.click("Standings")
      expect standings(tab) == ["1. ann 1 0 1 1"]
      expect tab.screen().contains("a puzzle that you posted counts only in that puzzle")
    }

    _ = discover(hana, posted(admin, "OWWOWO"), 0, "ESWWW")
    tab = ann.open_tab("/standings")
    expect standings(tab).sorted() == ["1. ann 1 0 1 1", "1. hana 1 0 1 1"]
    expect tab.count(css(".standings .badge")) == 0
  })
}

test "a hand-over moves nobody's credit, and the puzzle marks both its first host and its present one" {
  set_time_limit(2m)
  play(() => {
    (Hosts { id, hana, ivo, .. }, ann) = (three_hosts(), joined("ann"))
    _ = discover(hana, id, 0, "EESWWWWW")
    _ = discover(ivo, id, 1, "EEESWWWW")
    hand(hana, id, "ivo")
    expect standings(ann.open_tab("/standings")) == ["1. ivo 1 0 1 1"]

    _ = discover(ivo, id, 2, "EESSWWNE")
    _ = discover(hana, id, 0, "ESWWWWWW")
    tab = ann.open_tab("/puzzles/{id}")
    expect standings(tab) == ["1. ivo 2 0 2 2", "1. hana 2 0 1 2"]
    expect tab.texts(css(".standings .badge")) == ["Host", "First host"]
    tab.click("Standings")
    expect standings(tab) == ["1. ivo 2 0 2 2"] and tab.count(css(".standings .badge")) == 0
  })
}

test "the standings say so while they're empty" {
  play(() => {
    tab = joined("ann").open_tab("/standings")
    expect tab.is_visible("Nobody has published a shape in someone else's puzzle yet.")
      and tab.is_visible("The first contact will set one.")
  })
}

test "a player's credit follows their account, even if they take a name that another gave up" {
  play(() => {
    Story { cy, di, .. } = story()
    rename(di, "Diana")
    tab = cy.open_tab("/account")
    tab.type("Your name, as other players see it", "di")
    tab.click("Change name")
    tab.click("Standings")
    expect standings(tab)
      == ["1. ann 2 0 1 1", "2. bo 1 0 1 2", "2. Diana 1 0 1 1", "4. di 0 1 0 1"]
  })
}

import test_tabs { css, open_tab }
import server/scenarios { wait }
import ../helpers/accounts { rename, sign_in_by_form }
import ../helpers/games { Story, posted, story }
import ../helpers/page { drawn_links }
import ../main { play }

with scenarios, test_tabs

test "the first screen shows each puzzle's best shape, and sets finished ones apart" {
  play(() => {
    Story { hana, ann, .. } = story()
    _ = posted(hana, "OWWO", title: "Seed", run: :hour)
    tab = ann.open_tab("/")
    expect tab.texts(css("#open h3")) == ["Seed", "Pearl"]
    expect tab.texts(css(".best")) == ["Nobody has made a contact yet", "4 contacts, by di"]
    expect tab.is_visible("9 beads · 5 shapes · hosted by hana")
    tab.close()

    wait(1h)
    later = ann.open_tab("/")
    expect later.texts(css("#open h3")) == ["Pearl"]
      and later.texts(css("#finished h3")) == ["Seed"]
    expect later.texts(css(".badge")) == ["Open", "Closed"]
  })
}

test "a puzzle opens at its best shape, from which a player can go back to the start" {
  play(() => {
    tab = story().ann.open_tab("/")
    tab.click("Pearl")
    expect tab.is_visible("9 beads, hosted by hana.")
    expect tab.texts(css(".stats dd")) == ["4", "5", "4"]
    expect tab.texts(css("aside .row > *")) == ["Shape 4", "Best", "4 contacts"]
    expect tab.has_text(css(".origin"), "Found by di")
    expect tab.has_text(css(".origin"), "It has 3 more than shape 3")
    expect drawn_links(tab, "aside") == "-1,-1 0,-1 1,-1 1,0 0,0 -1,0 -1,1 0,1 1,1"
    expect tab.count(css("aside line.contact")) == 4

    tab.click("shape 3")
    expect tab.texts(css("aside .row > *")) == ["Shape 3", "1 contact"]
    expect tab.has_text(css(".origin"), "It has 1 fewer than shape 1")
    wait(1s)
    tab.click("shape 1")
    expect tab.texts(css("aside .row > *")) == ["Shape 1", "Former record", "2 contacts"]
    wait(1s)
    tab.click("the start")
    expect tab.is_visible("The straight chain, as hana posted it.")
  })
}

test "an address with no such puzzle says so, and one with no such shape shows the best" {
  play(() => {
    Story { id, ann, .. } = story()
    expect ann.open_tab("/puzzles/gone")
      .is_visible("There's no such puzzle. It may have been removed.")
    expect ann.open_tab("/puzzles/{id}?shape=6").texts(css("aside h2")) == ["Shape 4"]
  })
}

test "a visitor who follows a link sees the rules, and gets to the shape by signing in" {
  play(() => {
    tab = open_tab("/puzzles/{story().id}?shape=2")
    expect tab.is_visible("Share the credit") and not tab.received_text().contains("Pearl")
    test_tabs.wait(6s)
    expect tab.texts(css(".sample strong")) == ["4 contacts"]
    sign_in_by_form(tab, "ann", "a-password")
    expect tab.texts(css("aside h2")) == ["Shape 2"]
  })
}

test "no screen is wider than a phone" {
  set_time_limit(2m)
  play(() => {
    Story { id, hana, ann, .. } = story()
    rename(ann, "A".repeat(100))
    tab = hana.open_tab("/")
    tab.resize(360, 740)
    for address in [
      "/",
      "/puzzles/{id}?shape=1",
      "/puzzles/{id}/fold/1",
      "/puzzles/{id}/manage",
      "/post",
      "/standings",
      "/how-to-play",
      "/people",
    ] {
      tab.visit(address)
      expect not tab.overflows_horizontally(css("html"))
    }
  })
}

test "each small picture is of the shape that it stands for" {
  set_time_limit(2m)
  play(() => {
    (best, third) =
      ("-1,-1 0,-1 1,-1 1,0 0,0 -1,0 -1,1 0,1 1,1", "1,-1 2,-1 2,0 1,0 0,0 -1,0 -2,0 -3,0 -4,0")
    tab = story().ann.open_tab("/")
    expect drawn_links(tab, ".cover") == best
    tab.click("Pearl")
    expect drawn_links(tab, ".node.is-best") == best
    expect drawn_links(tab, ".node[aria-label^='Shape 3']") == third
    expect drawn_links(tab, ".road li:nth-child(2)") == third
    expect drawn_links(tab, ".off-road") == drawn_links(tab, ".node[aria-label^='Shape 2']")
    tab.click("List")
    expect drawn_links(tab, ".pick[aria-pressed=true]") == best
    tab.click("Standings")
    expect drawn_links(tab, ".records li:first-child") == best
  })
}

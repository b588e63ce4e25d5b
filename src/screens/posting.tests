import test_tabs { BrowserTab, css, wait }
import server/scenarios
import ../helpers/accounts { joined, new_host }
import ../main { play }
import ../puzzles { Details }

with scenarios, test_tabs

test "a host strings beads together, and mends a chain that can't make a contact" {
  play(() => {
    hana = new_host()
    tab = hana.open_tab("/post")
    for button in [
      "Add oily", "Add watery", "Add watery", "Add watery", "Add oily", "Remove last",
    ] {
      tab.click(button)
    }

    tab.type("Title", "Seed")
    tab.click("Post")
    expect tab.has_text(css("form"), "This chain can't make a contact.")
      and tab.value("Chain") == "OWWW"
    tab.click("Switch bead 4, watery")
    tab.click("Post")
    expect tab.title() == "Seed" and hana.send(Server.puzzles.list())[0].chain == "OWWO"
  })
}

test "a chain can be pasted as biologists write it, but not if it's too short or too long" {
  play(() => {
    tab = new_host().open_tab("/post")
    tab.type("Title", "Seed")
    tab.type("Chain", "hp ph")
    expect tab.count(css(".bead-button")) == 4 and tab.texts(css(".bead-button.oily")) == ["1", "4"]
    tab.type("Chain", each("OWO", "O".repeat(49)))
    tab.click("Post")
    expect tab.has_text(css("form"), "A chain needs 4 to 48 beads")
  })
}

test "a pasted chain that has counts or a mistyped letter isn't posted as some other chain" {
  play(() => {
    hana = new_host()
    tab = hana.open_tab("/post")
    tab.type("Title", "Seed")
    tab.type("Chain", each("(HP)2PH2PHP2HPH2P2HPH", "OWW0WOWWO", "OWWÖWOWWO"))
    tab.click("Post")
    expect hana.send(Server.puzzles.list()).is_empty()
    expect tab.has_text(css("form"), "Write out every bead as O or W, or as H or P.")
    expect tab.count(css(".bead-button")) == 0
  })
}

test "a chain that's strung by the buttons lasts through a reload" {
  play(() => {
    tab = new_host().open_tab("/post")
    tab.type("Title", "Seed")
    for button in ["Add oily", "Add watery", "Add watery", "Add oily"] { tab.click(button) }
    wait(2s)
    tab.reload()
    wait(2s)
    expect (tab.value("Chain"), tab.value("Title")) == ("OWWO", "Seed")
  })
}

test "a classic is offered until it has been posted" {
  play(() => {
    tab = new_host().open_tab("/post")
    tab.click("Use First twist")
    tab.click("Post")
    expect tab.has_text(css("hgroup"), "20 beads") and tab.has_text(css("hgroup"), "has 9 contacts")
    tab.visit("/post")
    expect tab.is_visible("Use Even spacing") and not tab.is_visible("Use First twist")
  })
}

fn classics_offered(tab: BrowserTab) -> List<Text> {
  tab.visit("/post")
  titles = ["First twist", "Even spacing", "Four anchors", "Oily heart", "The long one"]
  titles.filter(title => tab.is_visible("Use {title}")).map(title => Text(title))
}

test "a classic that's typed from its other end isn't offered until it's removed" {
  set_time_limit(2m)
  play(() => {
    tab = new_host().open_tab("/post")
    tab.type("Chain", "OOWWWWOOWWWWOOWWWWOOWWOWW")
    tab.type("Title", "Seed")
    tab.type("Description", "d".repeat(301))
    tab.click("Post")
    expect tab.has_text(css("form"), "Keep this to 300 characters.") and tab.address() == "/post"
    tab.type("Description", "d".repeat(300))
    wait(1s)
    tab.click("Post")
    expect tab.texts(css(".description")) == ["d".repeat(300)]
    puzzle = tab.address()
    expect classics_offered(tab) == ["First twist", "Even spacing", "Oily heart", "The long one"]

    tab.visit("{puzzle}/manage")
    tab.click("Remove puzzle")
    tab.click("Remove")
    expect classics_offered(tab).size == 5
  })
}

test "a player who opens the form is turned away" {
  play(() => {
    expect joined("ann").open_tab("/post").texts(css("h1"))
      == ["You don't have permission to do that."]
  })
}

test "a chain is posted as it was entered, even if the reply is lost, and the form then starts afresh" {
  set_time_limit(2m)
  play(() => {
    hana = new_host()
    tab = hana.open_tab("/post")
    tab.type("Chain", "OWWO")
    tab.type("Title", "S".repeat(61))
    tab.type("Description", "A small one.")
    tab.type("Keep it open", "hour")
    tab.click("Post")
    expect tab.has_text(css("form"), "Enter a title of up to 60 characters.")
    tab.type("Title", "Seed")
    tab.set_network(:lost_reply(1))
    wait(1s)
    tab.click("Post")
    wait(45s)
    [puzzle] = hana.send(Server.puzzles.list()) else panic("it's posted once")
    expect puzzle.details == Details { title: "Seed", description: "A small one." }
    expect puzzle.closes_at == puzzle.best.published_at + 1h and tab.title() == "Seed"
    tab.visit("/post")
    expect entries(tab) == ["", "", "", "open_ended"]
  })
}

type Change =
  | type_chain
  | add_bead
  | switch_bead
  | remove_bead
  | type_title
  | describe
  | choose_run
  | use_classic

type Changes = List<Change> where it.size <= 5
type Absence = reload | link_and_back

fn entries(tab: BrowserTab) -> List<Text> {
  ["Chain", "Title", "Description", "Keep it open"].map(label => tab.value(label))
}

test "the form is as a host left it when they come back, however they filled it in" (
  changes: Changes,
  absence: Absence,
) {
  set_time_limit(3m)
  play(() => {
    tab = new_host().open_tab("/post")
    tab.click("Add oily")
    for change in changes {
      match change {
        :type_chain => tab.type("Chain", "hp ph")
        :add_bead => tab.click("Add watery")
        :switch_bead => if tab.is_enabled("Remove last") {
          tab.click(css(".bead-button", text: "1"))
        }
        :remove_bead => if tab.is_enabled("Remove last") { tab.click("Remove last") }
        :type_title => tab.type("Title", "Seed")
        :describe => tab.type("Description", "A small one.")
        :choose_run => tab.type("Keep it open", "week")
        :use_classic => tab.click("Use First twist")
      }
    }

    left = entries(tab)
    wait(2s)
    match absence {
      :reload => tab.reload()
      :link_and_back => {
        tab.click("How to play")
        tab.back()
      }
    }

    wait(2s)
    expect entries(tab) == left
  })
}

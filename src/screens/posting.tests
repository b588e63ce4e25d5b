import test_tabs { css, wait }
import server/scenarios
import ../account { joined }
import ../main { play }
import ../puzzles { new_host }

with scenarios, test_tabs

test "a host strings beads together, and mends a chain that can't make a contact" {
  play(() => {
    hana = new_host()
    tab = hana.open_tab("/post")
    for button in [
      "Add oily", "Add watery", "Add watery", "Add watery", "Add oily", "Remove last",
    ] {
      tab.click(button)
    }

    tab.type("Title", "Seed")
    tab.click("Post")
    expect tab.has_text(css("form"), "This chain can't make a contact.")
      and tab.value("Chain") == "OWWW"
    tab.click("Switch bead 4, watery")
    tab.click("Post")
    expect tab.title() == "Seed" and hana.send(Server.puzzles.list())[0].chain == "OWWO"
  })
}

test "a chain can be pasted as biologists write it, but not if it's too short or too long" {
  play(() => {
    tab = new_host().open_tab("/post")
    tab.type("Title", "Seed")
    tab.type("Chain", "hp ph")
    expect tab.count(css(".bead-button")) == 4 and tab.texts(css(".bead-button.oily")) == ["1", "4"]
    tab.type("Chain", each("OWO", "O".repeat(49)))
    tab.click("Post")
    expect tab.has_text(css("form"), "A chain needs 4 to 48 beads")
  })
}

test "a pasted chain that has counts or a mistyped letter isn't posted as some other chain" {
  play(() => {
    hana = new_host()
    tab = hana.open_tab("/post")
    tab.type("Title", "Seed")
    tab.type("Chain", each("(HP)2PH2PHP2HPH2P2HPH", "OWW0WOWWO", "OWWÖWOWWO"))
    tab.click("Post")
    expect hana.send(Server.puzzles.list()).is_empty()
    expect tab.has_text(css("form"), "Write out every bead as O or W, or as H or P.")
    expect tab.count(css(".bead-button")) == 0
  })
}

test "a chain that's strung by the buttons lasts through a reload" {
  play(() => {
    tab = new_host().open_tab("/post")
    tab.type("Title", "Seed")
    for button in ["Add oily", "Add watery", "Add watery", "Add oily"] { tab.click(button) }
    wait(2s)
    tab.reload()
    wait(2s)
    expect (tab.value("Chain"), tab.value("Title")) == ("OWWO", "Seed")
  })
}

test "a classic is offered until it has been posted" {
  play(() => {
    tab = new_host().open_tab("/post")
    tab.click("Use First twist")
    tab.click("Post")
    expect tab.has_text(css("hgroup"), "20 beads") and tab.has_text(css("hgroup"), "has 9 contacts")
    tab.visit("/post")
    expect tab.is_visible("Use Even spacing") and not tab.is_visible("Use First twist")
  })
}

test "a player who opens the form is turned away" {
  play(() => {
    expect joined("ann").open_tab("/post").texts(css("h1"))
      == ["You don't have permission to do that."]
  })
}

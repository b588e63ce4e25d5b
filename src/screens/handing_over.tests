import test_tabs { BrowserTab, becomes_true, css, wait }
import server/scenarios { TestClient }
import ../helpers/accounts { id_of, joined, rename, signed_in }
import ../helpers/games { Hosts, hand, host_of, posted, three_hosts }
import ../main { play }
import ../people

with scenarios, test_tabs

fn manage(manager: TestClient, id: Str) -> BrowserTab { manager.open_tab("/puzzles/{id}/manage") }

fn names_to_pick(tab: BrowserTab) -> List<Text> { tab.texts(css(".hand-over option"))[1..] }

// A race is tried both before the question is asked, and while it's open.
fn pick_and_confirm(tab: BrowserTab, name: Str, is_asking: Bool = false, meanwhile: fn()) {
  tab.type("New host", name)
  if is_asking { tab.click("Hand over") }
  meanwhile()
  wait(2s)
  if not is_asking { tab.click("Hand over") }
  tab.click("Hand it over")
}

test "a host picks a name and confirms, lands on the puzzle's page, and can't manage it any more" {
  set_time_limit(2m)
  play(() => {
    (Hosts { id, hana, ivo, .. }, ann) = (three_hosts(), joined("ann"))
    (tab, list) = (manage(hana, id), ann.open_tab("/"))
    expect tab.is_visible("It's hosted by hana.") and names_to_pick(tab) == ["Admin", "ivo", "jo"]
    pick_and_confirm(tab, "ivo", () => tab.set_network(each(:ok, :lost_reply(3))))
    expect becomes_true(30s, () => tab.is_visible("Handed over to ivo."))
    expect tab.address() == "/puzzles/{id}" and tab.is_visible("9 beads, hosted by ivo.")
    expect not tab.is_visible("Manage") and ivo.open_tab("/puzzles/{id}").is_visible("Manage")
    expect tab.is_visible("The straight chain, as hana posted it.")
    expect becomes_true(5s, () => list.is_visible("9 beads · 0 shapes · hosted by ivo"))
  })
}

test "nothing is handed over until a name is picked and the question is answered" {
  play(() => {
    Hosts { id, hana, .. } = three_hosts()
    tab = manage(hana, id)
    tab.click("Hand over")
    expect not tab.is_visible("Hand it over")
    tab.type("New host", "jo")
    tab.click("Hand over")
    expect tab.is_visible("Hand Pearl to jo?") and tab.has_text(css("dialog"), "jo@example.com")
    tab.click("Cancel")
    expect host_of(hana, id) == "hana" and tab.address() == "/puzzles/{id}/manage"
  })
}

test "the screen says so while there's nobody to pick" {
  play(() => {
    (admin, _) = (signed_in("admin"), joined("ann"))
    tab = manage(admin, posted(admin, "OWWO"))
    expect tab.is_visible("There's no other host or admin to hand it to.")
      and not tab.is_visible("Hand over")
    admin.send(Server.people.set_role(id_of(admin, "ann"), :host))
    expect becomes_true(5s, () => tab.is_visible("Hand over")) and names_to_pick(tab) == ["ann"]
  })
}

test "a hand-over to someone who has just been made a player is refused, and says why" {
  is_asking = each(false, true)
  play(() => {
    Hosts { id, admin, hana, .. } = three_hosts()
    tab = manage(hana, id)
    pick_and_confirm(tab, "ivo", is_asking: is_asking, () => {
      admin.send(Server.people.set_role(id_of(admin, "ivo"), :player))
    })

    expect tab.is_visible("It can't be handed to ivo, who isn't a host or an admin.")
    expect host_of(hana, id) == "hana" and names_to_pick(tab) == ["Admin", "jo"]
  })
}

test "a name that was picked before someone else's hand-over has to be picked again" {
  set_time_limit(2m)
  is_asking = each(false, true)
  play(() => {
    Hosts { id, admin, hana, jo, .. } = three_hosts()
    tab = manage(admin, id)
    pick_and_confirm(tab, "jo", is_asking: is_asking, () => hand(hana, id, "ivo"))
    expect tab.screen().contains("This puzzle was handed to ivo after you picked.")
    expect tab.is_visible("It's hosted by ivo.") and host_of(admin, id) == "ivo"
    pick_and_confirm(tab, "jo", () => {})
    expect tab.is_visible("9 beads, hosted by jo.") and tab.is_visible("Manage")

    pick_and_confirm(manage(jo, id), "hana", () => {})
    back = manage(hana, id)
    back.click("Close now")
    expect back.is_visible("It's hosted by hana.") and back.is_visible("Reopen")
  })
}

test "a name that's picked after someone else's hand-over has shown isn't refused" {
  play(() => {
    Hosts { id, admin, hana, .. } = three_hosts()
    tab = manage(admin, id)
    hand(hana, id, "ivo")
    expect becomes_true(5s, () => tab.is_visible("It's hosted by ivo."))
    pick_and_confirm(tab, "jo", () => {})
    expect host_of(admin, id) == "jo"
  })
}

test "a host whose puzzle is handed over while they're confirming is told that it isn't theirs" {
  play(() => {
    Hosts { id, admin, hana, .. } = three_hosts()
    tab = manage(hana, id)
    tab.type("New host", "jo")
    tab.click("Hand over")
    hand(admin, id, "ivo")
    wait(2s)
    expect tab.is_visible("Only this puzzle's host, or an admin, can manage it.")
    tab.click("Go to the puzzles")
    expect not tab.is_visible("Hand it over") and host_of(admin, id) == "ivo"
  })
}

test "a puzzle is handed over on a phone, even to someone with the longest name" {
  set_time_limit(2m)
  play(() => {
    (Hosts { id, hana, ivo, .. }, name) = (three_hosts(), "I".repeat(100))
    rename(ivo, name)
    tab = manage(hana, id)
    tab.resize(360, 740)
    pick_and_confirm(tab, name, is_asking: true, () => {
      expect not tab.overflows_horizontally(css("html"))
      expect not tab.overflows_horizontally(css("dialog"))
    })

    expect tab.is_visible("9 beads, hosted by {name}.")
    expect not tab.overflows_horizontally(css("html"))
  })
}

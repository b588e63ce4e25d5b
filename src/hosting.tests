import test_tabs { css }
import server/scenarios { TestClient, anonymous, kill, start, wait }
import ../share/moves { right }
import ./families
import ./helpers/accounts { id_of, invited, joined, new_host, signed_in }
import ./helpers/games { Hosts, discover, hand, host_of, posted, schedule, tenure, three_hosts }
import ./main { play }
import ./people

with scenarios

fn check_cannot_manage(outsider: TestClient, id: Str) {
  (seen, renaming) =
    (schedule(outsider, id), Edit.of(Details { title: "Pearl" }, Details { title: "Mine" }))
  expect not outsider.send(Server.puzzles.may_manage(id))
  expect outsider.send(Server.hosting.managed(id)) fails e and e.kind is :forbidden
  expect outsider.send(Server.hosting.succession(id)) fails e and e.kind is :forbidden
  expect outsider.send(Server.hosting.update(id, renaming)) fails e and e.kind is :forbidden
  expect outsider.send(Server.hosting.close(seen)) fails e and e.kind is :forbidden
  expect outsider.send(Server.hosting.keep_open(seen, :day)) fails e and e.kind is :forbidden
  expect outsider.send(Server.hosting.remove(id)) fails e and e.kind is :forbidden
}

test "a puzzle is managed by its host while they are one, and by an admin" {
  play(() => {
    ((hana, hana_id), admin) = (invited("hana", :host), signed_in("admin"))
    id = posted(hana, "OWWO")
    check_cannot_manage(joined("ann"), id)
    check_cannot_manage(new_host("hugo"), id)
    admin.send(Server.people.set_role(hana_id, :player))
    check_cannot_manage(hana, id)
    admin.send(Server.hosting.remove(id))
  })
}

test "a puzzle isn't closed from a screen that hasn't seen its new closing time" {
  play(() => {
    hana = new_host()
    id = posted(hana, "OWWO", run: :hour)
    earlier = schedule(hana, id)
    signed_in("admin").send(Server.hosting.keep_open(earlier, :week))
    expect hana.send(Server.hosting.close(earlier)) fails e and e.code == "changed_elsewhere"
    wait(2h)
    expect hana.send(Server.puzzles.one(id)).is_open
  })
}

test "a puzzle can't be removed once it has a shape" {
  play(() => {
    hana = new_host()
    id = posted(hana, "OWWO")
    _ = discover(joined("ann"), id, 0, "EES")
    expect hana.send(Server.hosting.remove(id)) fails e and e.message.contains("this puzzle stays")
  })
}

test "a puzzle isn't given a title that can't be seen" {
  play(() => {
    hana = new_host()
    expect posted(hana, "OWWO", title: "\u{3164}") fails e and e.kind is :invalid
    blanking = Edit.of(Details { title: "Pearl" }, Details { title: "\u{3164}" })
    expect hana.send(Server.hosting.update(posted(hana, "OWWO"), blanking)) fails e
      and e.kind is :invalid
  })
}

// ## Handing a puzzle over

fn candidates_for(manager: TestClient, id: Str) -> List<Text> {
  manager.send(Server.hosting.succession(id)).candidates.map(candidate => copy candidate.name)
}

test "a hand-over changes just the host, who can then manage the puzzle in the old one's place" {
  play(() => {
    (Hosts { id, hana, ivo, .. }, ann) = (three_hosts(), joined("ann"))
    _ = discover(ann, id, 0, "EEEESWWW", moves: [right(5), right(6)])
    (puzzle, family) = (ann.send(Server.puzzles.one(id)), ann.send(Server.families.of_puzzle(id)))
    hand(hana, id, "ivo")
    kill()
    start([])
    expect ann.send(Server.puzzles.list()) == [Summary { ..puzzle, host: "ivo" }]
    expect ann.send(Server.families.of_puzzle(id)) == family
    expect ann.send(Server.families.moves(id, 1)) == [right(5), right(6)]
    check_cannot_manage(hana, id)
    expect hana.send(Server.hosting.hand_over(tenure(ivo, id), id_of(ivo, "hana"))) fails e
      and e.kind is :forbidden

    _ = ivo.send(Server.hosting.update(id, Edit.of(puzzle.details, Details { title: "Opal" })))
    ivo.send(Server.hosting.close(schedule(ivo, id)))
    expect not ann.send(Server.puzzles.one(id)).is_open
    ivo.send(Server.hosting.keep_open(schedule(ivo, id), :day))
    reopened = ann.send(Server.puzzles.one(id))
    expect reopened.is_open and reopened.details.title == "Opal" and reopened.host == "ivo"
  })
}

test "a puzzle is only handed to another host or admin who has joined and isn't disabled" {
  play(() => {
    (Hosts { id, admin, hana, .. }, _) = (three_hosts(), joined("ann"))
    admin.send(Server.people.set_disabled(invited("kim", :host).1, true))
    admin.send(Server.people.invite("lu", "lu@example.com", :host))
    expect candidates_for(hana, id) == ["Admin", "ivo", "jo"]
      and candidates_for(admin, id) == candidates_for(hana, id)
    seen = tenure(hana, id)
    for (name, bar) in [
      ("ann", "isn't a host or an admin"),
      ("hana", "already hosts this puzzle"),
      ("kim", "has been disabled"),
      ("lu", "hasn't joined yet"),
    ] {
      for manager in [copy hana, copy admin] {
        expect hand(manager, id, name) fails e
          and e.message == "It can't be handed to {name}, who {bar}."
      }
    }

    for nobody in ["nobody", ""] {
      expect hana.send(Server.hosting.hand_over(seen, nobody)) fails e
        and e.message == "There's no such person."
    }

    expect host_of(hana, id) == "hana" and tenure(hana, id).value == seen.value
  })
}

test "another host, a player and a visitor can't hand a puzzle to anyone" {
  play(() => {
    (Hosts { id, hana, ivo, .. }, ann) = (three_hosts(), joined("ann"))
    for name in ["ivo", "jo", "ann", "admin"] {
      handing = Server.hosting.hand_over(tenure(hana, id), id_of(hana, name))
      expect ivo.send(handing) fails e and e.kind is :forbidden
      expect ann.send(handing) fails e and e.kind is :forbidden
      expect anonymous().send(handing) fails e and e.kind is :signed_out
    }

    expect host_of(hana, id) == "hana"
  })
}

test "a disabled host's closed puzzle is handed on, reopened, handed on again and removed" {
  play(() => {
    Hosts { id, admin, hana, ivo, jo } = three_hosts()
    hana.send(Server.hosting.close(schedule(hana, id)))
    admin.send(Server.people.set_disabled(id_of(admin, "hana"), true))
    hand(admin, id, "ivo")
    expect not ivo.send(Server.puzzles.one(id)).is_open
    ivo.send(Server.hosting.keep_open(schedule(ivo, id), :week))
    hand(ivo, id, "jo")
    expect jo.send(Server.puzzles.one(id)).is_open
    check_cannot_manage(ivo, id)
    jo.send(Server.hosting.remove(id))
    expect jo.send(Server.puzzles.list()).is_empty()
  })
}

test "an admin takes a puzzle over, and can still manage it once they've handed it on" {
  play(() => {
    Hosts { id, admin, .. } = three_hosts()
    hand(admin, id, "admin")
    expect host_of(admin, id) == "Admin" and candidates_for(admin, id) == ["hana", "ivo", "jo"]
    hand(admin, id, "jo")
    admin.send(Server.hosting.remove(id))
  })
}

test "a choice is refused after someone else's hand-over, even if the puzzle has come back" {
  play(() => {
    Hosts { id, admin, hana, ivo, .. } = three_hosts()
    late = Server.hosting.hand_over(tenure(admin, id), id_of(admin, "jo"))
    hand(hana, id, "ivo")
    expect admin.send(late) fails e and e.message.contains("handed to ivo after you picked")
    hand(ivo, id, "hana")
    expect admin.send(late) fails e and e.message.contains("handed to hana after you picked")
    expect host_of(admin, id) == "hana"
  })
}

test "editing or closing a puzzle doesn't spoil a choice of its new host" {
  play(() => {
    Hosts { id, admin, hana, .. } = three_hosts()
    handing = Server.hosting.hand_over(tenure(admin, id), id_of(admin, "jo"))
    renaming = Edit.of(Details { title: "Pearl" }, Details { title: "Opal" })
    _ = hana.send(Server.hosting.update(id, renaming))
    hana.send(Server.hosting.close(schedule(hana, id)))
    admin.send(handing)
    puzzle = hana.send(Server.puzzles.one(id))
    expect puzzle.host == "jo" and puzzle.details.title == "Opal" and not puzzle.is_open
  })
}

// ## Through the page

test "a host renames a puzzle, closes it and reopens it" with test_tabs {
  play(() => {
    (hana, ann) = (new_host(), joined("ann"))
    id = posted(hana, "OWWO")
    expect not ann.open_tab("/puzzles/{id}").is_visible("Manage")
    tab = hana.open_tab("/puzzles/{id}")
    tab.click("Manage")
    tab.type("Title", "Opal")
    tab.click("Save")
    expect ann.send(Server.puzzles.one(id)).details.title == "Opal"

    tab.click("Close now")
    expect tab.has_text(css(".schedule"), "It closed on Mar 1, 2027")
    expect discover(ann, id, 0, "ESW") fails e and e.message.contains("has closed")

    wait(1s)
    tab.type("From now, keep it open", "week")
    tab.click("Reopen")
    expect tab.has_text(css(".schedule"), "It closes on Mar 8, 2027")
    expect discover(ann, id, 0, "ESW") == 1
  })
}

test "a host removes a mistake, and can then post that chain again" with test_tabs {
  play(() => {
    hana = new_host()
    tab = hana.open_tab("/puzzles/{posted(hana, "OWWO")}/manage")
    tab.click("Remove puzzle")
    tab.click("Remove")
    expect tab.address() == "/" and tab.is_visible("No chain has been posted yet.")
    _ = posted(hana, "OWWO")
  })
}

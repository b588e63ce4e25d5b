import test_tabs { css }
import server/scenarios { TestClient, wait }
import ./account { joined, signed_in }
import ./main { play }
import ./people { invited }
import ./puzzles { new_host, posted }
import ./shapes { discover }

with scenarios

pub fn schedule(host: TestClient, id: Str) -> Seen<Schedule> {
  Seen.of(Schedule { id, closes_at: host.send(Server.puzzles.one(id)).closes_at })
}

fn check_cannot_manage(outsider: TestClient, id: Str) {
  (seen, renaming) =
    (schedule(outsider, id), Edit.of(Details { title: "Pearl" }, Details { title: "Mine" }))
  expect not outsider.send(Server.puzzles.may_manage(id))
  expect outsider.send(Server.hosting.managed(id)) fails e and e.kind is :forbidden
  expect outsider.send(Server.hosting.update(id, renaming)) fails e and e.kind is :forbidden
  expect outsider.send(Server.hosting.close(seen)) fails e and e.kind is :forbidden
  expect outsider.send(Server.hosting.keep_open(seen, :day)) fails e and e.kind is :forbidden
  expect outsider.send(Server.hosting.remove(id)) fails e and e.kind is :forbidden
}

test "a puzzle is managed by its host while they are one, and by an admin" {
  play(() => {
    ((hana, hana_id), admin) = (invited("hana", :host), signed_in("admin"))
    id = posted(hana, "OWWO")
    check_cannot_manage(joined("ann"), id)
    check_cannot_manage(new_host("hugo"), id)
    admin.send(Server.people.set_role(hana_id, :player))
    check_cannot_manage(hana, id)
    admin.send(Server.hosting.remove(id))
  })
}

test "a puzzle isn't closed from a screen that hasn't seen its new closing time" {
  play(() => {
    hana = new_host()
    id = posted(hana, "OWWO", run: :hour)
    earlier = schedule(hana, id)
    signed_in("admin").send(Server.hosting.keep_open(earlier, :week))
    expect hana.send(Server.hosting.close(earlier)) fails e and e.code == "changed_elsewhere"
    wait(2h)
    expect hana.send(Server.puzzles.one(id)).is_open
  })
}

test "a puzzle can't be removed once it has a shape" {
  play(() => {
    hana = new_host()
    id = posted(hana, "OWWO")
    _ = discover(joined("ann"), id, 0, "EES")
    expect hana.send(Server.hosting.remove(id)) fails e and e.message.contains("this puzzle stays")
  })
}

test "a puzzle isn't given a title that can't be seen" {
  play(() => {
    hana = new_host()
    expect posted(hana, "OWWO", title: "\u{3164}") fails e and e.kind is :invalid
    blanking = Edit.of(Details { title: "Pearl" }, Details { title: "\u{3164}" })
    expect hana.send(Server.hosting.update(posted(hana, "OWWO"), blanking)) fails e
      and e.kind is :invalid
  })
}

// ## Through the page

test "a host renames a puzzle, closes it and reopens it" with test_tabs {
  play(() => {
    (hana, ann) = (new_host(), joined("ann"))
    id = posted(hana, "OWWO")
    expect not ann.open_tab("/puzzles/{id}").is_visible("Manage")
    tab = hana.open_tab("/puzzles/{id}")
    tab.click("Manage")
    tab.type("Title", "Opal")
    tab.click("Save")
    expect ann.send(Server.puzzles.one(id)).details.title == "Opal"

    tab.click("Close now")
    expect tab.has_text(css(".schedule"), "It closed on Mar 1, 2027")
    expect discover(ann, id, 0, "ESW") fails e and e.message.contains("has closed")

    wait(1s)
    tab.type("From now, keep it open", "week")
    tab.click("Reopen")
    expect tab.has_text(css(".schedule"), "It closes on Mar 8, 2027")
    expect discover(ann, id, 0, "ESW") == 1
  })
}

test "a host removes a mistake, and can then post that chain again" with test_tabs {
  play(() => {
    hana = new_host()
    tab = hana.open_tab("/puzzles/{posted(hana, "OWWO")}/manage")
    tab.click("Remove puzzle")
    tab.click("Remove")
    expect tab.address() == "/" and tab.is_visible("No chain has been posted yet.")
    _ = posted(hana, "OWWO")
  })
}

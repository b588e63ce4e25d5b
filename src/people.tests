import calls { Edit }
import test_tabs { css, open_tab }
import server/scenarios { TestClient, anonymous, checkpoint, kill, start, wait }
import ./helpers/accounts {
  everyones_names, id_of, invited, joined, mailed_code, new_host, signed_in, taken,
}
import ./helpers/games { discover, posted }
import ./helpers/page { standings }
import ./helpers/racing { race }
import ./main { play }
import ./people
import ./reset

test "an admin invites someone as a host, demotes them, and disables them"
    with scenarios, test_tabs {
  play(() => {
    (office, since) = (signed_in("admin").open_tab("/"), checkpoint())
    office.click("People")
    office.type("Their name", "ann")
    office.type("Their email", "ann@example.com")
    office.type("Their role", "host")
    office.click("Invite")
    anonymous().send(Server.reset.set_password(mailed_code("ann", since), "a-password"))

    ann = signed_in("ann")
    expect ann.send(Server.people.list()).size == 2
    office.click("Make ann@example.com player")
    expect ann.send(Server.people.list()) fails e and e.kind is :forbidden
    office.click("Disable ann@example.com")
    expect ann.send(Server.people.list()) fails e and e.kind is :signed_out
  })
}

test "a host can't give a role, or change another host or an admin" with scenarios {
  play(() => {
    ((ann, _), _) = (invited("ann", :host), invited("bo", :host))
    inviting = Server.people.invite("cy", "cy@example.com", :host)
    expect ann.send(inviting) fails e and e.kind is :forbidden
    for person in ann.send(Server.people.list()) {
      expect ann.send(Server.people.set_disabled(person.id, true)) fails e and e.kind is :forbidden
    }
  })
}

// Gives the people whom this viewer's People screen offers to disable.
fn offered_to_disable(viewer: TestClient, everyone: [Str]) -> List<Text> {
  tab = viewer.open_tab("/people")
  everyone.filter(name => tab.is_visible("Disable {name}@example.com")).map(name => Text(name))
}

test "a host may change only players, and an admin anyone else, even if they're only invited"
    with scenarios, test_tabs {
  play(() => {
    (admin, hana, _) = (signed_in("admin"), new_host(), joined("ann"))
    hana.send(Server.people.invite("lu", "lu@example.com", :player))
    admin.send(Server.people.invite("kim", "kim@example.com", :host))
    admin.send(Server.people.invite("olga", "olga@example.com", :admin))
    everyone = ["admin", "hana", "ann", "lu", "kim", "olga"]
    expect offered_to_disable(hana, everyone) == ["ann", "lu"]
    expect offered_to_disable(admin, everyone) == ["hana", "ann", "lu", "kim", "olga"]

    before = admin.send(Server.people.list())
    expect hana.send(Server.people.withdraw(id_of(hana, "kim"))) fails e and e.kind is :forbidden
    expect hana.send(Server.people.invite("kim", "kim@example.com", :player)) fails e
      and e.kind is :forbidden
    expect admin.send(Server.people.set_role(id_of(admin, "admin"), :host)) fails e
      and e.kind is :forbidden
    expect admin.send(Server.people.list()) == before
  })
}

test "an admin can disable another, even the first, but not themselves" with scenarios {
  play(() => {
    ((ann, ann_id), first) = (invited("ann", :admin), signed_in("admin"))
    ann.send(Server.people.set_disabled(id_of(ann, "admin"), true))
    expect first.send(Server.people.list()) fails e and e.kind is :signed_out
    expect ann.send(Server.people.set_disabled(ann_id, true)) fails e and e.kind is :forbidden
  })
}

test "a disabled player keeps their name until an admin renames them, and keeps their credit"
    with scenarios, test_tabs {
  play(() => {
    (hana, _, bo, cy) = (new_host(), joined("Ann"), joined("Bo"), joined("Cy"))
    (id, bo_id) = (posted(hana, "OOOOOOOOO"), id_of(hana, "Bo"))
    _ = discover(bo, id, 0, "EEEEESWW")
    hana.send(Server.people.set_disabled(bo_id, true))
    expect cy.send(Server.account.rename(Edit.of("Cy", "Bo"))) fails e and e.message == taken
    for other in [hana, cy] {
      expect other.send(Server.people.rename(bo_id, Edit.of("Bo", "Player 7"))) fails e
        and e.kind is :forbidden
    }

    expect hana.send(Server.people.invite("Player 7", "Bo@example.com", :player)) fails e
      and e.code == "taken"
    expect not hana.open_tab("/people").screen().contains("Rename")

    office = signed_in("admin").open_tab("/people")
    office.click("Rename Bo@example.com")
    expect office.value("Their new name") == "Bo"
    office.type("Their new name", "Ann")
    office.click("Change name")
    expect office.is_visible(taken)
    office.type("Their new name", "Player 7")
    office.click("Change name")
    expect office.count(css("dialog")) == 0
      and office.screen().contains("Player 7 (Bo@example.com)")

    tab = cy.open_tab("/puzzles/{id}")
    expect tab.count(css(".node[aria-label='Shape 1, 2 contacts, by Player 7']")) == 1
    expect standings(tab) == ["1. Player 7 2 0 1 1"]
    tab.click("Standings")
    expect standings(tab) == ["1. Player 7 2 0 1 1"]
  })
}

test "an admin can rename themselves, another admin and someone who's invited"
    with scenarios, test_tabs {
  play(() => {
    (admin, _) = (signed_in("admin"), invited("ann", :admin))
    admin.send(Server.people.invite("bo", "bo@example.com", :player))
    office = admin.open_tab("/people")
    for (user, name) in [("admin", "Olga"), ("ann", "ANN"), ("bo", "Admin")] {
      office.click("Rename {user}@example.com")
      office.type("Their new name", name)
      office.click("Change name")
    }

    expect everyones_names() == ["Olga", "ANN", "Admin"]
  })
}

test "an admin's renaming is refused if it's out of date, is for nobody, or can't be read"
    with scenarios {
  play(() => {
    (admin, (ann, id)) = (signed_in("admin"), invited("ann"))
    _ = ann.send(Server.account.rename(Edit.of("ann", "Annie")))
    expect admin.send(Server.people.rename(id, Edit.of("ann", "Fox"))) fails e
      and e.code == "changed_elsewhere"
    expect admin.send(Server.people.rename("nobody", Edit.of("ann", "Fox"))) fails e
      and e.kind is :not_found
    expect admin.send(Server.people.rename(id, Edit.of("Annie", "\u{3164}"))) fails e
      and e.kind is :invalid
    expect everyones_names() == ["Admin", "Annie"]
  })
}

fn can_sign_in(name: Str) -> Bool {
  anonymous().post_call(Server.account.sign_in("{name}@example.com", "a-password")).status() < 300
}

test "only an admin enables an account, whoever disabled it" with scenarios, test_tabs {
  play(() => {
    (admin, hana, ann, bo) = (signed_in("admin"), new_host(), joined("Ann"), joined("Bo"))
    id = posted(hana, "OOOOOOOOO")
    _ = discover(ann, id, 0, "EEEEESWW")
    _ = discover(bo, id, 1, "EEEESWWW")
    admin.send(Server.people.set_disabled(id_of(admin, "Ann"), true))
    tab = hana.open_tab("/people")
    tab.click("Disable Bo@example.com")

    for _ in 0..2 {
      for name in ["Ann", "Bo"] {
        expect hana.send(Server.people.set_disabled(id_of(hana, name), false)) fails e
          and e.kind is :forbidden
          and e.message == "It takes an admin to enable an account."
        expect not can_sign_in(name)
      }

      tab.reload()
      expect tab.texts(css(".list small"))
        == ["admin", "host", "player, disabled", "player, disabled"]
      expect tab.count(css(".list button")) == 0
      kill()
      start([])
    }

    office = admin.open_tab("/people")
    for name in ["Ann", "Bo"] {
      office.click("Enable {name}@example.com")
      expect standings(signed_in(name).open_tab("/standings"))
        == ["1. Ann 2 0 1 1", "2. Bo 1 0 1 1"]
    }
  })
}

test "only an admin deletes a disabled invitation, since that frees its address"
    with scenarios, test_tabs {
  play(() => {
    (admin, hana) = (signed_in("admin"), new_host())
    for name in ["ann", "bo"] {
      hana.send(Server.people.invite(name, "{name}@example.com", :player))
    }

    admin.send(Server.people.set_disabled(id_of(admin, "ann"), true))
    expect hana.send(Server.people.withdraw(id_of(hana, "ann"))) fails e
      and e.kind is :forbidden
      and e.message == "It takes an admin to delete a disabled invitation."

    tab = hana.open_tab("/people")
    expect tab.is_visible("player, invited, disabled")
      and not tab.is_visible("Delete ann@example.com")
    tab.click("Delete bo@example.com")
    admin.open_tab("/people").click("Delete ann@example.com")
    expect everyones_names() == ["Admin", "hana"]
  })
}

test "a disabled account isn't let back in by a mailed link, an invitation or joining again"
    with scenarios {
  play(() => {
    (admin, hana, since) = (signed_in("admin"), new_host(), checkpoint())
    hana.send(Server.people.invite("ann", "ann@example.com", :player))
    var code = mailed_code("ann", since)
    has_joined = each(false, true)
    if has_joined {
      anonymous().send(Server.reset.set_password(code, "a-password"))
      wait(15m)
      asked = checkpoint()
      anonymous().send(Server.reset.send_link("ann@example.com"))
      code = mailed_code("ann", asked)
    }

    admin.send(Server.people.set_disabled(id_of(admin, "ann"), true))
    expect anonymous().send(Server.reset.set_password(code, "a-password")) fails _
    expect hana.send(Server.people.invite("ann", "ANN@example.com", :player)) fails e
      and e.code == "taken"

    asked_to_join = checkpoint()
    anonymous().send(Server.account.join("Annie", "ann@example.com", "a-password", none))
    joining = Server.account.join(
      "Annie",
      "ann@example.com",
      "a-password",
      mailed_code("ann", asked_to_join),
    )
    expect anonymous().send(joining) fails _
    expect not can_sign_in("ann")
  })
}

test "an invitation that's disabled as a host deletes it is either gone first, or stays disabled"
    with scenarios {
  play(() => {
    (admin, hana) = (signed_in("admin"), new_host())
    hana.send(Server.people.invite("ann", "ann@example.com", :player))
    id = id_of(hana, "ann")
    requests = [
      admin.new_call(Server.people.set_disabled(id, true)),
      hana.new_call(Server.people.withdraw(id)),
    ]
    race(requests, replies => {
      left = admin.send(Server.people.list()).filter(it => it.id == id).map(it => it.is_disabled)
      if replies[0].status() < 300 {
        expect replies[1].status() == 403 and left == [true]
      } else {
        expect replies[1].status() < 300 and left.is_empty()
      }
    })
  })
}

import calls { Edit }
import test_tabs { open_tab }
import server/scenarios { anonymous, checkpoint, kill, start }
import ./account
import ./helpers/accounts {
  everyones_names, id_of, joined, mailed_code, new_host, rename, signed_in, taken,
}
import ./helpers/racing { race }
import ./main { play }
import ./people

table Unseen         | text: Str {
  nothing            | ""
  space              | " "
  no_break_space     | "\u{a0}"
  wide_space         | "\u{3000}"
  zero_width_space   | "\u{200b}"
  joiner             | "\u{200d}"
  soft_hyphen        | "\u{ad}"
  direction_mark     | "\u{200f}"
  variation_selector | "\u{fe0f}"
  hangul_filler      | "\u{3164}"
  blank_braille      | "\u{2800}"
  object_placeholder | "\u{fffc}"
  null_notehead      | "\u{1d159}"
  tag                | "\u{e0041}"
}

// `large` has a hole where something unseen may go. No two of these spell one another.
table Letter | small: Str | large: Str {
  a          | "a"        | "A_"
  cyrillic_a | "а"        | "А_"
  e          | "e"        | "_E"
  e_umlaut   | "ë"        | "E_\u{308}"
  sharp_s    | "ß"        | "S_S"
  sigma      | "ς"        | "Σ_"
  hyphen     | "-"        | "_-"
  two        | "2"        | "2_"
  mountain   | "山"       | "山_"
  fox        | "🦊"       | "🦊_"
}

test "names are the same just when their letters are, whatever the case and whatever doesn't show" (
  disguised: List<(Letter, Unseen)>,
  at: u8,
  replacement: Letter,
) {
  key = key_of(disguised.map(((letter, unseen)) => letter.large.replace("_", unseen.text)).join(""))
  letters = disguised.map(it => it.0)
  var others = copy letters
  if not others.is_empty() { others[Int(at) % others.size] = replacement }
  for candidate in [copy letters, others, letters + [replacement]] {
    expect (key_of(candidate.map(letter => Text(letter.small)).join("")) == key)
      == (candidate == letters)
  }
}

test "a visitor can't join under the admin's name" with scenarios {
  play(() => {
    (since, email) = (checkpoint(), "di@example.com")
    anonymous().send(Server.account.join("Admin", email, "a-password", none))
    code = mailed_code("di", since)
    expect anonymous().send(Server.account.join("Admin", email, "a-password", code)) fails e
      and e.kind is :invalid
    expect everyones_names() == ["Admin"]
  })
}

test "a visitor learns that a name is taken only with the right code, and can then choose another"
    with scenarios, test_tabs {
  play(() => {
    (tab, since) = (open_tab("/"), checkpoint())
    tab.click("Create an account")
    tab.type("Email", "di@example.com")
    tab.type("Name", "admin")
    tab.type("Password", "a-password")
    tab.click("Join")
    code = mailed_code("di", since)
    tab.type("Code", "aaaa-bbbb-cccc")
    tab.click("Join")
    expect tab.screen().contains("That code is wrong") and not tab.received_text().contains(taken)
    tab.type("Code", code)
    tab.click("Join")
    expect tab.is_visible(taken) and everyones_names() == ["Admin"]
    tab.type("Name", "Di")
    tab.click("Join")
    expect tab.is_visible("Sign out") and everyones_names() == ["Admin", "Di"]
  })
}

test "without the right code, a taken name gets the same reply as a free one" with scenarios {
  play(() => {
    code = each(none, some(Text("aaaa-bbbb-cccc")))
    replies = [UserName("admin"), UserName("Di")].map(name => {
      reply = anonymous().post_call(Server.account.join(name, "di@example.com", "a-password", code))
      (reply.status(), copy reply.body)
    })

    expect replies[0] == replies[1]
  })
}

test "a player can respell their name, and nobody else can have it until it's given up"
    with scenarios, test_tabs {
  play(() => {
    (ann, bo) = (joined("ann"), joined("bo"))
    rename(ann, "Ann Lee")
    tab = bo.open_tab("/account")
    for name in ["ann lee", "AnnLee", "Ann Lee\u{200b}"] {
      tab.type("Your name, as other players see it", name)
      tab.click("Change name")
      expect tab.is_visible(taken) and everyones_names() == ["Admin", "Ann Lee", "bo"]
    }

    rename(ann, "ANN LEE")
    expect everyones_names() == ["Admin", "ANN LEE", "bo"]
    rename(ann, "Annie")
    rename(bo, "Ann Lee")
    expect everyones_names() == ["Admin", "Annie", "Ann Lee"]
  })
}

test "an invitation needs a free name, and holds it until it's withdrawn" with scenarios {
  play(() => {
    (hana, bo, since) = (new_host(), joined("bo"), checkpoint())
    expect hana.send(Server.people.invite("B O", "di@example.com", :player)) fails e
      and e.message == taken
    expect everyones_names() == ["Admin", "hana", "bo"]
    expect scenarios.consistently(20s, () => since.outgoing_calls("MAIL").is_empty())

    // Another invitation to the address may change or keep its name, but can't take another's.
    for name in [UserName("Dee"), UserName("Di"), UserName("Di")] {
      hana.send(Server.people.invite(name, "di@example.com", :player))
    }

    expect hana.send(Server.people.invite("Bo", "di@example.com", :player)) fails e
      and e.message == taken
    expect rename(bo, "di") fails e and e.message == taken
    hana.send(Server.people.withdraw(id_of(hana, "di")))
    rename(bo, "di")
    expect everyones_names() == ["Admin", "hana", "di"]
  })
}

test "the longest name is compared whole, even after a restart" with scenarios {
  play(() => {
    (ann, bo, stem) = (joined("ann"), joined("bo"), each("\u{1d160}", "\u{1fb7}").repeat(99))
    rename(ann, "{stem}a")
    kill()
    start([])
    expect rename(bo, "{stem}A") fails e and e.message == taken
    rename(bo, "{stem}b")
  })
}

test "an admin who's added from the settings takes the first free name" with scenarios {
  play(() => {
    rename(joined("ann"), "admin2")
    start(["ADMIN_EMAIL=second@example.com"])
    expect everyones_names() == ["Admin", "admin2", "Admin 3"]
    rename(signed_in("admin"), "Olga")
    start(["ADMIN_EMAIL=third@example.com"])
    expect everyones_names() == ["Olga", "admin2", "Admin 3", "Admin"]
  })
}

test "of two players who ask for one name at once, one gets it and the other keeps theirs"
    with scenarios {
  play(() => {
    (players, old_names) = ([joined("bo"), joined("cy")], [UserName("bo"), UserName("cy")])
    requests = List.filled_by(
      2,
      i => players[i].new_call(Server.account.rename(Edit.of(old_names[i], "Fox"))),
    )
    race(requests, replies => {
      expect replies.count(reply => reply.contains(taken)) == 1
      expect players.map(player => Text(player.send(Server.account.my_name())))
        == if replies[0].status() == 200 { ["Fox", "cy"] } else { ["bo", "Fox"] }
    })
  })
}

test "when a name is asked for at once by joining, inviting and renaming, just one gets it"
    with scenarios {
  play(() => {
    (admin, bo, since) = (signed_in("admin"), joined("bo"), checkpoint())
    anonymous().send(Server.account.join("Fox", "cy@example.com", "a-password", none))
    requests = [
      anonymous().new_call(
        Server.account.join("Fox", "cy@example.com", "a-password", mailed_code("cy", since))
      ),
      admin.new_call(Server.people.invite("fox", "di@example.com", :player)),
      bo.new_call(Server.account.rename(Edit.of("bo", "FOX"))),
    ]
    race(requests, replies => {
      expect replies.count(reply => reply.contains(taken)) == 2
      expect admin.send(Server.people.list()).count(it => it.name.lower_ascii() == "fox") == 1
    })
  })
}

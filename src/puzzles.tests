import test_tabs { css, open_tab }
import server/scenarios { anonymous }
import ./helpers/accounts { join_by_form, joined, new_host }
import ./helpers/games { posted }
import ./main { play }

with scenarios

test "a host posts a chain, and a new player sees it" with test_tabs {
  play(() => {
    (office, ann) = (new_host().open_tab("/"), open_tab("/", browser: "phone"))
    join_by_form(ann, "ann")
    expect ann.is_visible("No chain has been posted yet.")
    office.click("Post a chain")
    office.type("Chain", "OWWOWO")
    office.type("Title", "Pearl")
    office.click("Post")
    expect test_tabs.becomes_true(5s, () => ann.texts(css("h3")) == ["Pearl"])
    expect not ann.is_visible("Post a chain")
  })
}

test "a player can't post, and a visitor can't even look" {
  play(() => {
    expect posted(joined("ann"), "OWWO") fails e and e.kind is :forbidden
    expect anonymous().send(Server.puzzles.list()) fails e and e.kind is :signed_out
  })
}

test "a chain is refused if it can't make a contact, or has been posted from either end" {
  play(() => {
    hana = new_host()
    expect posted(hana, "OWOWO") fails e and e.message.contains("can't make a contact")
    _ = posted(hana, "OWWOW")
    for again in ["OWWOW", "WOWWO"] {
      expect posted(hana, again) fails e
        and e.message == "This chain has already been posted, as “Pearl”."
    }
  })
}

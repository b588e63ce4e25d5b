import test_tabs { css, open_tab }
import server/scenarios
import ../helpers/accounts { join_by_form, sign_in_by_form }
import ../helpers/page { pivot_at, score, standings }
import ../main { play }

with scenarios, test_tabs

test "the first game in README.md goes as it says" {
  set_time_limit(2m)
  play(() => {
    tab = open_tab("/")
    sign_in_by_form(tab, "admin", "a-password")
    tab.click("Post a chain")
    tab.type("Chain", "OWWOWO")
    tab.type("Title", "Pearl")
    tab.click("Post")
    tab.click("Sign out")

    join_by_form(tab, "Ann")
    tab.click("Pearl")
    tab.click("Fold from the start")
    for bead in [2, 3] { pivot_at(tab, bead, "Swing right") }
    expect score(tab) == "1"

    tab.click("Publish")
    expect tab.is_visible("Shape 1 is yours, and it's the new best!")
    expect tab.texts(css(".node .finder")) == ["Start", "Ann"]
    expect standings(tab) == ["1. Ann 1 0 1 1"]
    tab.click("Standings")
    expect tab.address() == "/standings" and standings(tab) == ["1. Ann 1 0 1 1"]
  })
}

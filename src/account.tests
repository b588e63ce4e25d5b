import calls { Edit }
import test_tabs { open_tab }
import server/scenarios { anonymous, checkpoint }
import ./helpers/accounts { joined, mailed_code, post_join, sign_in_by_form, signed_in }
import ./main { play }
import ./people

test "signing in takes the right password, which its owner can change" with scenarios, test_tabs {
  play(() => {
    (_, tab) = (joined("ann"), open_tab("/"))
    sign_in_by_form(tab, "ann", "a-wrong-one")
    expect tab.is_visible("Those details don't match an account.")
    sign_in_by_form(tab, "ann", "a-password")
    tab.visit("/account")
    tab.type("Current password", "a-password")
    tab.type("New password", "another-password")
    tab.click("Change password")
    expect tab.is_visible("Your password has been changed.")
  })
}

test "nobody joins without the code that was mailed to their address" with scenarios {
  play(() => {
    since = checkpoint()
    _ = post_join("ann", none)
    expect post_join("bo", mailed_code("ann", since)).contains("That code is wrong")
    expect anonymous().send(Server.account.sign_in("bo@example.com", "a-password")) fails _
  })
}

test "nobody goes by a name that can't be seen, or that turns the words after it around"
    with scenarios {
  play(() => {
    (ann, admin) = (joined("ann"), signed_in("admin"))
    for name in ["\u{3164}", "\u{200e}", "\u{2800} ", "\u{1}", "ann\u{202e}", "ann\nbo"] {
      expect ann.send(Server.account.rename(Edit.of("ann", UserName(name)))) fails e
        and e.kind is :invalid
      expect admin.send(Server.people.invite(name, "bo@example.com", :player)) fails e
        and e.kind is :invalid
      expect anonymous()
          .send(Server.account.join(name, "cy@example.com", "a-password", none)) fails e
        and e.kind is :invalid
    }

    // These need characters that can't be seen by themselves.
    for name in ["علی\u{200c}رضا\u{200f}", "👩\u{200d}🔬", "Zoe\u{308}", "山田\u{3000}花子"] {
      was = ann.send(Server.account.my_name())
      expect ann.send(Server.account.rename(Edit.of(was, UserName(name)))) == name
    }
  })
}

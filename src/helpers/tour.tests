// A visit to every screen, dialog and notice that shows a name or a title. Add any new one here.
import test_tabs { BrowserTab, becomes_true, css, wait }
import ../people
import ../state { Title }
import ./accounts { id_of, joined, new_host, rename, signed_in }
import ./games { discover, hand, posted }

// Each name and title is `words`, cut to the longest that's allowed, with a digit to tell them
// apart. `look` is given the admin's tab at each stop.
pub fn tour(words: Str, look: fn(BrowserTab)) {
  (admin, hana, ivo, ann) = (signed_in("admin"), new_host(), new_host("ivo"), joined("ann"))
  for i, person in [copy admin, copy hana, copy ivo, copy ann] {
    rename(person, numbered(words, i, 100))
  }

  title = Title(numbered(words, 0, 60))
  (id, unplayed) = (posted(hana, "OOOOOOOOO", title: title), posted(hana, "OWWO", title: title))
  _ = discover(hana, id, 0, "EEEEESWW")
  _ = discover(ivo, id, 0, "EEEESWWW")
  _ = discover(ann, id, 2, "EESSWWNE")

  tab = admin.open_tab("/")
  for address in [
    "/",
    "/standings",
    "/account",
    "/people",
    "/puzzles/{id}?shape=0",
    "/puzzles/{id}",
  ] {
    tab.visit(address)
    look(tab)
  }

  tab.click("List")
  look(tab)

  tab.visit("/puzzles/{id}/fold/2?path=EEEEESWW")
  expect_notice(tab, "already found this", look)

  tab.visit("/post")
  tab.type("Chain", "OWWO")
  tab.type("Title", "Again")
  tab.click("Post")
  expect_notice(tab, "has already been posted", look)

  tab.visit("/puzzles/{unplayed}/manage")
  tab.click("Remove puzzle")
  expect_notice(tab, "Cancel", look)
  tab.click("Cancel")

  // A hand-over is refused because Ivo has been disabled, and another because the pick is stale.
  tab.type("New host", id_of(admin, "ivo"))
  admin.send(Server.people.set_disabled(id_of(admin, "ivo"), true))
  confirm_hand_over(tab)
  expect_notice(tab, "who has been disabled", look)
  admin.send(Server.people.set_disabled(id_of(admin, "ivo"), false))
  tab.reload()
  tab.type("New host", id_of(admin, "admin"))
  hand(hana, unplayed, "ivo")
  confirm_hand_over(tab)
  expect_notice(tab, "after you picked", look)

  tab.visit("/puzzles/{id}/manage")
  tab.type("New host", id_of(admin, "ivo"))
  tab.click("Hand over")
  expect_notice(tab, "becomes its host at once", look)
  tab.click("Hand it over")
  expect_notice(tab, "Handed over to", look)

  // Hana's name changes while the admin is typing another for her.
  tab.visit("/people")
  tab.click("Rename hana@example.com")
  tab.type("Their new name", numbered(words, 4, 100))
  rename(hana, numbered(words, 5, 100))
  tab.click("Change name")
  expect_notice(tab, "while you were editing", look)
}

fn numbered(words: Str, digit: Int, longest: Int) -> Text {
  var kept = ""
  for character in words.chars {
    if kept.char_count() < longest - 1 { kept.push_char(character) }
  }

  "{kept}{digit}"
}

fn confirm_hand_over(tab: BrowserTab) {
  wait(1s)
  tab.click("Hand over")
  tab.click("Hand it over")
}

fn expect_notice(tab: BrowserTab, words: Str, look: fn(BrowserTab)) {
  expect becomes_true(2s, () => tab.has_text(css("body"), words))
  look(tab)
}

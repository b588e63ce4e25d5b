import calls { Edit }
import server/scenarios { TestClient, anonymous, checkpoint }
import ./account { joined, mailed_code, signed_in }
import ./main { play }
import ./people

fn everyones_names() -> List<Text> {
  signed_in("admin").send(Server.people.list()).map(person => copy person.name)
}

test "a visitor can't join under the admin's name" with scenarios {
  play(() => {
    (since, email) = (checkpoint(), "di@example.com")
    anonymous().send(Server.account.join("Admin", email, "a-password", none))
    code = mailed_code("di", since)
    expect anonymous().send(Server.account.join("Admin", email, "a-password", code)) fails e
      and e.kind is :invalid
    expect everyones_names() == ["Admin"]
  })
}

import calls { Edit }
import server/access_test { Customer }
import server/scenarios { anonymous }
import server/two_worlds
import ../share/moves { right }
import ./account
import ./helpers/accounts { invited, joined, signed_in }
import ./helpers/games { discover, hand, posted }
import ./hosting
import ./main { play }
import ./people
import ./shapes

// This fails if a user can see or change what's another's, or use what's only for staff. It finds
// each export by itself. What all the players are meant to share is listed here.
test "each route keeps users apart" with scenarios {
  set_time_limit(5m)
  access_test.run(play, set_up_users, [
    :shared("/_calls/account/join"),
    :shared("/_calls/reset/*"),
    :shared("/_calls/puzzles/list"),
    :shared("/_calls/puzzles/one"),
    :shared("/_calls/families/*"),
    :shared("/_calls/puzzles/may_manage"),
    :shared("/_calls/shapes/*"),
    :shared("/_calls/standings/*"),
  ])
}

// The test above lets a `:shared` route send anything. This one plays a scene twice, changing only
// a secret, and fails if any route then sends an outsider something different.
test "only hosts can tell what a player's email address is" with scenarios {
  set_time_limit(5m)
  two_worlds.run(play, worlds => {
    (admin, (bo, _)) = (signed_in("admin"), invited("bo"))
    _ = worlds.secretly_either(
      owner: admin,
      outsiders: [bo, anonymous()],
      () => admin.post_call(Server.people.invite("Ann", "ann@example.com", :player)),
      () => admin.post_call(Server.people.invite("Ann", "amy@example.com", :player)),
    )

    for outsider in [bo, anonymous()] {
      expect posted(outsider, "OWWO") fails e and e.kind is :forbidden | :signed_out
    }
  })
}

// This tries every route, so it would also catch one that's opened to visitors later.
test "a visitor can't tell anything about puzzles, shapes, moves or names" with scenarios {
  set_time_limit(5m)
  two_worlds.run(play, worlds => {
    (admin, (ann, _)) = (signed_in("admin"), invited("ann"))
    id = posted(admin, "OWWOWO")
    _ = worlds.secretly(owner: ann, outsiders: [anonymous()], () => {
      _ = posted(admin, "OWOWWOOWOWWOWOOWWOWO", title: "Opal")
      _ = ann.send(Server.account.rename(Edit.of("ann", "Annie")))
      _ = discover(ann, id, 0, "EEEES", moves: [right(5)])
      ann.post_call(Server.shapes.publish(id, 0, "ESWWW"))
    })
  })
}

// List what a lower role may use after `except`, so that a route that's added later is refused too.
const only_for_admins = """
  /_calls/people/* except /_calls/people/list /_calls/people/invite /_calls/people/withdraw
  /_calls/people/set_disabled
  """

// This is called for each of two users, on one server. If the test can't make an export work, it
// prints a line to add here, and a release waits for that.
fn set_up_users(name: Str) -> Customer {
  (user, signed_out, admin) = (joined(name), joined("old-{name}"), signed_in("admin"))
  expect signed_out.post("/_calls/sign_out", "").status() == 204
  ((host, _), (leaver, leaver_id)) = (invited("host-{name}", :host), invited("left-{name}", :host))
  chain = if name == access_test.names[0] { "OWWOWO" } else { "OWWOOO" }
  id = posted(host, chain)
  _ = discover(user, id, 0, "ESWWW")
  host.send(Server.hosting.remove(posted(host, "OWWO")))
  _ = posted(host, "{chain}W")
  hand(admin, posted(admin, "{chain}WW"), "host-{name}")
  Customer {
    people: [user],
    staff: [copy admin, copy host],  // They may see every user's data.
    staff_only: [
      "/_calls/people/*", "/_calls/puzzles/post", "/_calls/hosting/*", "/_calls/classics/*",
    ],
    refused: [(signed_out, "/_calls/account/my_name"), (host, only_for_admins)],
    leavers: [(leaver, admin.new_call(Server.people.set_disabled(leaver_id, true)))],
  }
}

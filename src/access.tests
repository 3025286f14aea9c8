import server/access_test { Customer }
import server/scenarios { anonymous }
import server/two_worlds
import ../share/roster { Home }
import ./account { joined, signed_in }
import ./main { play }
import ./people { invited }
import ./lists

// This fails if a user can see or change what's another's, or use what's only for organizers. It
// finds each export by itself. What the whole carpool is meant to share is listed here.
test "each route keeps users apart" with scenarios {
  set_time_limit(5m)
  access_test.run(play, set_up_users, [
    :shared("/_calls/account/join"),
    :shared("/_calls/reset/*"),
    :shared("/_calls/lists/all"),
  ])
}

// The test above lets a `:shared` route send anything. These play a scene twice, changing only a
// secret, and fail if any route then sends an outsider something different.
test "only an organizer can tell what a parent's email address is" with scenarios {
  set_time_limit(5m)
  two_worlds.run(play, worlds => {
    (admin, (bo, _)) = (signed_in("admin"), invited("bo"))
    _ = worlds.secretly_either(
      owner: admin,
      outsiders: [bo, anonymous()],
      () => admin.post_call(Server.people.invite("Ann", "ann@example.com")),
      () => admin.post_call(Server.people.invite("Ann", "amy@example.com")),
    )
  })
}

test "someone who hasn't been let in learns nothing about the carpool" with scenarios {
  set_time_limit(5m)
  two_worlds.run(play, worlds => {
    (admin, mal) = (signed_in("admin"), joined("mal"))
    _ = worlds.secretly(owner: admin, outsiders: [mal, anonymous()], () => {
      admin.post_call(Server.lists.add_home(Home { name: "Chen home", address: "4 Elm Row" }))
    })
  })
}

// These list what's allowed after `except`, so that a route that's added later is refused too.
const not_while_waiting = """
  /_calls/* except /_calls/account/* /_calls/reset/* /_calls/session /_calls/sign_out
  """

// This is called for each of two users, on one server.
fn set_up_users(name: Str) -> Customer {
  ((parent, _), admin) = (invited(name), signed_in("admin"))
  (waiting, signed_out) = (joined("new-{name}"), joined("old-{name}"))
  expect signed_out.post("/_calls/sign_out", "").status() == 204
  (leaver, leaver_id) = invited("left-{name}", :organizer)
  Customer {
    people: [parent],
    staff: [copy admin],
    staff_only: ["/_calls/people/*", "/_calls/lists/* except /_calls/lists/all"],
    refused: [(signed_out, "/_calls/account/me"), (waiting, not_while_waiting)],
    leavers: [(leaver, admin.new_call(Server.people.remove(leaver_id)))],
  }
}

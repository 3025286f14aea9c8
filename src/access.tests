import calls { Edit, Seen }
import server/access_test { Customer }
import server/scenarios { TestClient, anonymous, checkpoint }
import server/two_worlds
import ../share/handover { Errand }
import ../share/ride { clock, day, Plan, sample_ride }
import ../share/roster { Car, Child, Entry, Home, Seat }
import ./account { joined, mailed_code, signed_in }
import ./carpool { Family }
import ./main { play }
import ./people { invited }
import ./handovers
import ./lists
import ./rides
import ./removals
import ./reset
import ./seats
import ./sightings

// This fails if a user can see or change what's another's, or use what's only for organizers. It
// finds each export by itself. What the whole carpool is meant to share is listed here.
test "each route keeps users apart" with scenarios {
  set_time_limit(5m)
  access_test.run(play, set_up_users, [
    :shared("/_calls/account/join"),
    :shared("/_calls/reset/*"),
    :shared("/_calls/lists/all"),
    :shared("/_calls/plans/*"),
    :shared_input("POST /_calls/lists/add_car", "drivers"),
    :shared_input("POST /_calls/lists/update_car", "drivers"),

    // A ride may take anyone's child, and a refusal may say whom that child is already riding with.
    :shared_input("/_calls/rides/*", "child"),
    :shared_input("/_calls/rides/*", "home"),
    :shared_input("/_calls/rides/*", "first_stop"),
    :shared_reply("/_calls/rides/*"),

    // A handover or a sighting may name any booster, and anyone's home or car.
    :shared_input("POST /_calls/handovers/add", "seat"),
    :shared_input("POST /_calls/handovers/add", "at"),
    :shared_input("POST /_calls/handovers/add", "in_car"),
    :shared_input("POST /_calls/sightings/add", "seat"),
    :shared_input("POST /_calls/sightings/add", "at"),
    :shared_input("POST /_calls/sightings/add", "in_car"),
  ])
}

// The test above lets a `:shared` route send anything. These play a scene twice, changing only a
// secret, and fail if any route then sends an outsider something different.
test "only an organizer can tell what a parent's email address is" with scenarios {
  set_time_limit(5m)
  two_worlds.run(play, worlds => {
    (admin, (bo, id)) = (signed_in("admin"), invited("bo"))
    _ = worlds.secretly_either(
      owner: admin,
      outsiders: [bo, anonymous()],
      () => admin.post_call(Server.people.invite("Ann", "ann@example.com")),
      () => admin.post_call(Server.people.invite("Ann", "amy@example.com")),
    )

    // A refusal about a ride or a car may name a parent, and these can't be made up for Bo.
    ann = (admin.send(Server.lists.all()).parents.last() else never).id
    car = Car { name: "Van", drivers: [id] }
    van = bo.send(Server.lists.add_car(car))
    _ = bo.send(Server.lists.update_car(van, Edit.of(car, Car { ..car, drivers: [id, ann] })))
    move_a_booster(admin, bo, van, "bo")
    plan_rides(admin, Family { parent: bo, id, car: van, home: "", child: "" }, "bo")
  })
}

// The outsiders try every password in the scene, so they do get in as the organizer by `sign_in`.
test "someone who hasn't been let in learns nothing about the carpool" with scenarios {
  set_time_limit(5m)
  two_worlds.run(play, except: ["POST /_calls/account/sign_in"], worlds => {
    (admin, mal, visitor, _) = (signed_in("admin"), joined("mal"), anonymous(), joined("eve"))
    _ = worlds.secretly(owner: admin, outsiders: [mal, visitor], () => {
      admin.post_call(Server.lists.add_home(Home { name: "Chen home", address: "4 Elm Row" }))
    })

    // These can't be made up for Mal, so she sends them here.
    ride = sample_ride("mal", :to_school, ["ada"])
    car = Car { name: "Van", drivers: ["mal"] }
    _ = mal.post_call(Server.rides.add(ride.plan))
    _ = mal.post_call(Server.rides.update(ride.id, Edit.of(ride.plan, ride.plan)))
    _ = mal.post_call(Server.rides.cancel(Seen.of(ride)))
    _ = mal.post_call(Server.handovers.add(errand_to_school("red", "van")))
    _ = mal.post_call(Server.sightings.add("red", :at("school")))
    _ = mal.post_call(Server.lists.update_car("van", Edit.of(car, car)))

    // Nor can a mailed link. It works for the first of them, and has been used up for the second.
    since = checkpoint()
    visitor.send(Server.reset.send_link("eve@example.com"))
    resetting = Server.reset.set_password(mailed_code("eve", since), "another-password")
    mal.send(resetting)
    expect visitor.send(resetting) fails e and e.code == "bad-link"
  })
}

// These list what's allowed after `except`, so that a route that's added later is refused too.
const not_while_waiting = """
  /_calls/* except /_calls/account/* /_calls/reset/* /_calls/session /_calls/sign_out
  """

const not_signed_out = """
  /_calls/* except /_calls/account/join /_calls/account/sign_in /_calls/reset/* /_calls/session
  /_calls/sign_out
  """

const for_organizers: Text = """
  /_calls/people/* /_calls/seats/* /_calls/lists/* /_calls/removals/*
  except /_calls/lists/all /_calls/lists/add_car /_calls/lists/update_car /_calls/removals/car
  """

// This is called for each of two users, on one server.
fn set_up_users(name: Str) -> Customer {
  ((parent, id), admin) = (invited(name), signed_in("admin"))
  car = Car { name: "{name}'s car", drivers: [id, admin.send(Server.account.me()).id] }
  car_id = parent.send(Server.lists.add_car(car))
  _ = parent.send(Server.lists.update_car(car_id, Edit.of(car, car)))
  (waiting, signed_out) = (joined("new-{name}"), joined("old-{name}"))
  expect signed_out.post("/_calls/sign_out", "").status() == 204
  (leaver, leaver_id) = invited("left-{name}", :organizer)
  admin.send(Server.people.remove(leaver_id))
  plan_organizers_ride(admin, car_id, name)
  move_a_booster(admin, parent, car_id, name)
  plan_rides(admin, Family { parent, id, car: car_id, home: "", child: "" }, name)
  Customer {
    people: [parent],
    staff: [copy admin],
    staff_only: [copy for_organizers],
    refused: [(signed_out, not_signed_out), (leaver, not_signed_out), (waiting, not_while_waiting)],
  }
}

// Everyone is shown every ride, and the test tries canceling the first that it sees. If that were
// a user's, it would work for them and not for the other, and the route would go untested.
fn plan_organizers_ride(admin: TestClient, car: Text, name: Str) {
  home = admin.send(Server.lists.add_home(Home { name: "{name}'s other home" }))
  child = admin.send(Server.lists.add_child(Child { name: "{name}'s other child", home }))
  family = Family { parent: admin, id: admin.send(Server.account.me()).id, car, home, child }
  _ = family.drives(if name == access_test.names[0] { 4 } else { 5 }, :to_school, [copy family])
}

fn plan_rides(admin: TestClient, take family: Family, name: Str) {
  family.home = admin.send(Server.lists.add_home(Home { name: "{name}'s home" }))
  family.child =
    admin.send(Server.lists.add_child(Child { name: "{name}'s child", home: family.home }))
  plan = Plan { ..family.plan(2, :to_school, [copy family]), first_stop: family.home }
  kept = family.parent.send(Server.rides.add(plan))
  back = Plan { ..plan, direction: :from_school }
  _ = family.parent.send(Server.rides.update(kept, Edit.of(plan, plan)))
  _ = family.parent.send(Server.rides.update(kept, Edit.of(plan, back)))
  canceled = family.drives(3, :from_school, [copy family])
  family.parent.send(Server.rides.cancel(Seen.of(canceled)))

  details = Car { name: "{name}'s old car", drivers: [family.id] }
  old_car = Entry { id: family.parent.send(Server.lists.add_car(details)), details }
  family.parent.send(Server.removals.car(Seen.of(old_car)))
}

fn errand_to_school(seat: Str, car: Str) -> Errand {
  Errand { seat, date: day(2), time: clock("19:00"), from: :in_car(car), to: :at("school") }
}

fn move_a_booster(admin: TestClient, parent: TestClient, car: Text, name: Str) {
  booster = Seat { name: "{name}'s booster", color: :red }
  errand = errand_to_school(admin.send(Server.seats.add(day(1), :at("school"), booster)), car)
  _ = parent.send(Server.handovers.add(errand))
  canceled =
    parent.send(Server.handovers.add(Errand { ..errand, from: errand.to, to: errand.from }))
  parent.send(Server.handovers.cancel(canceled))
  for spot in [errand.from, errand.to] { parent.send(Server.sightings.add(errand.seat, spot)) }
}

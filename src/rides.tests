import tasks
import test_tabs { css }
import server/scenarios { kill, start, wait }
import ../share/ride { clock, day, SeatPlan }
import ../share/roster { Car, School }
import ../share/trip { take_to }
import ./account { joined }
import ./carpool { Carpool, Family, set_up }
import ./main { play }
import ./lists
import ./plans

with scenarios

test "a driver plans, changes and cancels a ride, and nobody else can" {
  play(() => {
    pool = set_up()
    ride = pool.tom.drives(2, :to_school, [pool.tom])
    later = Plan { ..ride.plan, leaves: clock("08:10") }
    changing = Server.rides.update(ride.id, Edit.of(ride.plan, later))
    for other in [pool.lena.parent, pool.organizer] {
      expect other.send(changing) fails e and e.message == "Only its driver can change a ride."
      expect other.send(Server.rides.cancel(Seen.of(ride))) fails e and e.kind is :forbidden
    }

    _ = pool.tom.parent.send(changing)
    expect pool.rides() == [Ride { ..ride, plan: later }]
    pool.tom.parent.send(Server.rides.cancel(Seen.of(pool.rides()[0])))
    expect pool.rides().is_empty()
    expect pool.tom.parent.send(changing) fails e and e.message == "That ride has been canceled."
  })
}

// access.tests can't make up all of these calls by itself.
test "someone who is waiting gets the same refusal, whether or not a ride is real" {
  play(() => {
    ((pool, tom), mal) = (with_tom(), joined("mal"))
    real = tom.drives(2, :to_school, [tom])
    ride = Ride { ..real, id: each(copy real.id, "made up") }
    changing = Server.rides.update(ride.id, Edit.of(ride.plan, ride.plan))
    expect mal.send(Server.rides.add(ride.plan)) fails e and e.code == "waiting"
    expect mal.send(changing) fails e and e.code == "waiting"
    expect mal.send(Server.rides.cancel(Seen.of(ride))) fails e and e.code == "waiting"
    expect mal.send(Server.plans.around_ride(ride.id)) fails e and e.code == "waiting"
    expect pool.rides() == [real]
  })
}

test "a screen that's out of date can't overwrite or cancel a ride" {
  play(() => {
    (pool, tom) = with_tom()
    ride = tom.drives(2, :to_school, [tom])
    changing =
      Server.rides.update(ride.id, Edit.of(ride.plan, tom.plan(2, :to_school, [pool.lena])))
    _ = tom.parent.send(changing)
    expect tom.parent.send(changing) fails e and e.code == "changed_elsewhere"
    expect tom.parent.send(Server.rides.cancel(Seen.of(ride))) fails e
      and e.code == "changed_elsewhere"
  })
}

test "each mistake in a plan is explained" {
  play(() => {
    (pool, tom) = with_tom()
    fine = tom.plan(2, :to_school, [tom])
    red = SeatPlan { seat: pool.red }
    mistakes: List<(Plan, Text)> = [
      (Plan { ..fine, arrives: fine.leaves }, "A ride has to end after it leaves."),
      (Plan { ..fine, riders: [] }, "Choose at least one child."),
      (
        Plan { ..fine, riders: fine.riders + fine.riders },
        "Choose each child and booster only once.",
      ),
      (Plan { ..fine, seats: [red, red] }, "Choose each child and booster only once."),
      (Plan { ..fine, car: pool.lena.car }, "Choose a car that you drive."),
      (Plan { ..fine, first_stop: tom.car }, "One of those homes is no longer on the list."),
      (
        Plan { ..fine, seats: [SeatPlan { seat: "x" }] },
        "One of those boosters is no longer on the list.",
      ),
      (Plan { ..fine, date: day(1).plus_days(-1) else never }, "That day has passed."),
      (
        Plan { ..fine, date: day(1).plus_days(183) else never },
        "Rides can be planned up to 26 weeks ahead.",
      ),
    ]

    for (plan, message) in mistakes {
      expect tom.parent.send(Server.rides.add(plan)) fails e and e.message == message
    }

    expect pool.rides().is_empty()
  })
}

test "a ride can be moved as far as 26 weeks ahead, but no further and not into the past" {
  play(() => {
    (_, tom) = with_tom()
    ride = tom.drives(2, :to_school, [tom])
    (days, refusal) = each(
      (-1, "That day has passed."),
      (182, ""),
      (183, "Rides can be planned up to 26 weeks ahead."),
    )
    moved = Plan { ..ride.plan, date: day(1).plus_days(days) else never }
    moving = Server.rides.update(ride.id, Edit.of(ride.plan, moved))
    if refusal.is_empty() {
      expect tom.parent.send(moving) == moved
    } else {
      expect tom.parent.send(moving) fails e and e.message == refusal
    }
  })
}

test "a clash says who already has the child or the car" {
  play(() => {
    (pool, tom) = with_tom()
    lena = pool.lena
    van = Car { name: "White van", drivers: [tom.id] }
    shared = Edit.of(van, Car { ..van, drivers: [tom.id, lena.id] })
    _ = tom.parent.send(Server.lists.update_car(tom.car, shared))
    _ = tom.drives(2, :to_school, [tom])

    expect lena.drives(2, :to_school, [lena, tom]) fails e
      and e.message == "Ben is already riding with Tom at 8:00 AM on Tuesday."
    expect lena.parent.send(Server.rides.add(tom.plan(2, :to_school, [lena]))) fails e
      and e.message == "Tom is driving White van at 8:00 AM on Tuesday."
    expect tom.drives(2, :to_school, [lena]) fails e
      and e.message == "You're already driving at 8:00 AM on Tuesday."
  })
}

test "someone who no longer drives a car can correct their ride in it, but not move it" {
  play(() => {
    (pool, tom) = with_tom()
    ride = tom.drives(2, :to_school, [tom])
    van = Car { name: "White van", drivers: [tom.id] }
    given_away = Edit.of(van, Car { ..van, drivers: [pool.lena.id] })
    _ = tom.parent.send(Server.lists.update_car(tom.car, given_away))

    moving = Edit.of(ride.plan, Plan { ..ride.plan, date: day(9) })
    expect tom.parent.send(Server.rides.update(ride.id, moving)) fails e
      and e.message == "Choose a car that you drive."
    correcting = Edit.of(ride.plan, Plan { ..ride.plan, arrives: clock("08:45") })
    _ = tom.parent.send(Server.rides.update(ride.id, correcting))
  })
}

test "three parents offer a child the same ride at once, and just one gets them" {
  play(() => {
    simulate(only: [], () => {
      pool = set_up()
      families = [pool.priya, pool.tom, pool.lena]
      replies = tasks.map_index(3, i => {
        families[i].parent.post_call(Server.rides.add(families[i].plan(2, :to_school, [pool.tom])))
      })

      expect replies.count(reply => reply.status() == 200) == 1 and pool.rides().size == 1
    })
  })
}

test "a ride can be corrected until its week is over" {
  play(() => {
    (pool, tom) = with_tom()
    ride = tom.drives(2, :to_school, [tom])
    wait(24h * 6)
    corrected = tom.plan(2, :to_school, [tom, pool.lena])
    _ = tom.parent.send(Server.rides.update(ride.id, Edit.of(ride.plan, corrected)))
    wait(24h)
    expect tom.parent.send(Server.rides.update(ride.id, Edit.of(corrected, ride.plan))) fails e
      and e.message == "That week is over, so its rides can't be changed."
  })
}

test "today is the school's today" {
  play(() => {
    (pool, tom) = with_tom()
    in_hawaii = Edit.of(School {}, School { time_zone: "Pacific/Honolulu" })
    _ = pool.organizer.send(Server.lists.update_school(in_hawaii))
    expect tom.parent.send(Server.plans.outlook(none)).monday.day == 22
    sunday = day(1).plus_days(-1) else never
    _ = tom.parent.send(Server.rides.add(Plan { ..tom.plan(1, :to_school, [tom]), date: sunday }))
  })
}

test "a ride is planned once, even if it's sent again after the server is killed" {
  play(() => {
    (pool, tom) = with_tom()
    same_call = tom.parent.with_header("idempotency-key", "k1")
    id = same_call.send(Server.rides.add(tom.plan(2, :to_school, [tom])))
    kill()
    start([])
    expect same_call.send(Server.rides.add(tom.plan(2, :to_school, [tom]))) == id
    expect pool.rides().size == 1
  })
}

test "copying last week takes only one's own rides, and says which didn't fit" with test_tabs {
  play(() => {
    pool = set_up()
    planned = pool.pass_red_along()
    _ = pool.tom.drives(10, :to_school, [pool.priya])
    tab = pool.priya.parent.open_tab("/driving?week=2027-03-08")
    tab.click("Copy my rides from the week before")
    expect tab.texts(css(".copy-week :is(strong, li)")) == [
      "Copied 1 ride, and left out 1.",
      "Wednesday at 8:00 AM: Ada is already riding with Tom at 8:00 AM on Wednesday.",
    ]
    expect pool.rides()[4..].map(ride => ride.plan) == [Plan { ..planned[0].plan, date: day(9) }]

    // The red booster ended the first week at school, so the copy is flagged.
    expect pool.flags().any(flag => flag.ride == pool.rides()[4].id)
    tab.click("Copy my rides from the week before")
    expect tab.is_visible("Copied 0 rides, and left out 2.")
  })
}

// ## Through the editor

test "a driver plans a ride, and sees it go from short to ready" with test_tabs {
  play(() => {
    pool = set_up()
    tab = pool.lena.parent.open_tab("/")
    tab.click("Drive to school on Tuesday")
    tab.click("Cleo")
    tab.click("Ada")
    expect tab.texts(css("aside .badge")) == ["Short"]
    expect tab.is_visible("Red Graco is waiting at Shah home, and could be taken along.")

    tab.click("Take Red Graco")
    expect tab.texts(css("aside .badge")) == ["Ready"]
    tab.click("Save")
    [ride] = pool.rides() else panic("one ride was planned")
    expect ride.plan
      == pool.lena.plan(2, :to_school, [pool.lena, pool.priya], [take_to(pool.red, "school")])
    expect tab.address() == "/rides/{ride.id}"
  })
}

test "the editor warns of the rides that a change would leave short, or make ready" with test_tabs {
  play(() => {
    pool = set_up()
    planned = pool.pass_red_along()
    tab = pool.priya.parent.open_tab("/rides/{planned[0].id}")
    tab.click("Change Tuesday, Mar 2, to school")
    expect tab.count(css(".harmed, .mended")) == 0
    tab.type("What becomes of Red Graco", "Leave at Okafor home")
    expect tab.texts(css(".harmed li"))
      == ["Tuesday, Mar 2, from school, with Lena", "Wednesday, Mar 3, to school, with Priya"]
    tab.click("Save")
    expect pool.readiness() == [true, false, false]

    lena = pool.lena.parent.open_tab("/rides/{planned[1].id}/edit")
    lena.click("Stop there first")
    expect lena.texts(css(".mended li")) == ["Wednesday, Mar 3, to school, with Priya"]
    lena.click("Save")
    expect pool.flags().is_empty()
  })
}

test "the editor knows that a new ride loses a booster to one that leaves with it" with test_tabs {
  play(() => {
    pool = set_up()
    var first = pool.lena.plan(2, :to_school, [pool.tom], [take_to(pool.red, "school")])
    first.first_stop = pool.priya.home
    _ = pool.lena.parent.send(Server.rides.add(first))
    tab = pool.priya.parent.open_tab("/plan?date=2027-03-02")
    tab.click("Ada")
    expect tab.texts(css("aside .reasons li"))[1]
      == "Red Graco is on the road with Lena until 8:30 AM."
  })
}

test "the order of the stops decides whether a booster comes in time" with test_tabs {
  play(() => {
    pool = set_up()
    ride = pool.lena.drives(2, :to_school, [pool.tom, pool.lena], [take_to(pool.red, "school")])
    tab = pool.lena.parent.open_tab("/rides/{ride.id}/edit")
    tab.type(css(".riders li:nth-child(2) select"), "Shah home")
    expect tab.texts(css("aside .reasons li")) == ["Red Graco is collected too late, at Shah home."]

    tab.press_in(css(".riders li:nth-child(2) button"), "space")
    tab.press("up")
    tab.press("space")
    tab.click("Save")
    expect pool.readiness() == [true]
    expect pool.rides()[0].plan.route() == [pool.priya.home, pool.tom.home, "school"]
  })
}

test "a booster that's already in the car needs no choosing, and can be left" with test_tabs {
  play(() => {
    pool = set_up()
    _ = pool.lena.drives(1, :from_school, [pool.lena])
    tab = pool.tom.parent.open_tab("/plan")
    expect tab.value("Day") == "2027-03-02"
    tab.type("Day", "2027-03-01")
    tab.click("From school")
    expect tab.is_disabled("Cleo") and tab.is_visible("with Lena")
    tab.click("Ben")
    expect tab.is_checked("Take Blue Britax") and tab.is_disabled("Take Blue Britax")
    tab.type("What becomes of Blue Britax", "Leave at Okafor home")
    tab.click("Save")
    expect pool.rides()[1].plan
      == pool.tom.plan(1, :from_school, [pool.tom], [take_to(pool.blue, pool.tom.home)])
  })
}

test "the editor suggests the driver's own hours, and sends a booster home with its child"
    with test_tabs {
  play(() => {
    (pool, tom) = with_tom()
    early = Plan { ..tom.plan(2, :from_school, [tom]), leaves: clock("14:40") }
    _ = tom.parent.send(Server.rides.add(early))
    _ = pool.lena.drives(2, :from_school, [pool.lena])
    _ = pool.priya.drives(3, :to_school, [pool.priya], [take_to(pool.red, "school")])
    tab = tom.parent.open_tab("/plan?date=2027-03-03&direction=from_school")
    expect tab.value("Starts") == "14:40"
    for choice in ["Ben", "Ada", "Take Red Graco"] { tab.click(choice) }
    expect tab.value("What becomes of Red Graco") == pool.priya.home
  })
}

test "a ride is planned once, whatever the network does" with test_tabs {
  play(() => {
    pool = set_up()
    tab = pool.tom.parent.open_tab("/plan")
    tab.click("Ben")
    tab.set_network(each(:lost_request(1), :lost_reply(1), :repeat(5s)))
    tab.click("Save")
    wait(45s)
    expect pool.rides().size == 1 and tab.is_visible("Tom's ride")
  })
}

test "a driver who is beaten to a child is told, and keeps what they chose" with test_tabs {
  play(() => {
    pool = set_up()
    tab = pool.tom.parent.open_tab("/plan")
    tab.click("Ben")
    tab.click("Cleo")
    _ = pool.lena.drives(2, :to_school, [pool.lena])
    tab.click("Save")
    expect tab.has_text(css("form"), "Cleo is already riding with Lena at 8:00 AM on Tuesday.")
    tab.click("Cleo")
    tab.click("Save")
    expect pool.rides()[1].plan.riders.size == 1
  })
}

test "the editor isn't offered for someone else's ride, or to a parent with no car" with test_tabs {
  play(() => {
    pool = set_up()
    ride = pool.tom.drives(2, :to_school, [pool.tom])
    tab = pool.organizer.open_tab(each("/rides/{ride.id}/edit", "/plan"))
    expect tab.count(css("form")) == 0 and tab.count(css(".empty")) == 1
  })
}

fn with_tom() -> (Carpool, Family) {
  pool = set_up()
  (copy pool, pool.tom)
}

import calls { Edit }
import test_tabs { css }
import server/scenarios { wait }
import ../share/ride { clock, day, Plan, SeatPlan }
import ../share/trip { take_to }
import ./carpool { set_up }
import ./main { play }
import ./rides

with scenarios

test "a child can be removed once their rides are over, and those can still be corrected" {
  play(() => {
    pool = set_up()
    (tom, ben) = (pool.tom, Seen.of(pool.lists().children[1]))
    ride = tom.drives(2, :to_school, [tom])
    expect pool.organizer.send(Server.removals.child(ben)) fails e
      and e.message == "Ben is still part of Tom's ride on Tuesday, March 2."

    wait(24h)
    pool.organizer.send(Server.removals.child(ben))
    expect tom.drives(3, :to_school, [tom]) fails e
      and e.message == "One of those children is no longer on the list."
    corrected = Plan { ..ride.plan, arrives: clock("08:45") }
    _ = tom.parent.send(Server.rides.update(ride.id, Edit.of(ride.plan, corrected)))
  })
}

test "a child stays on the list until their ride has ended, by the school's clock" {
  play(() => {
    pool = set_up()
    pool.move_school_to("Pacific/Honolulu")
    _ = pool.tom.drives(1, :to_school, [pool.tom])
    removing = Server.removals.child(Seen.of(pool.lists().children[1]))

    // That's 8:25 at the school, with five minutes to go.
    wait(9h + 25m)
    expect pool.organizer.send(removing) fails e
      and e.message == "Ben is still part of Tom's ride on Monday, March 1."
    wait(5m)
    pool.organizer.send(removing)
  })
}

test "a home or a car can't be removed while a ride in a later week needs it" {
  play(() => {
    pool = set_up()
    (office, lena, lists) = (pool.organizer, pool.lena, pool.lists())
    var plan = lena.plan(16, :to_school, [pool.priya])
    match each(0..3) {
      0 => plan.riders[0].home = lena.home
      1 => plan.first_stop = lena.home
      else => plan.seats = [take_to(pool.red, lena.home)]
    }

    _ = lena.parent.send(Server.rides.add(plan))
    office.send(Server.removals.child(Seen.of(lists.children[2])))
    expect office.send(Server.removals.home(Seen.of(lists.homes[2]))) fails e
      and e.message == "Berg home is still part of Lena's ride on Tuesday, March 16."
    expect office.send(Server.removals.car(Seen.of(lists.cars[2]))) fails e
      and e.message == "Gray Golf is still part of Lena's ride on Tuesday, March 16."
  })
}

test "whether a car has a booster goes by the rides that have been driven" {
  play(() => {
    pool = set_up()
    _ = pool.tom.drives(2, :to_school, [pool.tom], [take_to(pool.blue, "school")])
    _ = pool.lena.drives(2, :from_school, [pool.tom], [SeatPlan { seat: pool.blue }])
    wait(48h)
    cars = pool.lists().cars.map(car => Server.removals.car(Seen.of(car)))
    expect pool.organizer.send(cars[2]) fails e and e.message == "Blue Britax is still there."
    pool.organizer.send(cars[1])
  })
}

test "a ride can't take what has been removed to another day" {
  play(() => {
    pool = set_up()
    (office, lena, lists) = (pool.organizer, pool.lena, pool.lists())
    var plan = lena.plan(2, :to_school, [pool.priya], [take_to(pool.red, "school")])
    plan.first_stop = pool.tom.home
    id = lena.parent.send(Server.rides.add(plan))
    wait(24h)
    what = each("That car", "One of those children", "One of those homes", "One of those boosters")
    match what {
      "That car" => office.send(Server.removals.car(Seen.of(lists.cars[2])))
      "One of those children" => office.send(Server.removals.child(Seen.of(lists.children[0])))
      "One of those homes" => {
        office.send(Server.removals.child(Seen.of(lists.children[1])))
        office.send(Server.removals.home(Seen.of(lists.homes[1])))
      }
      else => pool.remove_booster(pool.red)
    }

    moving = Edit.of(plan, Plan { ..plan, date: day(3) })
    expect lena.parent.send(Server.rides.update(id, moving)) fails e
      and e.message == "{what} is no longer on the list."
    correcting = Edit.of(plan, Plan { ..plan, arrives: clock("08:45") })
    _ = lena.parent.send(Server.rides.update(id, correcting))
  })
}

test "a home can't be removed while it has a child or a booster" {
  play(() => {
    pool = set_up()
    (office, lists) = (pool.organizer, pool.lists())
    removing = Server.removals.home(Seen.of(lists.homes[0]))
    expect office.send(removing) fails e and e.message == "Ada still lives at Shah home."
    office.send(Server.removals.child(Seen.of(lists.children[0])))
    expect office.send(removing) fails e and e.message == "Red Graco is still there."
    pool.remove_booster(pool.red)
    office.send(removing)
    expect listed(pool.lists().homes).size == 2
  })
}

test "a driver can remove their own car, unless a booster is or will be in it" {
  play(() => {
    pool = set_up()
    cars = pool.lists().cars.map(car => Server.removals.car(Seen.of(car)))
    expect pool.tom.parent.send(cars[2]) fails e and e.kind is :forbidden
    expect pool.tom.parent.send(cars[1]) fails e and e.message == "Blue Britax is still there."

    pool.start_red(8, :in_car(pool.priya.car))
    expect pool.priya.parent.send(cars[0]) fails e
      and e.message == "Red Graco starts a later week there."

    pool.lena.parent.send(cars[2])
    expect pool.lena.drives(2, :to_school, [pool.lena]) fails e
      and e.message == "That car is no longer on the list."
  })
}

test "the page says why a home can't be removed, and removes a child" with test_tabs {
  play(() => {
    tab = set_up().organizer.open_tab("/roster")
    tab.click("Edit Berg home")
    tab.click("Remove Berg home")
    tab.click(css("dialog.confirm button", text: "Remove"))
    expect tab.has_text(css("body"), "Cleo still lives at Berg home.")
    tab.click("Cancel")

    tab.click("Edit Cleo")
    tab.click("Remove Cleo")
    tab.click(css("dialog.confirm button", text: "Remove"))
    expect tab.count(css(".home li")) == 2 and tab.count(css("dialog")) == 0
  })
}

// A booster that a driver chose, but that their list never picks up, stays where it's waiting.
import calls { Edit }
import test_tabs { css }
import server/scenarios { checkpoint, wait }
import ../share/handover { Errand }
import ../share/ride { clock, day, Plan, Ride }
import ../share/trip { Spot, take_to }
import ./carpool { Carpool, mail_to, set_up, wait_until }
import ./main { play }
import ./plans
import ./rides

with scenarios, test_tabs

// On Tuesday at 15:00, Tom takes Ada home in Blue Britax. He also chooses Red Graco, to be left at
// Shah home, where it already is.
fn toms_ride(pool: Carpool) -> Ride {
  pool.tom.drives(2, :from_school, [pool.priya], [take_to(pool.red, pool.priya.home)])
}

test "another ride can collect it, and the first driver's page is the same" {
  play(() => {
    pool = set_up()
    usual = pool.priya.plan(2, :from_school, [pool.tom], [take_to(pool.red, pool.tom.home)])
    plan = Plan { ..usual, leaves: clock("15:05"), first_stop: pool.priya.home }
    _ = pool.priya.parent.send(Server.rides.add(plan))
    since = checkpoint()
    toms = toms_ride(pool)
    wait(1m)
    expect pool.readiness() == [true, true] and pool.flags().is_empty()
    expect mail_to("priya", since).is_empty()

    tab = pool.tom.parent.open_tab("/rides/{toms.id}")
    expect tab.count(css(".notice")) == 0
      and tab.texts(css(".stops > li")) == [
        "Before you leave Check for Blue Britax in the car",
        "School Ada gets in, and sits in Blue Britax",
        "Shah home Ada gets out",
        "Afterward Keep Blue Britax in the car",
      ]
  })
}

test "a handover can fetch it during that ride" {
  play(() => {
    pool = set_up()
    _ = toms_ride(pool)
    _ = pool.lena.hands_over(Errand {
      ..pool.toms_errand(2, "15:10"),
      from: :at(pool.priya.home),
      to: :at("school"),
    })

    expect pool.misses() == [false]
  })
}

test "a sighting of it during that ride counts at once" {
  play(() => {
    pool = set_up()
    _ = toms_ride(pool)
    _ = pool.take_ada_to_school(3)
    wait_until(2, "15:10")
    pool.lena.sees(pool.red, :at(pool.lena.home))
    tab = pool.lena.parent.open_tab("/boosters")
    expect tab.is_visible("Now at Berg home, as Lena said on Tuesday, Mar 2 at 3:10 PM")
    expect pool.readiness() == [true, false]
  })
}

// On Tuesday, Lena takes Cleo to school, stopping first at Shah home for Red Graco, which she's to
// leave there. Priya takes Ada in it at the same time. Returns those two rides.
fn both_choose_red(pool: Carpool) -> (Ride, Ride) {
  usual = pool.lena.plan(2, :to_school, [pool.lena], [take_to(pool.red, pool.priya.home)])
  plan = Plan { ..usual, first_stop: pool.priya.home }
  lenas = Ride { id: pool.lena.parent.send(Server.rides.add(plan)), driver: pool.lena.id, plan }
  (lenas, pool.take_ada_to_school(2))
}

test "it goes on the road once a child sits in it" {
  play(() => {
    pool = set_up()
    (lenas, priyas) = both_choose_red(pool)
    expect pool.readiness() == [true, true]

    riders = pool.lena.plan(2, :to_school, [pool.lena, pool.tom]).riders
    with_ben = Edit.of(lenas.plan, Plan { ..lenas.plan, riders })
    _ = pool.lena.parent.send(Server.rides.update(lenas.id, with_ben))
    expect pool.readiness() == [true, false]
    expect pool.flags().map(flag => (flag.ride, flag.by)) == [(priyas.id, pool.lena.id)]
  })
}

test "it goes on the road once the booster that the child would have had is removed" {
  play(() => {
    pool = set_up()
    usual = pool.tom.plan(2, :to_school, [pool.tom], [take_to(pool.red, pool.priya.home)])
    _ = pool.tom.parent.send(Server.rides.add(Plan { ..usual, first_stop: pool.priya.home }))
    _ = pool.take_ada_to_school(2)
    has_begun = each(false, true)
    if has_begun { wait_until(2, "08:10") }
    pool.remove_booster(pool.blue)
    expect pool.readiness() == [true, has_begun]
  })
}

test "a child who comes to need a booster doesn't change where an earlier week left it" {
  play(() => {
    pool = set_up()
    _ = both_choose_red(pool)
    _ = pool.lena.drives(9, :from_school, [pool.priya], [take_to(pool.red, pool.priya.home)])
    is_over = each(false, true)
    wait_until(if is_over { 8 } else { 5 }, "09:00")
    pool.change_child(pool.lena, child => child.needs_booster = true)
    next_week = pool.lena.parent.send(Server.plans.outlook(day(8)))
    expect next_week.opening()[pool.red].spot
      == Spot.at(if is_over { "school" } else { pool.priya.home })
    expect next_week.flags.size == if is_over { 0 } else { 1 }
  })
}

test "the boosters' screen leaves it where it is" {
  play(() => {
    pool = set_up()
    _ = toms_ride(pool)
    wait_until(2, "15:10")
    tab = pool.lena.parent.open_tab("/boosters")
    expect tab.is_visible("Now at Shah home")
    expect tab.attribute(css("path.seat-red"), "d") == "M0 41 H100"
    expect tab.texts(css(".journey:first-child li"))[1]
      == "Tue Tom doesn't pick it up, so it stays at Shah home"
  })
}

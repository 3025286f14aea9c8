import calls { Edit }
import test_tabs { css }
import server/scenarios { becomes_true, wait }
import ../share/roster { Home }
import ../share/ride { SeatPlan }
import ../share/trip { take_to }
import ./account { signed_in }
import ./people { invited }
import ./carpool { busy_week, set_up }
import ./main { play }
import ./lists
import ./rides

with scenarios, test_tabs

test "the week shows each ride, who sits in what, and who has no ride" {
  play(() => {
    pool = set_up()
    _ = pool.pass_red_along()
    _ = pool.tom.drives(1, :to_school, [pool.tom])
    _ = pool.tom.drives(8, :to_school, [pool.tom])
    tab = pool.lena.parent.open_tab("/")
    expect tab.texts(css(".ride-card")) == [
      "8:00 AM Done Tom Ben Blue Britax",
      "8:00 AM Ready Priya Ada Red Graco",
      "3:00 PM Ready You Ada Red Graco Cleo",
      "8:00 AM Ready Priya Ada Red Graco",
    ]
    expect tab.texts(css(".day:nth-child(2) .no-ride")) == ["No ride: Ben and Cleo", "No ride: Ben"]
    expect tab.is_visible("Every child who needs a booster has one, with 3 rides to go.")
    expect tab.count(css(".day")) == 5

    tab.click("Next week")
    expect tab.texts(css("hgroup")) == ["Next week Mar 8 – Mar 12"]
    expect tab.texts(css(".ride-card")) == ["8:00 AM Ready Tom Ben Blue Britax"]
  })
}

test "another driver's change shows up by itself, with where the booster is instead" {
  play(() => {
    pool = set_up()
    planned = pool.pass_red_along()
    _ = pool.lena.drives(9, :from_school, [pool.priya], [take_to(pool.red, "school")])
    tab = pool.lena.parent.open_tab("/")
    _ = pool.priya.changes(planned[0], [SeatPlan { seat: pool.red }])
    _ = pool.priya.changes(planned[2], [SeatPlan { seat: pool.red }])

    // Wednesday's ride is in the car that now has the booster, so it's still ready.
    expect becomes_true(15s, () => tab.count(css(".later")) == 1)
    expect tab.is_visible("1 ride is short of a booster")
    expect tab.texts(css(".shortfalls div > *"))
      == ["Ada has no booster", "Tuesday, Mar 2, from school, with Lena"]
    expect tab.texts(css(".reasons li")) == [
      "Red Graco won't be on the route. It's in Green Subaru, after Priya's ride on Tuesday, Mar 2.",
      "Flagged when Priya changed a ride to school on Tuesday, Mar 2.",
    ]
    expect tab.texts(css(".ride-card.short")) == ["3:00 PM Short You Ada No booster Cleo"]
    expect tab.is_visible("1 ride after this week will be short, starting on Tuesday, Mar 9")
  })
}

test "a ride that's over no longer raises the alarm, and a weekend ride gets its day" {
  play(() => {
    pool = set_up()
    _ = pool.priya.drives(each(6, 7), :to_school, [pool.priya])
    tab = pool.tom.parent.open_tab("/")
    expect tab.count(css(".day")) == 6
    expect tab.is_visible("Red Graco is waiting at Shah home, and could be taken along.")
    tab.close()
    wait(24h * 7)
    last_week = pool.tom.parent.open_tab("/?week=2027-03-03")
    expect last_week.is_visible("Was short") and last_week.count(css(".shortfalls")) == 0
  })
}

test "an empty carpool tells each person what to do first" {
  play(() => {
    office = signed_in("admin").open_tab("/")
    expect office.count(css(".first-steps a")) == 4 and office.count(css(".offer")) == 0
    (ann, _) = invited("ann")
    expect becomes_true(15s, () => office.count(css(".first-steps a")) == 3)
    expect ann.open_tab("/").texts(css(".first-steps a")) == ["Add the car that you drive"]
  })
}

test "no screen is wider than a phone" {
  set_time_limit(2m)
  play(() => {
    pool = busy_week()
    _ = pool.tom.hands_over(pool.toms_errand(7))
    pool.lena.sees(pool.blue, :missing)
    tab = pool.tom.parent.open_tab("/")
    tab.resize(360, 740)
    for address in ["/", "/driving", "/boosters", "/roster", "/rides/{pool.rides()[0].id}/edit"] {
      tab.visit(address)
      expect not tab.overflows_horizontally(css("html"))
    }
  })
}

test "pressing things at random breaks no screen" {
  set_time_limit(3m)
  play(() => {
    pool = busy_week()
    pool.organizer.send(Server.people.set_role(pool.tom.id, :organizer))
    pool.tom.parent.open_tab(each("/", "/plan", "/boosters", "/roster")).run_random_steps(40)
  })
}

test "the first and last weeks of the calendar can be looked at" {
  play(() => {
    tab = set_up().tom.parent.open_tab("/?week={each("0000-01-01", "9999-12-31")}")
    expect tab.count(css(".day")) > 0
  })
}

test "the plan is sent under the names that a page from an earlier release reads" {
  play(() => {
    pool = set_up()
    sent = pool.tom.parent.post_call(Server.plans.outlook(none)).body
    for name in ["needs_booster", "past_needs", "holds"] { expect sent.contains("\"{name}\":") }
    expect not sent.contains(`"needs":`)
  })
}

// ## A driver's lists

test "a driver gets their own rides, with what to pick up and leave at each stop" {
  play(() => {
    tab = busy_week().tom.parent.open_tab("/driving")
    expect tab.texts(css(".sheet > header")) == [
      "Tuesday, Mar 2 To school, in White van 8:00 AM – 8:30 AM Ready",
      "Wednesday, Mar 3 From school, in White van 3:00 PM – 3:30 PM Ready",
      "Friday, Mar 5 To school, in White van 8:00 AM – 8:30 AM Ready",
      "Monday, Mar 1 To school, in White van 8:00 AM – 8:30 AM Done",
    ]
    expect tab.texts(css(".sheet:nth-child(2) .knock-on li"))
      == ["Thursday, Mar 4, to school, with Lena", "Thursday, Mar 4, from school, with Priya"]
    expect tab.count(css(".knock-on")) == 1
    expect tab.texts(css(".driven .stops > li")) == [
      "Before you leave Check for Blue Britax in the car",
      "Okafor home Ben gets in, and sits in Blue Britax",
      "Shah home Pick up Red Graco Ada gets in, and sits in Red Graco",
      "Berg home Cleo gets in",
      "School Ben, Ada, and Cleo get out Leave Red Graco Leave Blue Britax",
    ]
    expect tab.texts(css(".sheet:nth-child(2) .stops > li:last-child"))
      == ["Afterward Keep Red Graco in the car Keep Blue Britax in the car"]
  })
}

test "a first stop where the ride begins anyway isn't listed twice" {
  play(() => {
    pool = set_up()
    var plan = pool.priya.plan(2, :to_school, [pool.priya], [take_to(pool.red, "school")])
    plan.first_stop = pool.priya.home
    id = pool.priya.parent.send(Server.rides.add(plan))
    tab = pool.priya.parent.open_tab("/rides/{id}")
    expect tab.texts(css(".sheet .badge")) == ["Ready"]
    expect tab.texts(css(".stops > li")) == [
      "Shah home Pick up Red Graco Ada gets in, and sits in Red Graco",
      "School Ada gets out Leave Red Graco",
    ]
  })
}

test "anyone can see why a ride is short, but only its driver is offered buttons" {
  play(() => {
    pool = set_up()
    ride =
      pool.lena.drives(2, :to_school, [pool.tom, pool.priya], [take_to(pool.red, pool.lena.home)])
    _ = pool.lena.drives(2, :from_school, [pool.lena])
    tab = pool.organizer.open_tab("/rides/{ride.id}")
    expect tab.texts(css(".stops > li")) == [
      "Okafor home Ben has no booster",
      "Shah home Pick up Red Graco Ada gets in, and sits in Red Graco",
      "School Ben and Ada get out",
      "Berg home Extra stop Leave Red Graco",
    ]
    expect tab.texts(css(".reasons li")) == [
      "No other booster is in the car or waiting at the pickup.",
      "Blue Britax is in White van.",
      "Flagged when Lena planned this ride.",
    ]
    expect tab.count(css(".sheet footer")) == 0
  })
}

test "a ride that's under way is still to be driven, and its list has the addresses" {
  play(() => {
    (pool, plain) = (set_up(), Home { name: "Okafor home" })
    with_address = Edit.of(plain, Home { ..plain, address: "4 Elm Row" })
    _ = pool.organizer.send(Server.lists.update_home(pool.tom.home, with_address))
    _ = pool.tom.drives(1, :from_school, [pool.tom])
    wait(6h + 10m)
    tab = pool.tom.parent.open_tab("/driving")
    expect tab.texts(css(".sheet .badge")) == ["Ready"] and tab.count(css(".driven")) == 0
    expect tab.texts(css(".stops h3"))
      == ["Before you leave", "School", "Okafor home 4 Elm Row", "Afterward"]
    tab.close()

    wait(24h * 7)
    last_week = pool.tom.parent.open_tab("/driving?week=2027-03-01")
    expect last_week.count(css(".driven .sheet")) == 1
      and last_week.count(css(".sheet footer")) == 0
  })
}

test "canceling warns of the rides that it leaves short" {
  play(() => {
    pool = set_up()
    planned = pool.pass_red_along()
    tab = pool.lena.parent.open_tab("/rides/{planned[1].id}")
    tab.click("Cancel Tuesday, Mar 2, from school")
    expect tab.is_visible(
      "That leaves 1 ride short of a booster, starting with Priya's on Wednesday, Mar 3."
    )
    tab.click("Keep it")
    expect pool.rides().size == 3

    tab.click("Cancel Tuesday, Mar 2, from school")
    tab.click(css("dialog button", text: "Cancel ride"))
    expect pool.readiness() == [true, false]
    expect tab.address() == "/driving?week=2027-03-01" and tab.count(css(".empty")) == 1
  })
}

import test_tabs { css }
import server/scenarios { wait }
import ../share/ride { day, SeatPlan }
import ../share/trip { take_to }
import ./carpool { set_up }
import ./main { play }
import ./plans
import ./removals

with scenarios

test "a week starts where the last one ended, until the organizer says otherwise" {
  play(() => {
    pool = set_up()
    (priya, to_school) = (pool.priya, [take_to(pool.red, "school")])
    for date in [5, 8] { _ = priya.drives(date, :to_school, [priya], to_school) }
    expect pool.readiness() == [true, false]
    next_week = priya.parent.send(Server.plans.outlook(day(10))).schedule
    expect next_week.opening.get(pool.red)?.spot == Spot.at("school") and next_week.rides.size == 1

    at_home = some(Spot.at(priya.home))
    sending_home = Server.seats.set_start(day(8), pool.red, Seen.of(none), at_home)
    expect priya.parent.send(sending_home) fails e and e.kind is :forbidden
    pool.organizer.send(sending_home)
    expect pool.readiness() == [true, true]
    expect pool.organizer.send(sending_home) fails e and e.code == "changed_elsewhere"

    pool.start_red(8, none)
    expect pool.readiness() == [true, false]
  })
}

test "a booster that moved at the weekend starts Monday where it was left" {
  play(() => {
    pool = set_up()
    (priya, to_school) = (pool.priya, [take_to(pool.red, "school")])
    _ = priya.drives(each(6, 7), :to_school, [priya], to_school)
    monday = priya.drives(8, :to_school, [priya], to_school)
    wait(24h * 7)
    expect priya.parent.send(Server.plans.outlook(none)).opening().get(pool.red)?.spot
      == Spot.at("school")

    // Any change now works the flags out from this week's opening.
    _ = pool.lena.drives(9, :to_school, [pool.lena])
    expect pool.flags().map(flag => flag.ride) == [monday.id]
  })
}

test "each mistake in a start is explained" {
  play(() => {
    pool = set_up()
    at_home = some(Spot.at(pool.priya.home))
    mistakes: List<(Date, Spot?, Spot?, Text)> = [
      (day(1).plus_days(-7) else never, none, at_home, "That week is over."),
      (day(1).plus_days(7 * 27) else never, none, at_home, "You can plan up to 26 weeks ahead."),
      (day(9), none, at_home, "A week starts on a Monday."),
      (day(8), none, :in_car(pool.priya.home), "That home or car is no longer on the list."),
      (day(8), none, :missing, "A booster can't start a week as missing."),
      (day(1), at_home, none, "This is its first week, so it has to start somewhere."),
    ]

    for (monday, seen, spot, message) in mistakes {
      expect pool.organizer.send(
        Server.seats.set_start(monday, pool.red, Seen.of(seen), spot)
      ) fails e and e.message == message
    }
  })
}

test "a booster that's removed is gone for good, even from a later week's start" {
  play(() => {
    pool = set_up()
    for date in [2, 9] { _ = pool.tom.drives(date, :to_school, [pool.tom]) }
    pool.set_start(pool.blue, day(8), :in_car(pool.tom.car))
    expect pool.readiness() == [true, true]
    pool.remove_booster(pool.blue)
    expect pool.readiness() == [false, false]
  })
}

test "removing a booster leaves the others' starts alone, and it can't be given another" {
  play(() => {
    pool = set_up()
    (office, at_school) = (pool.organizer, some(Spot.at("school")))
    pool.start_red(8, at_school)
    pool.remove_booster(pool.blue)
    expect office.send(Server.plans.outlook(none)).schedule.start_of(pool.red, day(8)) == at_school
    expect office.send(Server.seats.set_start(day(8), pool.blue, Seen.of(none), at_school)) fails e
      and e.message == "That's no longer on the list."
  })
}

test "a booster's name is its own, until it's removed" {
  play(() => {
    pool = set_up()
    adding = Server.seats.add(day(1), :at("school"), Seat { name: "red graco", color: :pink })
    expect pool.organizer.send(adding) fails e and e.field == "name"
    pool.remove_booster(pool.red)
    _ = pool.organizer.send(adding)
  })
}

// ## Through the page

test "the map and the journeys follow each booster through the week" with test_tabs {
  play(() => {
    pool = set_up()
    _ = pool.priya.drives(2, :to_school, [pool.priya], [take_to(pool.red, "school")])
    _ = pool.tom.drives(2, :from_school, [pool.priya, pool.tom], [SeatPlan { seat: pool.red }])
    _ = pool.priya.drives(3, :to_school, [pool.priya], [take_to(pool.red, "school")])
    tab = pool.lena.parent.open_tab("/boosters")
    expect tab.texts(css(".lane-name")) == ["Shah home", "Green Subaru", "White van", "School"]
    expect tab.texts(css(".ride-column")) == ["Tue Priya", "Tom", "Wed Priya"]
    expect tab.attribute(css(".ride-stop.short"), "aria-label")
      == "Wednesday, Mar 3, to school, with Priya, short"

    // The red line runs 41 down each lane of 100: from the home, by the Subaru, to school, and then
    // into the van. The blue one never leaves the van.
    expect tab.attribute(css("path.seat-red"), "d")
      == "M0 41 H4 C24 41 16 141 36 141 H64 C84 141 76 341 96 341 H104 C124 341 116 241 136 241 H300"
    expect tab.attribute(css("path.seat-blue"), "d") == "M0 259 H300"
    tab.click("Blue Britax")
    expect tab.count(css("path.faded")) == 1 and tab.count(css("path.seat-red.faded")) == 1

    expect tab.texts(css(".journey:first-child li")) == [
      "Starts the week at Shah home Set by the organizer",
      "Tue Priya leaves it at School",
      "Tue Tom keeps it in White van",
      "Wed Priya wants it, but won't find it",
    ]

    tab.click("Next week")
    expect tab.texts(css(".journey:first-child li"))
      == ["Starts the week in White van Carried over from the week before"]
  })
}

test "a booster's card says where it is right now" with test_tabs {
  play(() => {
    pool = set_up()
    _ = pool.priya.drives(2, :to_school, [pool.priya], [take_to(pool.red, "school")])
    (later, expected) = each(
      (22h, "Now at Shah home"),
      (23h + 10m, "Now on the road with Priya until 8:30 AM"),
      (24h, "Now at School, after Priya's ride on Tuesday, Mar 2"),
    )
    wait(later)
    expect pool.tom.parent.open_tab("/boosters").is_visible(expected)
  })
}

test "the organizer adds a booster, moves its start and removes it" with test_tabs {
  play(() => {
    pool = set_up()
    _ = pool.lena.drives(2, :to_school, [pool.tom])
    tab = pool.organizer.open_tab("/boosters")
    tab.click("Add a booster")
    tab.type("Name", "Spare")
    tab.type("Where it starts the week of Mar 1", "In Gray Golf")
    tab.click("Save")
    expect pool.lists().seats[2].details == Seat { name: "Spare", color: :orange }
    expect pool.readiness() == [true]

    tab.click("Change where Spare starts")
    tab.type("Where it starts the week of Mar 1", "At Berg home")
    expect tab.texts(css("dialog .notice li")) == ["Tuesday, Mar 2, to school, with Lena"]
    tab.click("Save")
    expect pool.readiness() == [false] and tab.has_text(css("main"), "Starts the week at Berg home")

    tab.click("Edit Spare")
    tab.click("Remove Spare")
    tab.click(css("dialog.confirm button", text: "Remove"))
    expect tab.texts(css(".journey:last-child li"))
      == ["Starts the week at Berg home Set by the organizer", "Removed on Monday at 9:00 AM"]
    expect tab.count(css(".journey:last-child button")) == 0 and tab.count(css("dialog")) == 0
    tab.click("Next week")
    expect tab.count(css(".journey")) == 2
  })
}

test "a start in a car that has since been removed is shown, and isn't lost by Save"
    with test_tabs {
  play(() => {
    pool = set_up()
    (office, in_golf) = (pool.organizer, some(Spot.in_car(pool.lena.car)))
    pool.start_red(8, in_golf)
    _ = pool.lena.drives(8, :to_school, [pool.priya], [take_to(pool.red, "school")])
    wait(24h * 7)
    office.send(Server.removals.car(Seen.of(pool.lists().cars[2])))

    tab = office.open_tab("/boosters")
    tab.click("Change where Red Graco starts")
    (shown, warnings) =
      (tab.value("Where it starts the week of Mar 8"), tab.count(css("dialog .notice")))
    tab.click("Save")
    expect office.send(Server.plans.outlook(none)).schedule.start_of(pool.red, day(8)) == in_golf
    expect shown == pool.lena.car and warnings == 0
  })
}

test "a form saves the start that was chosen or says why not, whatever is removed meanwhile"
    with test_tabs {
  play(() => {
    pool = set_up()
    (office, lists) = (pool.organizer, pool.lists())
    office.send(Server.removals.child(Seen.of(lists.children[2])))
    pool.start_red(8, :at("school"))
    starts = office.send(Server.plans.outlook(day(8))).schedule.starts

    tab = office.open_tab("/boosters?week=2027-03-08")
    form = each("Add a booster", "Change where Red Graco starts")
    tab.click(form)
    if form == "Add a booster" { tab.type("Name", "Spare") }
    (label, chosen) =
      each(("At Berg home", Spot.at(pool.lena.home)), ("In Gray Golf", Spot.in_car(pool.lena.car)))
    tab.type("Where it starts the week of Mar 8", label)

    removed = each(Spot.at(pool.lena.home), Spot.in_car(pool.lena.car))
    if removed is :at(_) {
      office.send(Server.removals.home(Seen.of(lists.homes[2])))
    } else {
      office.send(Server.removals.car(Seen.of(lists.cars[2])))
    }

    wait(15s)
    tab.click("Save")
    saved = office.send(Server.plans.outlook(day(8))).schedule.starts
    if removed == chosen {
      expect saved == starts
      expect tab.has_text(css("dialog"), "That home or car is no longer on the list.")
    } else {
      expect saved.last()?.spot == chosen
      tab.click(form)
      expect tab.count(css("dialog option", text: "At Berg home"))
          + tab.count(css("dialog option", text: "In Gray Golf"))
        == 1
    }
  })
}

test "neither a parent nor a week that's over gets buttons for starts" with test_tabs {
  play(() => {
    pool = set_up()
    expect pool.tom.parent.open_tab("/boosters").texts(css("main button"))
      == ["Plan a handover", "Say where it is", "Plan a handover", "Say where it is"]
    last_week = pool.organizer.open_tab("/boosters?week=2027-02-22")
    expect last_week.count(css(".start button")) == 0 and not last_week.is_visible("Add a booster")
  })
}

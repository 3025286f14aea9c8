// What the screens say about handovers and sightings.
import test_tabs { css }
import server/scenarios
import ../share/handover { Errand }
import ../share/ride { day, SeatPlan }
import ../share/roster { Seat }
import ../share/trip { take_to }
import ./carpool { kept_in_the_van, set_up, wait_until }
import ./main { play }
import ./plans
import ./seats

with scenarios, test_tabs

test "a handover shows in the week, after its parent's ride, and on the list that it helps" {
  play(() => {
    week = kept_in_the_van()
    pool = week.pool
    _ = pool.tom.drives(5, :to_school, [pool.lena])
    _ = pool.tom.hands_over(pool.toms_errand())
    _ = pool.priya.hands_over(Errand { ..pool.toms_errand(9), from: :at("school") })
    lenas = pool.lena.parent.open_tab("/")
    expect lenas.texts(css(".day:nth-child(3) .handover-card"))
      == ["7:00 PM Planned Tom Red Graco From White van to Shah home"]
    expect lenas.count(css(".handover-card")) == 1
    lenas.click("My rides")
    expect lenas.texts(css(".sheet .badge")) == ["Ready"]
    expect lenas.texts(css(".stops .placed"))
      == ["Tom brings Red Graco to Shah home on Wednesday at 7:00 PM"]

    toms = pool.tom.parent.open_tab("/driving")
    expect toms.texts(css(".sheet > header p:not(.muted)"))
      == ["From school, in White van", "Handover", "To school, in White van"]
    expect toms.texts(css(".handover .stops li"))
      == ["White van Pick up Red Graco", "Shah home Leave Red Graco"]
    toms.close()
    lenas.close()

    wait_until(3, "19:00")
    later = pool.tom.parent.open_tab("/driving")
    expect later.texts(css(".driven .badge")) == ["Done", "Done"]
    expect later.count(css(".cancel-handover")) == 0
  })
}

test "a handover that will miss says where the booster is" {
  play(() => {
    week = kept_in_the_van()
    (pool, is_too_early) = (week.pool, each(true, false))
    _ = pool.tom.hands_over(pool.toms_errand(3, if is_too_early { "15:15" } else { "19:00" }))
    if not is_too_early {
      _ = pool.priya.changes(week.priyas, [SeatPlan { seat: pool.red }])
    }

    expected: Text = if is_too_early {
      "Won't find Red Graco. It's on the road with Tom until 3:30 PM."
    } else {
      "Won't find Red Graco. It's in Green Subaru, after Priya's ride on Wednesday, Mar 3."
    }

    tab = pool.tom.parent.open_tab("/")
    expect tab.texts(css(".handover-card .danger")) == ["Will miss", expected]
    tab.click("My rides")
    expect tab.texts(css(".handover .notice")) == [expected]
  })
}

test "a handover on Sunday shows in its week, and next week's list gives its date" {
  play(() => {
    pool = kept_in_the_van().pool
    monday = pool.lena.drives(8, :to_school, [pool.priya], [take_to(pool.red, "school")])
    _ = pool.tom.hands_over(pool.toms_errand(7, "18:00"))
    tab = pool.lena.parent.open_tab("/")
    expect tab.texts(css(".day > h2"))[4..] == ["Friday Mar 5", "Sunday Mar 7"]
    expect tab.count(css(".day:last-child .handover-card")) == 1
    tab.visit("/rides/{monday.id}")
    expect tab.texts(css(".stops .placed"))
      == ["Tom brings Red Graco to Shah home on Sunday, Mar 7 at 6:00 PM"]
  })
}

test "a weekend day only says who has no ride once it has a ride" {
  play(() => {
    (pool, date) = (kept_in_the_van().pool, each(6, 7))
    to_van = Errand {
      ..pool.toms_errand(date, "18:00"),
      from: :at("school"),
      to: :in_car(pool.tom.car),
    }

    _ = pool.tom.hands_over(to_van)
    (tab, weekend) = (pool.lena.parent.open_tab("/"), css(".day:nth-child(6) .no-ride"))
    expect tab.count(css(".day:nth-child(6) .handover-card")) == 1 and tab.count(weekend) == 0
    expect tab.texts(css(".day:nth-child(5) .no-ride"))
      == ["Nobody has a ride to school", "Nobody has a ride home"]

    _ = pool.priya.drives(date, :to_school, [pool.priya])
    tab.reload()
    expect tab.texts(weekend) == ["No ride: Ben and Cleo", "Nobody has a ride home"]
  })
}

test "a ride, its flag and its editor say whose sighting they go by" {
  play(() => {
    week = kept_in_the_van()
    pool = week.pool
    _ = pool.tom.hands_over(pool.toms_errand())
    wait_until(3, "20:00")
    pool.tom.sees(pool.red, :in_car(pool.tom.car))
    tab = pool.lena.parent.open_tab("/")
    expect tab.texts(css(".ride-card .badge")) == ["Done", "Done", "Short"]
    expect tab.texts(css(".shortfalls .reasons li")) == [
      "Red Graco won't be on the route. It's in White van, as Tom said on Wednesday, Mar 3 at 8:00 PM.",
      "Flagged when Tom reported a sighting of Red Graco.",
    ]

    tab.close()
    wait_until(3, "21:00")
    pool.priya.sees(pool.red, :in_car(pool.lena.car))
    ride = pool.lena.parent.open_tab(each("/rides/{week.lenas.id}", "/rides/{week.lenas.id}/edit"))
    expect ride.texts(css(".sheet .badge")) == ["Ready"]
    expect ride.texts(css(".stops .placed"))
      == ["Priya saw Red Graco in Gray Golf on Wednesday at 9:00 PM"]
  })
}

test "a ride that's on the road stays ready when its booster is said to be missing" {
  play(() => {
    pool = kept_in_the_van().pool
    wait_until(3, "08:10")
    pool.lena.sees(pool.red, :missing)
    tab = pool.tom.parent.open_tab("/")
    expect tab.texts(css(".ride-card .badge")) == ["Ready", "Short", "Short"]
    expect tab.texts(css(".reasons li"))[0]
      == "Red Graco won't be on the route. It's missing, as Lena said on Wednesday, Mar 3 at 8:10 AM."
    tab.click("Boosters")
    expect tab.is_visible("Now on the road with Priya until 8:30 AM")
  })
}

// ## The boosters' screen

test "the map draws handovers and sightings, and the booster's card lists them" {
  play(() => {
    pool = kept_in_the_van().pool
    _ = pool.tom.hands_over(pool.toms_errand())
    _ = pool.priya.hands_over(pool.toms_errand(3, "20:00"))
    wait_until(4, "08:10")
    pool.priya.sees(pool.red, :missing)
    tab = pool.lena.parent.open_tab("/boosters")
    expect tab.texts(css(".lane-name"))
      == ["Shah home", "Green Subaru", "White van", "Gray Golf", "School", "Missing"]
    expect tab.texts(css(".ride-column"))
      == ["Wed Priya", "Tom", "Tom", "Priya", "Thu Lena", "Priya"]
    expect tab.count(css(".map-mark")) == 3
      and tab.attribute(css(".map-mark.short"), "aria-label")
        == "Priya's handover of Red Graco on Wednesday, Mar 3 at 8:00 PM, which misses"

    // The line runs 41 down each lane of 100, and these are the ends of its bends.
    expect bends(tab.attribute(css("path.seat-red"), "d") else never)
      == ["36 141", "96 441", "136 241", "236 41", "436 341", "496 441", "536 541"]
    expect tab.texts(css(".journey:first-child li")) == [
      "Starts the week at Shah home Set by the organizer",
      "Wed Priya leaves it at School",
      "Wed Tom keeps it in White van",
      "Wed Tom takes it from White van to Shah home at 7:00 PM",
      "Wed Priya takes it from White van to Shah home at 8:00 PM Won't find Red Graco. It's at Shah home, after Tom's handover on Wednesday, Mar 3 at 7:00 PM.",
      "Thu Lena leaves it at School",
      "Thu Priya said at 8:10 AM that it was missing That counts from the end of Lena's ride",
    ]

    tab.click("Next week")
    expect tab.texts(css(".journey li"))
      == ["Starts the week missing Carried over from the week before"]
  })
}

fn bends(path: Str) -> List<Text> {
  path.split('C').list()[1..].map(curve => curve.split(' ').list()[4..6].join(" "))
}

test "a week with no ride has a map, which starts before a handover at midnight" {
  play(() => {
    pool = kept_in_the_van().pool
    _ = pool.tom.hands_over(pool.toms_errand(8, "00:00"))
    tab = pool.lena.parent.open_tab("/boosters?week=2027-03-08")
    expect tab.attribute(css("path.seat-red"), "d") == "M0 150 H4 C24 150 16 50 36 50 H100"
    expect tab.texts(css(".journey li"))[0]
      == "Starts the week in White van Carried over from the week before"
  })
}

test "a booster is drawn from a sighting before its first week, even once it has been removed" {
  play(() => {
    pool = kept_in_the_van().pool
    spare = Seat { name: "Spare", color: :pink }
    id = pool.organizer.send(Server.seats.add(day(15), :out_of_use, spare))
    wait_until(9, "09:00")
    pool.tom.sees(id, :at("school"))
    wait_until(16, "09:00")
    pool.remove_booster(id)
    tab = pool.lena.parent.open_tab("/boosters?week=2027-03-08")
    expect tab.attribute(css("path.seat-pink"), "d") == "M50 159 H100"
    expect tab.texts(css(".journey:last-child li"))[1]
      == "Tue Tom said at 9:00 AM that it was at School"
  })
}

// ## The forms

test "Tom plans his handover and cancels it, and is shown each time what that does" {
  play(() => {
    week = kept_in_the_van()
    pool = week.pool
    tab = pool.tom.parent.open_tab(each("/boosters", "/rides/{week.lenas.id}"))
    tab.click("Plan a handover of Red Graco")
    tab.type("Day", "2027-03-03")
    tab.type("Time", "15:15")
    tab.type("From", "White van")
    tab.type("To", "Shah home")
    expect tab.texts(css("dialog p")) == [
      "Won't find Red Graco. It's on the road with Tom until 3:30 PM.",
      "No ride would become ready or short.",
    ]

    tab.type("Time", "19:00")
    expect tab.texts(css("dialog .notice"))
      == ["This would make 1 ride ready Thursday, Mar 4, to school, with Lena"]
    tab.click("Save")
    saved = pool.tom.parent.send(Server.plans.outlook(none)).schedule.handovers
    expect saved.map(it => it.errand) == [pool.toms_errand()] and tab.count(css("dialog")) == 0
    for other in [pool.lena.parent, pool.organizer] {
      expect other.open_tab("/").count(css(".handover-card button")) == 0
    }

    tab.click(each("Week", "My rides"))
    tab.click("Cancel the handover on Wednesday, Mar 3 at 7:00 PM")
    expect tab.texts(css("dialog .notice"))
      == ["This would leave 1 ride short Thursday, Mar 4, to school, with Lena"]
    tab.click(css("dialog button", text: "Cancel handover"))
    expect tab.count(css("dialog")) == 0
    expect pool.lena.parent.open_tab("/").is_visible("Flagged when Tom canceled a handover.")
  })
}

test "a short ride suggests a handover that mends it, which can be moved to the week before" {
  play(() => {
    pool = kept_in_the_van().pool
    is_chosen = each(true, false)
    seats = if is_chosen { [take_to(pool.red, "school")].list() } else { [] }
    monday = pool.lena.drives(8, :to_school, [pool.priya], seats)
    tab = pool.tom.parent.open_tab("/rides/{monday.id}")
    tab.click("Plan a handover of Red Graco")
    expect [tab.value("Day"), tab.value("Time"), tab.value("From"), tab.value("To")] == [
      "2027-03-08",
      "08:00",
      pool.tom.car,
      if is_chosen { pool.priya.home } else { pool.lena.car },
    ]
    expect tab.texts(css("dialog .notice li")) == ["Monday, Mar 8, to school, with Lena"]

    // Thursday's ride would then leave it at school.
    tab.type("Day", "2027-03-04")
    expect tab.texts(css("dialog .notice li")) == ["Thursday, Mar 4, to school, with Lena"]
  })
}

test "both forms start with the booster that's collected too late" {
  play(() => {
    pool = set_up()
    _ = pool.take_ada_to_school(3)
    lenas = pool.lena.drives(4, :to_school, [pool.priya], [take_to(pool.red, "school")])
    _ = pool.tom.drives(4, :to_school, [pool.tom])
    wait_until(3, "18:00")
    tab = pool.lena.parent.open_tab("/rides/{lenas.id}")
    expect tab.texts(css(".reasons li"))[0] == "Red Graco is collected too late, at School."
    tab.click(css(".move-buttons button", text: "Plan a handover"))
    expect [tab.value("Booster"), tab.value("From"), tab.value("To")]
      == [pool.red, "school", pool.priya.home]
    tab.click("Cancel")

    tab.click(css(".move-buttons button", text: "Say where it is"))
    expect tab.value("Booster") == pool.red
    tab.type("Where it is right now", "At Shah home")
    tab.click("Save")
    expect pool.readiness() == [true, true, true]
  })
}

test "the form says why a handover is refused, and keeps what was chosen" {
  play(() => {
    pool = kept_in_the_van().pool
    tab = pool.tom.parent.open_tab("/boosters")
    tab.click("Plan a handover of Red Graco")
    tab.click("Save")
    expect tab.count(css("dialog")) == 1 and pool.misses().is_empty()
    tab.type("To", "Shah home")
    tab.click("Save")
    expect tab.has_text(css("dialog"), "Choose two different spots.")
    tab.type("To", "School")
    tab.type("Time", "09:00")
    tab.click("Save")
    expect tab.has_text(css("dialog"), "Choose a time that's still to come.")
    tab.type("Time", "09:05")
    tab.click("Save")
    expect pool.misses() == [false]
  })
}

test "the form for a sighting shows what it would do to this week, from any week's screen" {
  play(() => {
    week = kept_in_the_van()
    pool = week.pool
    wait_until(3, "08:10")
    address: Text = each("/boosters", "/boosters?week=2027-03-08", "/rides/{week.lenas.id}")
    tab = pool.lena.parent.open_tab(address)
    tab.click("Say where Red Graco is")
    expect tab.has_text(css("dialog"), "That ride keeps it, and what you say counts from its end.")
    tab.click("Save")
    expect pool.readiness() == [true, true, false]

    tab.type("Where it is right now", "In Gray Golf")
    expect tab.texts(css("dialog .notice")) == [
      "This would leave 1 ride short Wednesday, Mar 3, from school, with Tom",
      "This would make 1 ride ready Thursday, Mar 4, to school, with Lena",
    ]

    tab.type("Where it is right now", "Missing")
    expect tab.count(css("dialog .notice")) == 1
    tab.click("Save")
    expect pool.readiness() == [true, false, false] and tab.count(css("dialog")) == 0
  })
}

test "an open form for a sighting allows for a ride that has begun meanwhile" {
  play(() => {
    pool = kept_in_the_van().pool
    wait_until(3, "14:59")
    tab = pool.lena.parent.open_tab("/boosters")
    tab.click("Say where Red Graco is")
    tab.type("Where it is right now", "Missing")
    expect tab.texts(css("dialog .notice li")) == ["Wednesday, Mar 3, from school, with Tom"]
    wait_until(3, "15:01")
    expect tab.is_visible("No ride would become ready or short.")
  })
}

test "neither form is offered on a ride that's ready or over, or for a removed booster" {
  play(() => {
    week = kept_in_the_van()
    ready = week.pool.tom.parent.open_tab("/rides/{week.toms.id}")
    expect ready.count(css(".move-buttons")) == 0
    ready.close()
    wait_until(4, "08:30")
    tab = week.pool.tom.parent.open_tab("/rides/{week.lenas.id}")
    expect tab.count(css(".move-buttons")) == 0
    tab.click("Boosters")
    expect tab.count(css(".journey")) == 2 and tab.count(css(".move-buttons")) == 1
  })
}

test "the ride editor goes by a handover, and warns of one that would miss" {
  play(() => {
    week = kept_in_the_van()
    pool = week.pool
    _ = pool.tom.hands_over(pool.toms_errand())
    lenas = pool.lena.parent.open_tab("/rides/{week.lenas.id}/edit")
    expect lenas.is_visible(
      "It'll be at Shah home, after Tom's handover on Wednesday, Mar 3 at 7:00 PM."
    )
    priyas = pool.priya.parent.open_tab("/rides/{week.priyas.id}/edit")
    expect priyas.count(css(".misses")) == 0
    priyas.type("What becomes of Red Graco", "Stays in the car")
    expect priyas.texts(css(".misses li")) == ["Wednesday, Mar 3 at 7:00 PM, with Tom"]
    expect priyas.count(css(".harmed li")) == 2
  })
}

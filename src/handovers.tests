import calls { Seen }
import tasks
import server/scenarios { checkpoint, kill, start, wait }
import ../share/outlook { Flag }
import ../share/ride { clock, day, SeatPlan }
import ../share/roster { Home }
import ../share/trip { Spot, take_to }
import ./carpool { kept_in_the_van, mail_to, wait_until }
import ./lists
import ./main { play }
import ./people
import ./plans
import ./removals
import ./rides
import ./sightings

with scenarios

test "a handover makes a ride ready, and its parent alone can cancel it, which flags the ride" {
  play(() => {
    week = kept_in_the_van()
    (pool, tom) = (week.pool, week.pool.tom)
    id = tom.hands_over(pool.toms_errand())
    kill()
    start([])
    expect pool.readiness() == [true, true, true] and pool.flags().is_empty()
    for other in [pool.lena.parent, pool.organizer] {
      expect other.send(Server.handovers.cancel(id)) fails e and e.kind is :forbidden
    }

    since = checkpoint()
    tom.parent.send(Server.handovers.cancel(id))
    wait(1m)
    expect pool.flags() == [Flag { ride: week.lenas.id, by: tom.id, cause: :handover(:canceled) }]
    expect mail_to("lena", since).size == 1 and mail_to("admin", since).is_empty()
    expect tom.parent.send(Server.handovers.cancel(id)) fails e and e.kind is :not_found
  })
}

test "a handover only helps between the end of one ride and the start of the next" {
  play(() => {
    pool = kept_in_the_van().pool
    (date, at, misses, is_ready) = each(
      (3, "15:15", true, false),
      (3, "15:30", false, true),
      (4, "08:00", false, true),
      (4, "08:01", false, false),
    )
    _ = pool.tom.hands_over(pool.toms_errand(date, at))
    expect pool.misses() == [misses] and pool.readiness() == [true, true, is_ready]
    expect pool.tom.parent.send(Server.plans.outlook(day(8))).opening()[pool.red].spot
      == if misses {
        Spot.in_car(pool.tom.car)
      } else {
        Spot.at(if is_ready { "school" } else { pool.priya.home })
      }
  })
}

test "a handover that takes a booster away flags the ride that wanted it" {
  play(() => {
    week = kept_in_the_van()
    (pool, since) = (week.pool, checkpoint())
    (from, to) = (Spot.at("school"), Spot.in_car(pool.lena.car))
    _ = pool.lena.hands_over(Errand { ..pool.toms_errand(3, "12:00"), from, to })
    wait(1m)
    expect pool.flags()[0]
      == Flag { ride: week.toms.id, by: pool.lena.id, cause: :handover(:planned) }
    expect pool.readiness() == [true, false, true] and mail_to("tom", since).size == 1
  })
}

test "a handover carries on into the next week, unless the organizer gives that a start" {
  play(() => {
    pool = kept_in_the_van().pool
    _ = pool.lena.drives(8, :to_school, [pool.priya], [take_to(pool.red, "school")])
    _ = pool.tom.hands_over(pool.toms_errand(7, "18:00"))
    wait(each(0h, 24h * 7))
    expect pool.readiness().last() == true
    pool.start_red(8, :at("school"))
    expect pool.readiness().last() == false
  })
}

test "each mistake in a handover is explained" {
  play(() => {
    pool = kept_in_the_van().pool
    (good, last_day) = (pool.toms_errand(), day(1).plus_days(7 * 26) else never)
    mistakes: List<(Errand, Text)> = [
      (pool.toms_errand(1, "09:00"), "Choose a time that's still to come."),
      (pool.toms_errand(3, "19:00:30"), "Give the time in whole minutes."),
      (
        Errand { ..good, date: last_day.plus_days(1) else never },
        "Handovers can be planned up to 26 weeks ahead.",
      ),
      (Errand { ..good, from: good.to }, "Choose two different spots."),
      (Errand { ..good, from: :missing }, "Choose the school, a home or a car."),
      (Errand { ..good, to: :out_of_use }, "Choose the school, a home or a car."),
      (Errand { ..good, from: :at(pool.tom.car) }, "That home or car is no longer on the list."),
      (Errand { ..good, to: :in_car("school") }, "That home or car is no longer on the list."),
      (Errand { ..good, seat: pool.blue }, "That booster is no longer on the list."),
    ]

    for (errand, message) in mistakes {
      expect pool.lena.hands_over(errand) fails e and e.message == message
    }

    // Lena doesn't drive the van.
    _ = pool.lena.hands_over(pool.toms_errand(1, "09:01"))
    _ = pool.lena.hands_over(Errand { ..good, date: last_day, time: clock("23:59") })
  })
}

test "a handover can be canceled until its time, by the school's clock as it is now" {
  play(() => {
    pool = kept_in_the_van().pool
    canceling = Server.handovers.cancel(pool.tom.hands_over(pool.toms_errand()))
    (at, time_zone, is_done) = each(
      ("18:59", "UTC", false),
      ("19:00", "UTC", true),
      ("20:00", "Pacific/Honolulu", false),
      ("12:00", "Asia/Tokyo", true),
    )
    wait_until(3, at)
    pool.move_school_to(time_zone)
    if is_done {
      expect pool.tom.parent.send(canceling) fails e and e.kind is :invalid
    } else {
      pool.tom.parent.send(canceling)
    }

    expect pool.readiness() == [true, true, is_done]
  })
}

test "copying a week copies no handover" {
  play(() => {
    pool = kept_in_the_van().pool
    _ = pool.tom.hands_over(pool.toms_errand())
    expect pool.tom.parent.send(Server.rides.copy_last_week(day(8))).count == 1
    expect pool.misses() == [false]
  })
}

// ## Email

test "a parent gets one email for the handovers that a change makes miss, apart from their rides" {
  play(() => {
    week = kept_in_the_van()
    pool = week.pool
    _ = pool.tom.hands_over(Errand { ..pool.toms_errand(9, "07:00"), from: :at("school") })
    _ = pool.tom.hands_over(pool.toms_errand())

    // This one was going to miss anyway.
    _ = pool.tom.hands_over(pool.toms_errand(5))
    since = checkpoint()
    _ = pool.priya.changes(week.priyas, [SeatPlan { seat: pool.red }])
    wait(1m)
    expect pool.readiness() == [true, false, false] and pool.misses() == [true, true, true]
    (to_tom, to_lena) = (mail_to("tom", since).sorted(), mail_to("lena", since))
    expect to_lena.size == 1
      and to_tom.size == 2
      and to_tom[0][2] == "Wednesday, March 3 at 3:00 PM"
    expect to_tom[1] == [
      "After a change by Priya, you won't find the booster to hand over on:",
      "",
      "Wednesday, March 3 at 7:00 PM",
      "https://app.example/driving?week=2027-03-01",
      "",
      "Tuesday, March 9 at 7:00 AM",
      "https://app.example/driving?week=2027-03-08",
    ]

    for line in (to_tom + to_lena).flat_map(lines => lines) {
      expect not ["Ada", "Shah", "Okafor", "Berg"].any(word => line.contains(word))
    }
  })
}

test "nobody is emailed about a miss of their own making, or one whose time has come" {
  play(() => {
    week = kept_in_the_van()
    (pool, is_toms_change) = (week.pool, each(true, false))
    _ = pool.tom.hands_over(pool.toms_errand())
    if not is_toms_change { wait_until(3, "19:00") }
    since = checkpoint()
    if is_toms_change {
      _ = pool.tom.changes(week.toms, [take_to(pool.red, "school")])
    } else {
      _ = pool.priya.changes(week.priyas, [SeatPlan { seat: pool.red }])
    }

    wait(1m)
    expect pool.misses() == [true] and mail_to("tom", since).is_empty()
  })
}

test "removing a booster makes its later handovers miss, and their parents are told" {
  play(() => {
    pool = kept_in_the_van().pool
    _ = pool.tom.hands_over(pool.toms_errand())
    _ = pool.priya.hands_over(Errand { ..pool.toms_errand(5), from: :at("school") })
    wait_until(4, "12:00")
    since = checkpoint()
    pool.remove_booster(pool.red)
    wait(1m)
    expect pool.misses() == [false, true] and pool.readiness() == [true, true, true]
    expect mail_to("priya", since).size == 1 and mail_to("tom", since).is_empty()
  })
}

// ## Removals

test "removing a parent cancels their handovers that are still to come, which frees a home" {
  play(() => {
    week = kept_in_the_van()
    (pool, office) = (week.pool, week.pool.organizer)
    elm = office.send(Server.lists.add_home(Home { name: "Elm Street" }))
    _ = pool.tom.hands_over(Errand { ..pool.toms_errand(5), to: :at(elm) })
    removing = Server.removals.home(Seen.of(pool.lists().homes[3]))
    expect office.send(removing) fails e
      and e.message == "Elm Street is still part of Tom's handover on Friday, March 5."

    _ = pool.tom.hands_over(pool.toms_errand())
    (at, is_done) = each(("18:00", false), ("19:00", true))
    wait_until(3, at)
    since = checkpoint()
    office.send(Server.people.remove(pool.tom.id))
    wait(1m)
    expect pool.readiness() == [true, true, is_done] and pool.misses().size == Int(is_done)
    expect pool.flags().all(flag => flag.cause == :handover(:canceled))
    expect mail_to("lena", since).size == Int(not is_done)
    office.send(removing)
  })
}

test "a removed parent's ride isn't blamed for what their handover would have done" {
  play(() => {
    pool = kept_in_the_van().pool
    _ = pool.tom.hands_over(pool.toms_errand())
    _ = pool.tom.drives(5, :to_school, [pool.lena])
    _ = pool.priya.hands_over(pool.toms_errand(6))
    wait_until(3, "18:00")
    pool.organizer.send(Server.people.remove(pool.tom.id))
    expect pool.flags().map(flag => flag.cause) == [:rides_and_handovers]
    expect pool.misses() == [false]
  })
}

test "a car can be removed once the handovers that name it are done, and have left it empty" {
  play(() => {
    pool = kept_in_the_van().pool
    (van, golf) = (Spot.in_car(pool.tom.car), Spot.in_car(pool.lena.car))
    (from, to) = each((van, golf), (golf, van))
    _ = pool.priya.hands_over(Errand { ..pool.toms_errand(9), from, to })
    removing = Server.removals.car(Seen.of(pool.lists().cars[2]))
    wait_until(5, "09:00")
    expect pool.lena.parent.send(removing) fails e
      and e.message == "Gray Golf is still part of Priya's handover on Tuesday, March 9."

    wait_until(9, "19:00")
    if to == golf {
      expect pool.lena.parent.send(removing) fails e and e.message == "Red Graco is still there."
    } else {
      pool.lena.parent.send(removing)
    }
  })
}

// ## At the same time

test "of three parents who plan to fetch a booster at once, just the first to be saved finds it" {
  play(() => {
    simulate(only: [], () => {
      pool = kept_in_the_van().pool
      families = [pool.priya, pool.tom, pool.lena]
      replies = tasks.map_index(3, i => {
        errand = Errand { ..pool.toms_errand(), to: :at(families[i].home) }
        families[i].parent.post_call(Server.handovers.add(errand))
      })

      expect replies.all(reply => reply.status() == 200) and pool.misses() == [false, true, true]
      first = pool.organizer.send(Server.plans.outlook(none)).attempts()[0].handover
      expect pool.flags().is_empty() == (first.parent == pool.priya.id)
    })
  })
}

test "a home is either removed or named by a handover or a sighting that's sent at the same time" {
  play(() => {
    simulate(only: [], () => {
      pool = kept_in_the_van().pool
      elm = Spot.at(pool.organizer.send(Server.lists.add_home(Home { name: "Elm Street" })))
      removing = Server.removals.home(Seen.of(pool.lists().homes[3]))
      replies = tasks.map_index(3, i => match i {
        0 => pool.organizer.post_call(removing)
        1 => pool.tom.parent.post_call(Server.handovers.add(Errand {
          ..pool.toms_errand(),
          to: elm,
        }))
        else => pool.lena.parent.post_call(Server.sightings.add(pool.red, elm))
      })

      saved = replies.map(reply => reply.status() == 200)
      expect saved == [true, false, false] or saved == [false, true, true]
    })
  })
}

import calls { Edit, Seen }
import server/scenarios { checkpoint, kill, start, wait }
import ../share/outlook { Flag }
import ../share/ride { clock, day, Plan }
import ../share/roster { Seat }
import ../share/trip { take_to }
import ./account { signed_in }
import ./carpool { kept_in_the_van, mail_to, wait_until }
import ./handovers
import ./main { play }
import ./people
import ./plans
import ./removals
import ./rides
import ./seats

with scenarios

test "a sighting overrules a forgotten handover, and holds when the past is corrected" {
  play(() => {
    week = kept_in_the_van()
    (pool, tom) = (week.pool, week.pool.tom)
    id = tom.hands_over(pool.toms_errand())
    wait_until(3, "20:00")
    expect tom.parent.send(Server.handovers.cancel(id)) fails e and e.kind is :invalid
    since = checkpoint()
    tom.sees(pool.red, :in_car(tom.car))
    wait_until(3, "21:00")
    expect pool.flags() == [Flag { ride: week.lenas.id, by: tom.id, cause: :sighting(pool.red) }]
    expect mail_to("lena", since).size == 1

    pool.priya.sees(pool.red, :in_car(pool.lena.car))
    expect pool.readiness() == [true, true, true] and pool.flags().is_empty()
    _ = tom.changes(week.toms, [take_to(pool.red, "school")])
    kill()
    start([])
    expect pool.readiness() == [true, true, true]

    pool.start_red(1, :at("school"))
    expect pool.readiness() == [false, true, true]
    pool.start_red(1, :out_of_use)
    expect pool.readiness() == [false, false, false]
  })
}

test "a ride that's on the road keeps a missing booster, and no other finds it until it's seen" {
  play(() => {
    pool = kept_in_the_van().pool
    wait_until(3, "08:10")
    since = checkpoint()
    pool.lena.sees(pool.red, :missing)
    wait_until(3, "12:00")
    expect pool.readiness() == [true, false, false] and mail_to("tom", since).size == 1
    pool.priya.sees(pool.red, :at("school"))
    expect pool.readiness() == [true, true, false]
  })
}

test "a sighting of a booster that's out on a ride counts from that ride's end" {
  play(() => {
    pool = kept_in_the_van().pool
    usual = pool.lena.plan(3, :to_school, [pool.tom], [take_to(pool.red, "school")])
    early = Plan { ..usual, leaves: clock("08:20"), arrives: clock("08:50") }
    id = pool.lena.parent.send(Server.rides.add(early))
    wait_until(3, "08:10")
    pool.tom.sees(pool.red, :at(pool.tom.home))
    expect pool.readiness()[..2] == [true, false]
    later = Plan { ..early, leaves: clock("08:30") }
    _ = pool.lena.parent.send(Server.rides.update(id, Edit.of(early, later)))
    expect pool.readiness()[..2] == [true, true]
  })
}

test "a booster stays missing in later weeks, and after its parent has left, until it's seen" {
  play(() => {
    pool = kept_in_the_van().pool
    _ = pool.lena.drives(15, :to_school, [pool.priya], [take_to(pool.red, "school")])
    wait_until(5, "09:00")
    pool.tom.sees(pool.red, :at(pool.priya.home))
    pool.tom.sees(pool.red, :missing)
    pool.organizer.send(Server.people.remove(pool.tom.id))
    wait_until(9, "09:00")
    expect pool.readiness() == [false]
    pool.start_red(15, :at(pool.priya.home))
    expect pool.readiness() == [false]
    pool.lena.sees(pool.red, :at("school"))
    expect pool.readiness() == [true]
  })
}

test "a sighting that makes a handover miss emails its parent" {
  play(() => {
    pool = kept_in_the_van().pool
    _ = pool.tom.hands_over(pool.toms_errand())
    wait_until(3, "16:00")
    since = checkpoint()
    pool.priya.sees(pool.red, :at(pool.priya.home))
    wait(1m)
    expect pool.misses() == [true] and pool.flags().is_empty() and mail_to("tom", since).size == 1
  })
}

test "a booster can be seen before its first week, and its car then can't be removed" {
  play(() => {
    pool = kept_in_the_van().pool
    spare = Seat { name: "Spare", color: :pink }
    id = pool.organizer.send(Server.seats.add(day(8), :at("school"), spare))
    pool.tom.sees(id, :in_car(pool.lena.car))
    expect pool.readiness() == [true, true, true]
    wait_until(5, "09:00")
    expect pool.lena.parent.send(Server.removals.car(Seen.of(pool.lists().cars[2]))) fails e
      and e.message == "Spare is still there."
  })
}

test "each mistake in a sighting is explained" {
  play(() => {
    pool = kept_in_the_van().pool
    mistakes: List<(Text, Spot, Text)> = [
      (pool.blue, :missing, "That booster is no longer on the list."),
      (pool.red, :at(pool.tom.car), "That home or car is no longer on the list."),
      (pool.red, :out_of_use, "Only the organizer takes a booster out of use."),
    ]

    for (seat, spot, message) in mistakes {
      expect pool.lena.sees(seat, spot) fails e and e.message == message
    }
  })
}

// ## When the clock goes back

test "a new time zone moves sightings back with the clock, in their order" {
  play(() => {
    week = kept_in_the_van()
    pool = week.pool
    wait_until(3, "20:00")
    pool.tom.sees(pool.red, :missing)
    wait(1m)
    pool.priya.sees(pool.red, :in_car(pool.lena.car))

    // In Honolulu it's 10:01, so Tom's ride is still to come.
    is_west = each(true, false)
    pool.move_school_to(if is_west { "Pacific/Honolulu" } else { "Asia/Tokyo" })
    expect pool.readiness() == [true, not is_west, true]
    expect pool.flags().map(flag => flag.cause) == if is_west { [:time_zone] } else { [] }
  })
}

test "the newest sighting counts in the hour that's repeated as daylight saving ends" {
  play(() => {
    pool = kept_in_the_van().pool

    // Sydney's clock goes back at 16:00 UTC on April 3. By then the first sessions have run out.
    pool.move_school_to("Australia/Sydney")
    wait_until(20, "09:00")
    (tom, priya) = (signed_in("tom"), signed_in("priya"))
    wait_until(31, "15:50")
    wait(24h * 3)
    tom.send(Server.sightings.add(pool.red, :missing))
    wait(20m)
    priya.send(Server.sightings.add(pool.red, :at("school")))
    wait(2h)
    outlook = tom.send(Server.plans.outlook(none))
    expect outlook.schedule.whereabouts_at(outlook.now)[pool.red].spot == Spot.at("school")
  })
}

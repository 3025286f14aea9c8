import server/scenarios
import ../share/ride { day }
import ../share/trip { take_to }
import ./carpool { set_up }
import ./main { play }
import ./plans

with scenarios

test "a week starts where the last one ended, until the organizer says otherwise" {
  play(() => {
    pool = set_up()
    (priya, to_school) = (pool.priya, [take_to(pool.red, "school")])
    for date in [5, 8] { _ = priya.drives(date, :to_school, [priya], to_school) }
    expect pool.readiness() == [true, false]
    next_week = priya.parent.send(Server.plans.outlook(day(10))).schedule
    expect next_week.opening.get(pool.red)?.spot == Spot.at("school") and next_week.rides.size == 1

    at_home = some(Spot.at(priya.home))
    sending_home = Server.seats.set_start(day(8), pool.red, Seen.of(none), at_home)
    expect priya.parent.send(sending_home) fails e and e.kind is :forbidden
    pool.organizer.send(sending_home)
    expect pool.readiness() == [true, true]
    expect pool.organizer.send(sending_home) fails e and e.code == "changed_elsewhere"

    pool.organizer.send(Server.seats.set_start(day(8), pool.red, Seen.of(at_home), none))
    expect pool.readiness() == [true, false]
  })
}

test "each mistake in a start is explained" {
  play(() => {
    pool = set_up()
    at_home = some(Spot.at(pool.priya.home))
    mistakes: List<(Date, Spot?, Spot?, Text)> = [
      (day(1).plus_days(-7) else never, none, at_home, "That week is over."),
      (day(9), none, at_home, "A week starts on a Monday."),
      (day(8), none, :in_car(pool.priya.home), "That home or car is no longer on the list."),
      (day(1), at_home, none, "This is its first week, so it has to start somewhere."),
    ]

    for (monday, seen, spot, message) in mistakes {
      expect pool.organizer.send(
        Server.seats.set_start(monday, pool.red, Seen.of(seen), spot)
      ) fails e and e.message == message
    }
  })
}

test "a booster that's removed is gone for good, even from a later week's start" {
  play(() => {
    pool = set_up()
    for date in [2, 9] { _ = pool.tom.drives(date, :to_school, [pool.tom]) }
    pool.organizer.send(
      Server.seats.set_start(day(8), pool.blue, Seen.of(none), :in_car(pool.tom.car))
    )
    expect pool.readiness() == [true, true]
    pool.organizer.send(Server.seats.remove(Seen.of(pool.lists().seats[1])))
    expect pool.readiness() == [false, false]
  })
}

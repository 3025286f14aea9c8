// Removing a booster in the middle of a week.
import calls { Seen }
import test_tabs { css }
import server/scenarios { checkpoint, kill, start, wait }
import ../share/ride { day, Ride }
import ../share/trip { take_to }
import ./carpool { Carpool, mail_to, set_up }
import ./main { play }
import ./plans
import ./rides
import ./removals

with scenarios, test_tabs

// Priya takes Ada and the red booster to school and back on Tuesday and Wednesday, and to school on
// Thursday. Returns that last ride.
fn plan_five_rides(pool: Carpool) -> Ride {
  priya = pool.priya
  for date in [2, 3] {
    _ = priya.drives(date, :to_school, [priya], [take_to(pool.red, "school")])
    _ = priya.drives(date, :from_school, [priya], [take_to(pool.red, priya.home)])
  }

  priya.drives(4, :to_school, [priya], [take_to(pool.red, "school")])
}

test "the rides that have begun keep a booster that's removed, and no later one finds it" {
  play(() => {
    pool = set_up()
    thursday = plan_five_rides(pool)

    // That's Wednesday at 18:00, or at 15:10.
    (later, fourth) = each((57h, "Done"), (54h + 10m, "Ready"))
    wait(later)
    since = checkpoint()
    pool.remove_booster(pool.red)
    wait(1m)
    kill()
    start([])
    tab = pool.tom.parent.open_tab("/")
    expect tab.texts(css(".ride-card .badge")) == ["Done", "Done", "Done", fourth, "Short"]
    expect pool.flags().map(flag => flag.ride) == [thursday.id]
    expect tab.texts(css(".reasons li")) == [
      "Red Graco won't be on the route. It's out of use.",
      "Flagged when Organizer removed a booster.",
    ]

    expect mail_to("priya", since).map(lines => lines[2..].list()) == [
      [
        "Thursday, March 4 at 8:00 AM",
        "Red Graco won't be on the route. It's out of use.",
        "https://app.example/rides/{thursday.id}",
      ],
    ]
  })
}

test "the boosters' screen shows a removed booster's week up to that moment" {
  play(() => {
    pool = set_up()
    _ = plan_five_rides(pool)
    wait(54h + 10m)
    pool.remove_booster(pool.red)
    tab = pool.tom.parent.open_tab("/boosters")
    week: List<Text> = [
      "Starts the week at Shah home Set by the organizer",
      "Tue Priya leaves it at School",
      "Tue Priya leaves it at Shah home",
      "Wed Priya leaves it at School",
      "Wed Priya leaves it at Shah home",
      "Removed on Wednesday at 3:10 PM",
    ]

    expect tab.texts(css(".journey:first-child li")) == week and tab.is_visible("Now out of use")

    // Each ride's column is 100 wide.
    expect tab.attribute(css("path.seat-red"), "d")?.ends_with(" H400") == true
    expect tab.attribute(css("path.seat-blue"), "d")?.ends_with(" H500") == true
    tab.close()

    _ = pool.tom.drives(9, :to_school, [pool.tom])
    wait(24h * 7)
    next_week = pool.tom.parent.open_tab("/boosters")
    expect next_week.texts(css(".journey h2")) == ["Blue Britax"]
    expect next_week.count(css("path.seat-red")) == 0
    next_week.click("Previous week")
    expect next_week.texts(css(".journey:first-child li")) == week
  })
}

test "a new time zone neither brings a removed booster back nor takes it from last week's rides" {
  play(() => {
    pool = set_up()
    _ = plan_five_rides(pool)
    wait(57h)
    pool.remove_booster(pool.red)

    // At once, Honolulu's clock goes back to 8:00 on Wednesday, so the ride home is still to come.
    (later, time_zone, fourth) = each(
      (0h, "Pacific/Honolulu", "Short"),
      (0h, "Pacific/Kiritimati", "Done"),
      (24h * 7, "Pacific/Honolulu", "Done"),
      (24h * 7, "Pacific/Kiritimati", "Done"),
    )
    wait(later)
    pool.move_school_to(time_zone)
    badges = pool.tom.parent.open_tab("/?week=2027-03-01").texts(css(".ride-card .badge"))
    expect badges[3] == fourth and badges[4].lower_ascii().ends_with("short")
    expect pool.tom.parent.send(Server.plans.outlook(day(1))).flags.size
      == if fourth == "Short" { 2 } else { 1 }
  })
}

test "a booster that's kept in the car is gone from it too, and doesn't stop the car's removal" {
  play(() => {
    pool = set_up()
    tom = pool.tom
    _ = tom.drives(1, :to_school, [tom])
    afternoon = tom.drives(1, :from_school, [tom])
    pool.remove_booster(pool.blue)
    expect pool.readiness() == [true, false]
    tom.parent.send(Server.rides.cancel(Seen.of(afternoon)))
    tom.parent.send(Server.removals.car(Seen.of(pool.lists().cars[1])))
  })
}

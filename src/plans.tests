import test_tabs { css }
import server/scenarios { becomes_true, wait }
import ../share/ride { SeatPlan }
import ../share/trip { take_to }
import ./carpool { set_up }
import ./main { play }

with scenarios, test_tabs

test "the week shows each ride, who sits in what, and who has no ride" {
  play(() => {
    pool = set_up()
    _ = pool.pass_red_along()
    _ = pool.tom.drives(1, :to_school, [pool.tom])
    _ = pool.tom.drives(8, :to_school, [pool.tom])
    tab = pool.lena.parent.open_tab("/")
    expect tab.texts(css(".ride-card")) == [
      "8:00 AM Done Tom Ben Blue Britax",
      "8:00 AM Ready Priya Ada Red Graco",
      "3:00 PM Ready You Ada Red Graco Cleo",
      "8:00 AM Ready Priya Ada Red Graco",
    ]
    expect tab.texts(css(".day:nth-child(2) .no-ride")) == ["No ride: Ben and Cleo", "No ride: Ben"]
    expect tab.is_visible("Every child who needs a booster has one, with 3 rides to go.")
    expect tab.count(css(".day")) == 5

    tab.click("Next week")
    expect tab.texts(css("hgroup")) == ["Next week Mar 8 – Mar 12"]
    expect tab.texts(css(".ride-card")) == ["8:00 AM Ready Tom Ben Blue Britax"]
  })
}

test "another driver's change shows up by itself, with where the booster is instead" {
  play(() => {
    pool = set_up()
    planned = pool.pass_red_along()
    _ = pool.lena.drives(9, :from_school, [pool.priya], [take_to(pool.red, "school")])
    tab = pool.lena.parent.open_tab("/")
    _ = pool.priya.changes(planned[0], [SeatPlan { seat: pool.red }])
    _ = pool.priya.changes(planned[2], [SeatPlan { seat: pool.red }])

    // Wednesday's ride is in the car that now has the booster, so it's still ready.
    expect becomes_true(15s, () => tab.count(css(".later")) == 1)
    expect tab.is_visible("1 ride is short of a booster")
    expect tab.texts(css(".shortfalls div > *"))
      == ["Ada has no booster", "Tuesday, Mar 2, from school, with Lena"]
    expect tab.texts(css(".reasons li")) == [
      "Red Graco won't be on the route. It's in Green Subaru, after Priya's ride on Tuesday, Mar 2.",
      "Flagged when Priya changed a ride to school on Tuesday, Mar 2.",
    ]
    expect tab.texts(css(".ride-card.short")) == ["3:00 PM Short You Ada No booster Cleo"]
    expect tab.is_visible("1 ride after this week will be short, starting on Tuesday, Mar 9")
  })
}

test "a ride that's over no longer raises the alarm, and a weekend ride gets its day" {
  play(() => {
    pool = set_up()
    _ = pool.priya.drives(6, :to_school, [pool.priya])
    tab = pool.tom.parent.open_tab("/")
    expect tab.count(css(".day")) == 6
    expect tab.is_visible("Red Graco is waiting at Shah home, and could be taken along.")
    tab.close()
    wait(24h * 7)
    last_week = pool.tom.parent.open_tab("/?week=2027-03-03")
    expect last_week.is_visible("Was short") and last_week.count(css(".shortfalls")) == 0
  })
}

test "the first and last weeks of the calendar can be looked at" {
  play(() => {
    tab = set_up().tom.parent.open_tab("/?week={each("0000-01-01", "9999-12-31")}")
    expect tab.count(css(".day")) > 0
  })
}

// A start of "Out of use" holds until the organizer gives another.
import calls { Seen }
import tasks
import test_tabs { css }
import server/scenarios { checkpoint, wait }
import ../share/handover { Errand }
import ../share/ride { day }
import ../share/roster { Seat }
import ../share/trip { Spot, take_to }
import ./carpool { mail_to, set_up, wait_until }
import ./main { play }
import ./seats

with scenarios, test_tabs

const refusal = "Red Graco is out of use, and only the organizer can bring it back."

test "a sighting of a booster that's out of use is refused, until the organizer brings it back" {
  play(() => {
    pool = set_up()
    _ = pool.take_ada_to_school(4)
    pool.start_red(1, :out_of_use)
    expect pool.readiness() == [false]
    expect pool.lena.sees(pool.red, each(:at(pool.priya.home), :missing)) fails e
      and e.message == refusal
    expect pool.readiness() == [false]

    pool.start_red(1, :at(pool.priya.home))
    expect pool.readiness() == [true]
    pool.lena.sees(pool.red, :at(pool.priya.home))
  })
}

test "a start of Out of use overrules a sighting from earlier in its week" {
  play(() => {
    pool = set_up()
    _ = pool.take_ada_to_school(4)
    pool.lena.sees(pool.red, :at(pool.priya.home))
    wait_until(3, "09:00")
    (tab, since) = (pool.organizer.open_tab("/boosters"), checkpoint())
    tab.click("Change where Red Graco starts")
    tab.type("Where it starts the week of Mar 1", "Out of use")
    expect tab.texts(css("dialog .notice li")) == ["Thursday, Mar 4, to school, with Priya"]
    tab.click("Save")
    wait(1m)
    expect pool.readiness() == [false] and pool.flags().map(flag => flag.cause) == [:boosters]
    expect mail_to("priya", since).map(lines => lines[3])
      == ["Red Graco won't be on the route. It's out of use."]
  })
}

test "it stays out of use in later weeks, from the Monday of that start until another" {
  play(() => {
    pool = set_up()
    pool.start_red(8, :out_of_use)
    pool.start_red(22, :at(pool.priya.home))
    for date in [9, 16, 23] { _ = pool.take_ada_to_school(date) }
    pool.lena.sees(pool.red, :at(pool.priya.home))
    wait_until(15, "09:00")
    expect pool.lena.sees(pool.red, :at(pool.priya.home)) fails e and e.message == refusal
    expect pool.readiness() == [false, true]
  })
}

test "a sighting before a first week that starts Out of use counts until that Monday" {
  play(() => {
    pool = set_up()
    cosco = Seat { name: "Green Cosco", color: :green }
    green = pool.organizer.send(Server.seats.add(day(8), :out_of_use, cosco))
    (priya, to_school) = (pool.priya, [take_to(green, "school")])
    _ = priya.drives(4, :to_school, [priya], to_school)
    monday = priya.drives(8, :to_school, [priya], to_school)
    expect pool.readiness() == [false, false]

    pool.lena.sees(green, :at(priya.home))
    expect pool.readiness() == [true, false]
    expect priya.parent.open_tab("/rides/{monday.id}").texts(css(".reasons li"))[0]
      == "Green Cosco won't be on the route. It's out of use."
  })
}

test "a handover of a booster that's out of use misses, and another can still be planned" {
  play(() => {
    pool = set_up()
    (home, school) = (Spot.at(pool.priya.home), Spot.at("school"))
    _ = pool.take_ada_to_school(2)
    _ = pool.lena.hands_over(Errand { ..pool.toms_errand(2), from: school })
    expect pool.misses() == [false]
    pool.start_red(1, :out_of_use)
    expect pool.misses() == [true]

    _ = pool.tom.hands_over(Errand { ..pool.toms_errand(3), from: home, to: school })
    expect pool.tom.parent.open_tab("/driving").texts(css(".handover .notice"))
      == ["Won't find Red Graco. It's out of use."]
  })
}

test "the boosters' screen says that an overruled sighting doesn't count, and draws no line" {
  play(() => {
    pool = set_up()
    pool.lena.sees(pool.red, :at(pool.priya.home))
    pool.start_red(1, :out_of_use)
    tab = pool.lena.parent.open_tab("/boosters")
    expect tab.is_visible("Now out of use") and tab.count(css("path.seat-red")) == 0
    expect tab.texts(css(".journey:first-child li")) == [
      "Starts the week out of use Set by the organizer",
      "Mon Lena said at 9:00 AM that it was at Shah home That doesn't count, since the organizer has put it out of use",
    ]

    tab.click("Say where Red Graco is")
    tab.type("Where it is right now", "At School")
    tab.click("Save")
    expect tab.has_text(css("dialog"), refusal)
  })
}

test "a sighting that's made just as its booster is put out of use doesn't bring it back" {
  play(() => {
    simulate(only: [], () => {
      pool = set_up()
      _ = pool.take_ada_to_school(4)
      seen = Seen.of(some(Spot.at(pool.priya.home)))
      _ = tasks.map_index(2, i => if i == 0 {
        pool.organizer.send(Server.seats.set_start(day(1), pool.red, seen, :out_of_use))
      } else {
        pool.lena.sees(pool.red, :at(pool.priya.home)) catch e { expect e.message == refusal }
      })

      expect pool.readiness() == [false] and pool.flags().size == 1
    })
  })
}

import calls { Seen }
import tasks
import test_tabs { css }
import server/scenarios { kill, start, wait }
import ../share/ride { day, SeatPlan }
import ../share/trip { take_to }
import ./carpool { set_up }
import ./main { play }
import ./rides

test "a change flags every later ride that it leaves short, until it's undone" with scenarios {
  play(() => {
    pool = set_up()
    planned = pool.pass_red_along()
    next_week = pool.lena.drives(8, :from_school, [pool.priya], [SeatPlan { seat: pool.red }])
    _ = pool.tom.drives(3, :from_school, [pool.tom])
    expect pool.flags().is_empty()

    // The booster goes to Tom's home, where no later ride looks for it.
    changed = pool.priya.changes(planned[0], [take_to(pool.red, pool.tom.home)])
    kill()
    start([])
    flags = pool.flags()
    expect flags.map(flag => flag.ride) == [planned[1].id, planned[2].id, next_week.id]
    change = RideChange { verb: :changed, id: changed.id, date: day(2), direction: :to_school }
    expect flags.all(flag => flag.by == pool.priya.id and flag.cause == :ride(change))

    _ = pool.priya.changes(changed, planned[0].plan.seats)
    expect pool.flags().is_empty()
  })
}

test "a flag keeps its cause while other things change, and goes with its ride" with scenarios {
  play(() => {
    pool = set_up()
    planned = pool.pass_red_along()
    pool.lena.parent.send(Server.rides.cancel(Seen.of(planned[1])))
    _ = pool.tom.drives(2, :to_school, [pool.tom])
    [flag] = pool.flags() else panic("just Wednesday's ride is short")
    expect flag.by == pool.lena.id and flag.cause is :ride(RideChange { verb: :canceled, .. })

    pool.priya.parent.send(Server.rides.cancel(Seen.of(planned[2])))
    expect pool.flags().is_empty()
  })
}

test "a copied ride that moves no booster isn't blamed for another that's short"
    with scenarios, test_tabs {
  play(() => {
    pool = set_up()
    _ = pool.lena.drives(2, :to_school, [pool.lena])
    _ = pool.lena.drives(4, :to_school, [pool.priya], [take_to(pool.red, "school")])
    tab = pool.lena.parent.open_tab("/driving?week=2027-03-08")
    tab.click("Copy my rides from the week before")
    expect tab.texts(css(".sheet .badge")) == ["Ready", "Short"]
    expect tab.texts(css(".knock-on li")).is_empty()
    expect tab.texts(css(".sheet .reasons .muted"))
      == ["Flagged when you planned several rides at once."]
  })
}

test "a ride that has been put right isn't said to be leaving others short"
    with scenarios, test_tabs {
  play(() => {
    pool = set_up()
    planned = pool.pass_red_along()
    keeping_red = pool.priya.changes(planned[0], [SeatPlan { seat: pool.red }])
    _ = pool.lena.changes(planned[1], [])

    // The booster is at school again, so only Lena can mend her ride and Wednesday's.
    _ = pool.priya.changes(keeping_red, planned[0].plan.seats)
    tab = pool.priya.parent.open_tab("/rides/{keeping_red.id}")
    expect tab.texts(css(".knock-on strong"))
      == ["2 other rides were flagged when this one was saved"]
  })
}

test "the organizer's changes flag rides too" with scenarios {
  play(() => {
    pool = set_up()
    _ = pool.pass_red_along()
    pool.change_child(pool.lena, child => child.needs_booster = true)
    expect pool.flags().map(flag => flag.cause) == [:children]

    // Lena's ride was short by one, and is now short by two, so it's flagged afresh.
    pool.remove_booster(pool.red)
    expect pool.flags().map(flag => flag.cause)
      == [:booster_removed, :booster_removed, :booster_removed]
  })
}

test "Sunday's rides are flagged until the school's week is over" with scenarios {
  play(() => {
    pool = set_up()
    pool.move_school_to("Pacific/Honolulu")

    // That's 14:00 on Sunday at the school, and already Monday in UTC.
    wait(24h * 6 + 15h)
    short = pool.lena.drives(7, :from_school, [pool.priya])
    expect pool.flags().map(flag => flag.ride) == [short.id]
  })
}

test "a change of time zone that brings Sunday back brings its flags up to date" with scenarios {
  play(() => {
    pool = set_up()
    sunday = pool.lena.drives(7, :from_school, [pool.lena])
    wait(24h * 6 + 15h)
    pool.change_child(pool.lena, child => child.needs_booster = true)

    // It was Monday, and is now an hour before Lena's ride.
    pool.move_school_to("Pacific/Honolulu")
    expect pool.readiness() == [false]
    expect pool.flags().map(flag => (flag.ride, flag.cause)) == [(sunday.id, :children)]
  })
}

test "when two drivers claim one booster at once, one of their rides is flagged" with scenarios {
  play(() => {
    simulate(only: [], () => {
      pool = set_up()
      red = [take_to(pool.red, "school")]
      var lenas = pool.lena.plan(2, :to_school, [pool.tom], red)
      lenas.first_stop = pool.priya.home
      offers = [(pool.lena, lenas), (pool.priya, pool.priya.plan(2, :to_school, [pool.priya], red))]
      ids = tasks.map_index(2, i => offers[i].0.parent.send(Server.rides.add(offers[i].1)))
      expect pool.flags().map(flag => flag.ride) == [ids.max() else never]
    })
  })
}

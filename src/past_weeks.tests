// A week that's over goes by who needed a booster as it ended.
import test_tabs { css }
import server/scenarios { kill, start, wait }
import ./carpool { Carpool, set_up }
import ./main { play }

with scenarios, test_tabs

// What the week that begins on that day of March says of each ride.
fn badges(pool: Carpool, monday: Int) -> List<Text> {
  tab = pool.tom.parent.open_tab("/?week=2027-03-{monday.zero_pad(2)}")
  shown = tab.texts(css(".ride-card .badge"))
  tab.close()
  shown
}

test "a child who now needs a booster leaves this week's rides short, and not last week's" {
  play(() => {
    pool = set_up()
    _ = pool.lena.drives(4, :to_school, [pool.lena])
    tuesday = pool.lena.drives(9, :to_school, [pool.lena])
    wait(24h * 7)
    pool.change_child(pool.lena, child => child.needs_booster = true)
    expect badges(pool, 1) == ["Done"]
    kill()
    start([])
    expect badges(pool, 1) == ["Done"] and badges(pool, 8) == ["Short"]
    expect pool.flags().map(flag => flag.ride) == [tuesday.id]
  })
}

test "a ride that was short stays so, with its list, once the child needs no booster" {
  play(() => {
    pool = set_up()
    ride = pool.lena.drives(4, :to_school, [pool.priya])
    wait(24h * 7)
    pool.change_child(pool.priya, child => child.needs_booster = false)
    expect badges(pool, 1) == ["Was short"]
    tab = pool.lena.parent.open_tab(each("/rides/{ride.id}", "/driving?week=2027-03-01"))
    expect tab.texts(css(".stops > li")) == ["Shah home Ada has no booster", "School Ada gets out"]
  })
}

test "each week keeps the need that it ended with, which counts from its Monday" {
  play(() => {
    pool = set_up()
    for date in [1, 8, 15, 22] { _ = pool.lena.drives(date, :to_school, [pool.lena]) }

    // Nothing changes in the first and third weeks. It's Wednesday in the others.
    wait(24h * 9)
    for needs_booster in [true, false, true] {
      pool.change_child(pool.lena, child => child.needs_booster = needs_booster)
    }

    wait(24h * 14)
    pool.change_child(pool.lena, child => child.needs_booster = false)
    expect [1, 8, 15, 22].flat_map(monday => badges(pool, monday))
      == ["Done", "Was short", "Was short", "Done"]
  })
}

test "a week that a time zone reopens goes by who needs a booster as it ends again" {
  play(() => {
    pool = set_up()
    for date in [4, 11] { _ = pool.lena.drives(date, :to_school, [pool.lena]) }

    // That's 1:00 on Monday the 15th, and Sunday afternoon in Honolulu.
    wait(24h * 13 + 16h)
    pool.change_child(pool.lena, child => child.needs_booster = true)
    expect badges(pool, 8) == ["Done"]
    pool.move_school_to("Pacific/Honolulu")
    expect badges(pool, 1) == ["Done"] and badges(pool, 8) == ["Was short"]
    wait(24h)
    pool.change_child(pool.lena, child => child.needs_booster = false)
    expect badges(pool, 1) == ["Done"] and badges(pool, 8) == ["Was short"]
  })
}

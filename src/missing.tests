// A booster that's missing as a week begins stays missing, wherever it was to start.
import test_tabs { css }
import server/scenarios { checkpoint, wait }
import ./carpool { Carpool, mail_to, set_up, wait_until }
import ./main { play }

with scenarios, test_tabs

// Red Graco is to start next week at Shah home, for Priya's ride that Monday. On Friday, Tom says
// that it's missing. Returns her ride's id.
pub fn lose_on_friday(pool: Carpool) -> Text {
  pool.start_red(8, :at(pool.priya.home))
  ride = pool.take_ada_to_school(8)
  wait_until(5, "09:00")
  pool.tom.sees(pool.red, :missing)
  ride.id
}

test "no start makes a missing booster count, unless it's found before that Monday" {
  play(() => {
    (pool, since) = (set_up(), checkpoint())
    id = lose_on_friday(pool)
    wait(1m)
    expect pool.flags().map(flag => (flag.ride, flag.by)) == [(id, pool.tom.id)]
    expect mail_to("priya", since).map(lines => lines[3])
      == ["Red Graco won't be on the route. It's missing, as Tom said on Friday, Mar 5 at 9:00 AM."]

    pool.start_red(8, :in_car(pool.priya.car))
    expect pool.readiness() == [false]
    wait_until(6, "09:00")
    pool.lena.sees(pool.red, :at(pool.lena.home))
    expect pool.readiness() == [true] and pool.flags().is_empty()
    expect pool.priya.parent.open_tab("/rides/{id}").texts(css(".stops > li"))[0]
      == "Before you leave Check for Red Graco in the car"
  })
}

// A booster that's missing as a week begins stays missing, wherever it was to start.
import test_tabs { css }
import server/scenarios { checkpoint, wait }
import ./carpool { mail_to, set_up, wait_until }
import ./main { play }

with scenarios, test_tabs

test "no start makes a missing booster count, unless it's found before that Monday" {
  play(() => {
    (pool, since) = (set_up(), checkpoint())
    id = pool.lose_on_friday()
    wait(1m)
    expect pool.flags().map(flag => (flag.ride, flag.by)) == [(id, pool.tom.id)]
    expect mail_to("priya", since).map(lines => lines[3])
      == ["Red Graco won't be on the route. It's missing, as Tom said on Friday, Mar 5 at 9:00 AM."]

    pool.start_red(8, :in_car(pool.priya.car))
    expect pool.readiness() == [false]
    wait_until(6, "09:00")
    pool.lena.sees(pool.red, :at(pool.lena.home))
    expect pool.readiness() == [true] and pool.flags().is_empty()
    expect pool.priya.parent.open_tab("/rides/{id}").texts(css(".stops > li"))[0]
      == "Before you leave Check for Red Graco in the car"
  })
}

test "one that's found after Monday has begun is where it was found, and not at its start" {
  play(() => {
    pool = set_up()
    _ = pool.lose_on_friday()
    wait_until(8, "07:00")
    pool.lena.sees(pool.red, :at(pool.lena.home))
    expect pool.readiness() == [false]
    tab = pool.lena.parent.open_tab("/boosters")
    expect tab.texts(css(".journey:first-child li")) == [
      "Starts the week missing Its start at Shah home only counts if it's found before Monday",
      "Mon Lena said at 7:00 AM that it was at Berg home",
      "Mon Priya wants it, but won't find it",
    ]
  })
}

test "a start of Out of use replaces missing, so a later start brings the booster back" {
  play(() => {
    pool = set_up()
    _ = pool.lose_on_friday()
    pool.start_red(15, :at(pool.priya.home))
    _ = pool.take_ada_to_school(15)
    expect pool.readiness() == [false, false]
    pool.start_red(8, :out_of_use)
    expect pool.readiness() == [false, true]
    pool.start_red(8, :at(pool.priya.home))
    expect pool.readiness() == [false, false]
  })
}

test "changing a week's start to Out of use and back doesn't find a missing booster" {
  play(() => {
    pool = set_up()
    pool.tom.sees(pool.red, :missing)
    wait_until(8, "09:00")
    pool.start_red(8, :at(pool.priya.home))
    _ = pool.take_ada_to_school(9)
    expect pool.readiness() == [false]
    pool.start_red(8, :out_of_use)
    pool.start_red(8, :at(pool.priya.home))
    expect pool.readiness() == [false]
    pool.lena.sees(pool.red, :at(pool.priya.home))
    expect pool.readiness() == [true]
  })
}

test "the form for a start says what becomes of it, for as long as the booster is missing" {
  play(() => {
    pool = set_up()
    _ = pool.lose_on_friday()
    (week, kept) = each(
      ("2027-03-01", ""),
      ("2027-03-08", "This start is kept, and counts if it's found before Monday, Mar 8. "),
    )
    tab = pool.organizer.open_tab("/boosters?week={week}")
    tab.click("Change where Red Graco starts")
    expect tab.texts(css("dialog .notice")) == [
      "Red Graco is missing, and stays missing until someone says where it is. {kept}“Out of use” counts either way.",
    ]

    pool.lena.sees(pool.red, :at(pool.lena.home))
    wait(15s)
    expect tab.count(css("dialog")) == 1 and tab.count(css("dialog .notice")) == 0
  })
}

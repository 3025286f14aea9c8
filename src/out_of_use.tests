// A start of "Out of use" holds until the organizer gives another.
import test_tabs { css }
import server/scenarios { checkpoint, wait }
import ./carpool { mail_to, set_up, wait_until }
import ./main { play }

with scenarios, test_tabs

const refusal = "Red Graco is out of use, and only the organizer can bring it back."

test "a sighting of a booster that's out of use is refused, until the organizer brings it back" {
  play(() => {
    pool = set_up()
    _ = pool.take_ada_to_school(4)
    pool.start_red(1, :out_of_use)
    expect pool.readiness() == [false]
    expect pool.lena.sees(pool.red, each(:at(pool.priya.home), :missing)) fails e
      and e.message == refusal
    expect pool.readiness() == [false]

    pool.start_red(1, :at(pool.priya.home))
    expect pool.readiness() == [true]
    pool.lena.sees(pool.red, :at(pool.priya.home))
  })
}

test "a start of Out of use overrules a sighting from earlier in its week" {
  play(() => {
    pool = set_up()
    _ = pool.take_ada_to_school(4)
    pool.lena.sees(pool.red, :at(pool.priya.home))
    wait_until(3, "09:00")
    (tab, since) = (pool.organizer.open_tab("/boosters"), checkpoint())
    tab.click("Change where Red Graco starts")
    tab.type("Where it starts the week of Mar 1", "Out of use")
    expect tab.texts(css("dialog .notice li")) == ["Thursday, Mar 4, to school, with Priya"]
    tab.click("Save")
    wait(1m)
    expect pool.readiness() == [false] and pool.flags().map(flag => flag.cause) == [:boosters]
    expect mail_to("priya", since).map(lines => lines[3])
      == ["Red Graco won't be on the route. It's out of use."]
  })
}

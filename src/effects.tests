// What each form says that its change would do, and in which order.
import test_tabs { css }
import server/scenarios
import ../share/handover { Errand }
import ../share/trip { Spot, take_to }
import ./carpool { set_up }
import ./main { play }

with scenarios, test_tabs

test "the form for a start only lists short rides, and a sighting's goes on to handovers" {
  play(() => {
    pool = set_up()
    _ = pool.take_ada_to_school(4)
    _ = pool.lena.hands_over(Errand { ..pool.toms_errand(4), from: :at("school") })
    short = "This would leave 1 ride short Thursday, Mar 4, to school, with Priya"
    tab = pool.organizer.open_tab("/boosters")
    tab.click("Change where Red Graco starts")
    tab.type("Where it starts the week of Mar 1", "At Berg home")
    expect tab.texts(css("dialog .notice")) == [short]
    tab.click("Cancel")

    tab.click("Say where Red Graco is")
    tab.type("Where it is right now", "At Berg home")
    expect tab.texts(css("dialog .notice"))
      == [short, "This would make 1 handover miss Thursday, Mar 4 at 7:00 PM, with Lena"]
  })
}

test "the ride editor lists short rides, then handovers that would miss, then ready rides" {
  play(() => {
    pool = set_up()
    (priya, home) = (pool.priya, Spot.at(pool.priya.home))
    tuesday = pool.take_ada_to_school(2)
    _ = pool.lena.drives(2, :from_school, [priya], [take_to(pool.red, priya.home)])
    _ = priya.drives(3, :to_school, [priya])
    _ = pool.tom.hands_over(Errand { ..pool.toms_errand(3), from: home, to: :at("school") })
    tab = priya.parent.open_tab("/rides/{tuesday.id}/edit")
    tab.type("What becomes of Red Graco", "Stays in the car")
    expect tab.texts(css("aside .notice[role=status]")) == [
      "This would leave 1 other ride short Tuesday, Mar 2, from school, with Lena",
      "This would make 1 handover miss Wednesday, Mar 3 at 7:00 PM, with Tom",
      "This would make 1 other ride ready Wednesday, Mar 3, to school, with Priya",
    ]
  })
}

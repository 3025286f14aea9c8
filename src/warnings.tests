// Rides that have gone stale, because a child has moved or a car has other drivers.
import test_tabs { css }
import server/scenarios { checkpoint, wait }
import ../share/ride { day }
import ../share/roster { Home }
import ../share/trip { take_to }
import ./carpool { Carpool, mail_to, set_up }
import ./lists
import ./main { play }
import ./rides

with scenarios, test_tabs

const heading =
  "After a change by Organizer, a child's stop or the car may be wrong when you drive on:"

fn add_home(pool: Carpool, name: Str) -> Text {
  pool.organizer.send(Server.lists.add_home(Home { name, address: "4 Elm Row" }))
}

test "a ride to a child's old home stays as it is and warns, and so does its copy" {
  play(() => {
    pool = set_up()
    ride = pool.lena.drives(2, :to_school, [pool.priya], [take_to(pool.red, "school")])
    since = checkpoint()
    pool.change_child(pool.priya, child => child.home = add_home(pool, "Elm Street"))
    expect pool.rides() == [ride] and pool.flags().is_empty()

    for address in ["/", "/driving", "/rides/{ride.id}", "/rides/{ride.id}/edit"] {
      tab = pool.lena.parent.open_tab(address)
      expect tab.texts(css(".warnings li")) == ["Ada lives at Elm Street"]
      expect tab.texts(css("main .badge")) == ["Ready"]
      tab.close()
    }

    tab = pool.lena.parent.open_tab("/driving?week=2027-03-08")
    tab.click("Copy my rides from the week before")
    expect tab.texts(css(".warnings li")) == ["Ada lives at Elm Street"]
    expect tab.texts(css(".stops h3")) == ["Shah home", "School"]
    wait(1m)
    expect mail_to("lena", since)
      == [[heading, "", "Tuesday, March 2 at 8:00 AM", "https://app.example/rides/{ride.id}"]]
  })
}

test "changing the stop clears that ride's warning, and not its copy's" {
  play(() => {
    pool = set_up()
    ride = pool.lena.drives(2, :to_school, [pool.priya], [take_to(pool.red, "school")])
    pool.change_child(pool.priya, child => child.home = add_home(pool, "Elm Street"))
    _ = pool.lena.parent.send(Server.rides.copy_last_week(day(8)))

    tab = pool.lena.parent.open_tab("/rides/{ride.id}/edit")
    expect tab.texts(css(".warnings li")) == ["Ada lives at Elm Street"]
    tab.type(css(".riders select"), "Elm Street")
    expect tab.count(css(".warnings")) == 0
    tab.click("Save")
    expect tab.count(css(".warnings")) == 0 and tab.texts(css(".sheet .badge")) == ["Short"]
    expect tab.is_visible("Red Graco won't be on the route. It's at Shah home.")
    tab.visit("/?week=2027-03-08")
    expect tab.texts(css(".warnings li")) == ["Ada lives at Elm Street"]
  })
}

test "a ride warns for as long as its driver doesn't drive its car, unless it has ended" {
  play(() => {
    pool = set_up()
    tom = pool.tom
    var lena = copy pool.lena
    lena.car = tom.car
    tom.shares_car_with([lena])
    (_, tuesday) = (lena.drives(1, :to_school, [lena]), lena.drives(2, :to_school, [lena]))
    since = checkpoint()
    tom.shares_car_with([])
    tab = lena.parent.open_tab("/")
    expect tab.texts(css(".ride-card"))
      == ["8:00 AM Done You Cleo", "8:00 AM Ready You Cleo Lena no longer drives White van"]
    for address in ["/driving", "/rides/{tuesday.id}", "/rides/{tuesday.id}/edit"] {
      tab.visit(address)
      expect tab.texts(css(".warnings li")) == ["Lena no longer drives White van"]
    }

    tom.shares_car_with([lena])
    tab.visit("/")
    expect tab.count(css(".warnings")) == 0
    wait(1m)
    expect mail_to("lena", since) == [
      [
        heading.replace("Organizer", "Tom"),
        "",
        "Tuesday, March 2 at 8:00 AM",
        "https://app.example/rides/{tuesday.id}",
      ],
    ]
  })
}

test "a child who moves again brings no second email, but another child on the ride does" {
  play(() => {
    pool = set_up()
    ride = pool.lena.drives(2, :from_school, [pool.priya, pool.lena])
    pool.change_child(pool.priya, child => child.home = add_home(pool, "Elm Street"))
    wait(1m)
    since = checkpoint()
    pool.change_child(pool.priya, child => child.home = pool.tom.home)
    wait(1m)
    expect mail_to("lena", since).is_empty()

    pool.change_child(pool.lena, child => child.home = pool.priya.home)
    wait(1m)
    expect mail_to("lena", since).size == 1
    expect pool.tom.parent.open_tab("/rides/{ride.id}").texts(css(".warnings li"))
      == ["Ada lives at Okafor home", "Cleo lives at Shah home"]
  })
}

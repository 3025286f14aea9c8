// What everyone is told when a child has no ride.
import calls { Seen }
import tasks
import test_tabs { css }
import server/scenarios { checkpoint, wait }
import ../share/ride { Direction }
import ./carpool { mail_to, set_up }
import ./main { play }
import ./people { invited }
import ./rides

with scenarios

fn heading(by: Str) -> Text {
  "After a change by {by}, children may have no ride. Canceled:"
}

test "the organizer hears of a canceled ride, and the week names its children" with test_tabs {
  play(() => {
    pool = set_up()
    (priya, tom, lena) = (pool.priya, pool.tom, pool.lena)
    _ = tom.drives(2, :from_school, [tom])
    lenas = lena.drives(2, :from_school, [priya, lena])
    since = checkpoint()
    lena.parent.send(Server.rides.cancel(Seen.of(lenas)))
    wait(1m)
    expect mail_to("admin", since) == [
      [
        heading("Lena"),
        "",
        "Lena's ride from school on Tuesday, March 2 at 3:00 PM",
        "https://app.example/?week=2027-03-01",
      ],
    ]

    (tab, tuesday) = (tom.parent.open_tab("/?week=2027-03-01"), css(".day:nth-child(2) .no-ride"))
    expect tab.texts(tuesday) == ["Nobody has a ride to school", "No ride: Ada and Cleo"]
    _ = priya.drives(2, :from_school, [priya])
    tab.reload()
    expect tab.texts(tuesday) == ["Nobody has a ride to school", "No ride: Cleo"]
  })
}

test "nobody is emailed when a ride that has begun is canceled" {
  play(() => {
    pool = set_up()
    (direction, later) = each((Direction.to_school, 0m), (Direction.from_school, 6h + 10m))
    ride = pool.lena.drives(1, direction, [pool.lena])
    wait(later)
    since = checkpoint()
    pool.lena.parent.send(Server.rides.cancel(Seen.of(ride)))
    wait(1m)
    expect mail_to("admin", since).is_empty()
  })
}

test "removing a parent sends each other organizer one email, with all of their rides" {
  play(() => {
    pool = set_up()
    (office, lena) = (pool.organizer, pool.lena)
    for family in [pool.tom, lena] { office.send(Server.people.set_role(family.id, :organizer)) }
    office.send(Server.people.remove(invited("Olga", :organizer).1))
    _ = lena.drives(9, :to_school, [lena])
    _ = lena.drives(1, :to_school, [lena])
    _ = lena.drives(7, :from_school, [lena])
    since = checkpoint()
    office.send(Server.people.remove(lena.id))
    wait(1m)
    expect mail_to("tom", since) == [
      [
        heading("Organizer"),
        "",
        "Lena's ride from school on Sunday, March 7 at 3:00 PM",
        "https://app.example/?week=2027-03-01",
        "",
        "Lena's ride to school on Tuesday, March 9 at 8:00 AM",
        "https://app.example/?week=2027-03-08",
      ],
    ]

    for name in ["admin", "lena", "olga", "priya"] { expect mail_to(name, since).is_empty() }
  })
}

test "a ride that's canceled just as its driver is removed is reported once" {
  play(() => {
    simulate(only: [], () => {
      pool = set_up()
      pool.organizer.send(Server.people.set_role(pool.tom.id, :organizer))
      ride = pool.lena.drives(2, :to_school, [pool.lena])
      since = checkpoint()
      _ = tasks.map_index(2, i => if i == 0 {
        pool.organizer.send(Server.people.remove(pool.lena.id))
      } else {
        pool.lena.parent.send(Server.rides.cancel(Seen.of(ride))) catch refusal {
          expect refusal.kind is :signed_out
        }
      })

      wait(1m)
      expect pool.rides().is_empty() and mail_to("tom", since).size == 1
    })
  })
}

test "each day from today on says when nobody has a ride, however far ahead it is" with test_tabs {
  play(() => {
    pool = set_up()
    wait(24h * 3)
    (week, days) = each(("2027-02-22", 0), ("2027-03-01", 2), ("2028-03-06", 5))
    said = pool.tom.parent.open_tab("/?week={week}").texts(css(".no-ride"))
    expect said.size == 2 * days
    expect said.chunks(2)
      .all(both => both == ["Nobody has a ride to school", "Nobody has a ride home"])
  })
}

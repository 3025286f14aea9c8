// What the email about a short ride says of its boosters.
import calls { Edit, Seen }
import tasks
import server/scenarios { checkpoint, Checkpoint, set_peer, wait }
import ../share/handover { Errand }
import ../share/ride { clock, Plan, SeatPlan }
import ../share/roster { Car, Child, Home, Name, Parent, School, Seat }
import ../share/trip { take_to }
import ./account
import ./carpool { expect_all_four_emails, kept_in_the_van, mail_to, set_up, wait_until, Week }
import ./lists
import ./main { play }
import ./rides
import ./seats

with scenarios

// Tom leaves Red Graco at Shah home on Wednesday, so all three rides are ready.
fn ready_week() -> Week {
  var week = kept_in_the_van()
  week.toms = week.pool.tom.changes(week.toms, [take_to(week.pool.red, week.pool.priya.home)])
  wait(1m)
  expect week.pool.readiness() == [true, true, true]
  week
}

fn Week.keep_in_the_van(edit self) {
  @toms = @pool.tom.changes(@toms, [SeatPlan { seat: @pool.red }])
}

// They've been sent one email, and this is what stands between each ride's time and its link.
fn reasons_sent_to(name: Str, since: Checkpoint) -> List<List<Text>> {
  wait(1m)
  sent = mail_to(name, since)
  expect sent.size == 1
  sent[0].join("\n").split_text("\n\n").list()[1..].map(part => {
    lines = part.lines()
    lines[1..lines.size - 1].map(line => Text(line))
  })
}

const in_the_van =
  "Red Graco won't be on the route. It's in White van, after Tom's ride on Wednesday, Mar 3."

test "the reason stands between the ride's time and its link" {
  play(() => {
    var week = ready_week()
    since = checkpoint()
    week.keep_in_the_van()
    wait(1m)
    expect since.outgoing_calls("MAIL lena@example.com").map(sent => sent.header("subject"))
      == ["A ride of yours is short of a booster"]
    expect mail_to("lena", since)[0] == [
      "After a change by Tom, a child would be without a booster when you drive on:",
      "",
      "Thursday, March 4 at 8:00 AM",
      in_the_van,
      "https://app.example/rides/{week.lenas.id}",
    ]
  })
}

test "a canceled ride leaves the booster to be collected too late" {
  play(() => {
    (week, since) = (ready_week(), checkpoint())
    week.pool.tom.parent.send(Server.rides.cancel(Seen.of(week.toms)))
    expect reasons_sent_to("lena", since) == [["Red Graco is collected too late, at the school."]]
    expect mail_to("admin", since) == [
      [
        "After a change by Tom, children may have no ride. Canceled:",
        "",
        "Tom's ride from school on Wednesday, March 3 at 3:00 PM",
        "https://app.example/?week=2027-03-01",
      ],
    ]
  })
}

test "the reason says who said that a booster is missing" {
  play(() => {
    (pool, since) = (ready_week().pool, checkpoint())
    wait_until(3, "08:10")
    pool.lena.sees(pool.red, :missing)
    expect reasons_sent_to("tom", since) == [
      [
        "Red Graco won't be on the route. It's missing, as Lena said on Wednesday, Mar 3 at 8:10 AM.",
      ],
    ]
    expect mail_to("priya", since).is_empty() and mail_to("lena", since).is_empty()
  })
}

test "each driver is told that a removed booster is out of use" {
  play(() => {
    (pool, since) = (ready_week().pool, checkpoint())
    pool.remove_booster(pool.red)
    for name in ["priya", "tom", "lena"] {
      expect reasons_sent_to(name, since) == [["Red Graco won't be on the route. It's out of use."]]
    }
  })
}

test "each ride in one email has its own reason" {
  play(() => {
    var week = ready_week()
    pool = copy week.pool
    _ = pool.lena.drives(4, :from_school, [pool.priya], [take_to(pool.red, pool.priya.home)])
    _ = pool.priya.hands_over(Errand {
      ..pool.toms_errand(4, "12:00"),
      to: :in_car(pool.priya.car),
    })

    since = checkpoint()
    week.keep_in_the_van()
    expect reasons_sent_to("lena", since) == [
      [in_the_van],
      [
        "Red Graco won't be on the route. It's in Green Subaru, after Priya's handover on Thursday, Mar 4 at 12:00 PM.",
      ],
    ]
  })
}

test "the reason says how long a booster is on the road" {
  play(() => {
    (pool, since) = (ready_week().pool, checkpoint())
    plan = pool.priya.plan(4, :to_school, [pool.tom], [take_to(pool.red, "school")])
    (leaves, arrives) = (clock("07:50"), clock("08:20"))
    _ = pool.priya.parent.send(Server.rides.add(Plan {
      ..plan,
      leaves,
      arrives,
      first_stop: pool.priya.home,
    }))

    expect reasons_sent_to("lena", since)
      == [["Red Graco won't be on the route. It's on the road with Priya until 8:20 AM."]]
  })
}

test "an email that has to wait keeps the reason that held just after the change" {
  play(() => {
    var week = ready_week()
    set_peer("smtp", :down)
    since = checkpoint()
    week.keep_in_the_van()
    _ = week.pool.tom.changes(week.toms, [take_to(week.pool.red, week.pool.priya.home)])
    if each(false, true) {
      scenarios.kill()
      scenarios.start([])
    }

    wait(1m)
    expect week.pool.flags().is_empty() and mail_to("lena", since).is_empty()
    set_peer("smtp", :ok)
    wait(10m)
    expect reasons_sent_to("lena", since) == [[in_the_van]]
  })
}

test "a driver who chose no booster is told of one on the route, or else where the others are" {
  play(() => {
    (pool, is_on_route) = (set_up(), each(true, false))
    pool.lena.sees(pool.blue, :in_car(pool.lena.car))
    _ = pool.lena.drives(2, :to_school, [if is_on_route { pool.priya } else { pool.tom }])
    since = checkpoint()
    pool.tom.sees(pool.blue, :in_car(pool.tom.car))
    expect reasons_sent_to("lena", since)[0]
      == if is_on_route {
        ["Red Graco is waiting at a home on your route, and could be taken along."]
      } else {
        [
          "No booster is in the car or waiting at the pickup.",
          "Red Graco is at a home.",
          "Blue Britax is in White van, as Tom said on Monday, Mar 1 at 9:00 AM.",
        ]
      }
  })
}

// ## Names that no email may give

test "whatever is named after a child or an address is described instead" {
  play(() => {
    var week = ready_week()
    pool = copy week.pool

    // One word isn't an address.
    (named, tom) = each(("Ada's", "a parent"), ("12 Elm St", "12"), ("Elm-Street", "a parent"))
    (is_car_shared, lists) = (each(false, true), pool.lists())
    (home, red) = (lists.homes[0].details, lists.seats[0].details)
    _ = pool.organizer.send(Server.lists.update_home(pool.priya.home, Edit.of(home, Home {
      ..home,
      address: "12 Elm Street",
    })))

    _ = pool.organizer.send(Server.seats.update(pool.red, Edit.of(red, Seat {
      ..red,
      name: "{named} seat",
    })))

    van = lists.cars[1].details
    drivers: List<Text> = if is_car_shared { [pool.tom.id, pool.priya.id] } else { [pool.tom.id] }
    _ = pool.tom.parent.send(Server.lists.update_car(pool.tom.car, Edit.of(van, Car {
      name: "{named} van",
      drivers,
    })))

    _ = pool.tom.parent.send(Server.account.rename(Edit.of("Tom", "{named} dad")))
    since = checkpoint()
    week.keep_in_the_van()
    wait(1m)
    driver = if tom != "a parent" {
      some(tom)
    } else if is_car_shared {
      some("Priya")
    } else {
      none
    }

    car = driver.map(name => Text("a car that {name} drives")) else "a car"
    expect mail_to("lena", since) == [
      [
        "After a change by {tom}, a child would be without a booster when you drive on:",
        "",
        "Thursday, March 4 at 8:00 AM",
        "The red booster won't be on the route. It's in {car}, after {tom}'s ride on Wednesday, Mar 3.",
        "https://app.example/rides/{week.lenas.id}",
      ],
    ]
  })
}

test "all four emails withhold any word of a child's name, and keep a parent's first if they can" {
  play(() => {
    (child, tom, red, tom_in_mail, red_in_mail) = each(
      ("Ada", "Ada's dad", "Red Graco", "a parent", "Red Graco"),
      ("Ada Smith-Jones", "Tom Smith-Jones", "Red Graco", "Tom", "Red Graco"),
      ("Mary Jane", "Dad of Jane", "Jane's seat", "Dad", "The red booster"),
      ("王小明", "小明爸爸", "小明的座椅", "a parent", "The red booster"),
      ("김민준", "민준 아빠", "민준 카시트", "a parent", "The red booster"),
      ("Ada", "Tom Okafor", "Red Graco", "Tom Okafor", "Red Graco"),
    )
    (pool, since) = (set_up(), checkpoint())
    pool.change_child(pool.priya, ada => ada.name = child)
    pool.rename_tom_and_red(tom, red)
    pool.cause_all_four_emails()
    expect_all_four_emails(since, tom_in_mail, red_in_mail)
  })
}

// `part` is what a family would call a child of that name. No two words have any part in common.
table Word | text: Str     | part: Str {
  mary     | "Mary"        | "Mary"
  jane     | "Jane"        | "JANE's"
  van      | "van"         | "Van"
  smith    | "Smith-Jones" | "Jones"
  nguyen   | "Nguyễn"      | "Nguyen"
  chinese  | "王小明"      | "小明的"
  japanese | "山田さくら"  | "さくちゃん"
  katakana | "ルーク"      | "ルーの"
  korean   | "김민준"      | "민준이"
}

test "an email gives a name just if it has no word of a child's, whoever shares that word" (
  child: (Word, Word?, Word?),
  named: (Word, Word?, Word?),
  in_part: Bool,
) {
  childs = [some(child.0), child.1, child.2].filter_map(word => word)
  words = [some(named.0), named.1, named.2].filter_map(word => word)
  written = words.map(word => if in_part { word.part } else { word.text })
  name = written.join(" ")
  names = MailNames(Roster {
    children: [
      Entry { id: "c", details: Child { name: childs.map(word => word.text).join(" "), home: "" } },
    ],
    parents: [Entry { id: "p", details: Parent { name } }],
    cars: [Entry { id: "v", details: Car { name, drivers: [] } }],
    seats: [Entry { id: "s", details: Seat { name, color: :red } }],
  })

  said = InMail { names, route: [] }
  found = [said.parent("p"), said.car("v"), said.seat("s")]
  if words.any(word => childs.has(word)) {
    expect found
      == [if childs.has(words[0]) { "a parent" } else { written[0] }, "a car", "The red booster"]
  } else {
    expect found == [name, name, name]
  }
}

test "neither a home nor the school is named, whatever it's called" {
  play(() => {
    (week, is_at_school) = (ready_week(), each(false, true))
    (pool, lists) = (week.pool, week.pool.lists())
    naming = Edit.of(lists.homes[1].details, Home { name: "Rose Cottage, Mill Lane" })
    _ = pool.organizer.send(Server.lists.update_home(pool.tom.home, naming))
    _ = pool.organizer.send(Server.lists.update_school(Edit.of(lists.school, School {
      name: "Ada's school",
    })))

    since = checkpoint()
    _ = pool.tom.changes(week.toms, [
      take_to(pool.red, if is_at_school { "school" } else { pool.tom.home }),
    ])
    expect reasons_sent_to("lena", since)[0][0]
      == if is_at_school {
        "Red Graco is collected too late, at the school."
      } else {
        "Red Graco won't be on the route. It's at a home, after Tom's ride on Wednesday, Mar 3."
      }
  })
}

test "a line break in a name doesn't start a line of the email" {
  van = Car { name: "White\n\nvan", drivers: [] }
  expect MailNames(Roster { cars: [Entry { id: "van", details: van }] }).cars["van"] == "White van"
}

test "of two changes at the same time, the email has the reason of the one that left the ride short" {
  play(() => {
    simulate(only: [], () => {
      (week, since) = (ready_week(), checkpoint())
      pool = week.pool
      _ = tasks.map_index(2, i => if i == 0 {
        _ = pool.tom.changes(week.toms, [SeatPlan { seat: pool.red }])
      } else {
        pool.priya.sees(pool.red, :missing)
      })

      missing =
        "Red Graco won't be on the route. It's missing, as Priya said on Monday, Mar 1 at 9:01 AM."
      flag = pool.flags().first_where(it => it.ride == week.lenas.id) else never
      expect reasons_sent_to("lena", since)
        == [[if flag.by == pool.tom.id { in_the_van } else { missing }]]
    })
  })
}

// These tests break each rule on purpose. The mutations never do, so nothing else would notice if
// one were weakened or removed.
import ../share/ride { clock, day, sample_ride, SeatPlan }

// Olga is the organizer, Ann and Bo are parents, and Mal is waiting to be let in.
// It's Wednesday, March 10, and Ann drives Ada in her van on the 5th, the 8th and the 11th.
// She has handovers as the 10th and the 11th begin, and sightings as the 9th and the 11th do.
fn sample_state() -> State {
  var sample = State {}
  for id in ["olga", "ann", "bo"] { set_standing(edit sample, id, :member) }
  set_standing(edit sample, "mal", :waiting)
  sample.put_car("van", car_of("ann"))
  sample.put_car("golf", car_of("bo"))
  sample.put_home("ada's", Listing { details: Home { name: "Ada's home" } })
  sample.put_child("ada", Listing { details: Child { name: "Ada", home: "ada's" } })
  for date in [5, 8, 11] { sample.add_ride(ride_of("ann", "van", date)) }
  for date in [10, 11] { sample.add_handover(handover_of("ann", date)) }
  for date in [9, 11] { sample.add_sighting(sighting_of("ann", date)) }
  sample.add_removal("blue", day(9).start_of_day())
  sample
}

fn set_standing(edit db: State, id: Str, standing: Standing) {
  db.put_person(id, Person { name: "Someone", standing })
}

fn car_of(driver: Str) -> Listing<Car> {
  Listing { details: Car { name: "Van", drivers: [driver] } }
}

// Its id is its day.
fn ride_of(driver: Str, car: Str, date: Int) -> Ride {
  plan = sample_ride(driver, :to_school, ["ada"]).plan
  Ride { id: "{date}", driver, plan: Plan { ..plan, car, date: day(date) } }
}

// Its id is its day.
fn handover_of(parent: Str, date: Int) -> Handover {
  (from, to) = (Spot.in_car("van"), Spot.at("school"))
  errand = Errand { seat: "red", date: day(date), time: clock("00:00"), from, to }
  Handover { id: "{date}", parent, errand }
}

// Its id is its day.
fn sighting_of(parent: Str, date: Int) -> Sighting {
  Sighting { id: "{date}", parent, seat: "red", spot: :missing, at: day(date).start_of_day() }
}

fn is_allowed(user_id: Str, make_edit: fn(edit State)) -> Bool {
  role: Role = if user_id == "olga" { :organizer } else { :parent }
  before = sample_state()
  var after = copy before, tx = saved_state.fake_tx(user_id, day(10).start_of_day(), role.rank())
  make_edit(edit after)
  saved_state.run_rules(before, after, edit tx)
  tx.broken_rule is none
}

test "only an organizer lets someone in or removes them" {
  expect is_allowed("di", db => set_standing(edit db, "di", :waiting))
  expect is_allowed("olga", db => set_standing(edit db, "mal", :member))
  expect not is_allowed(each("ann", "mal"), db => set_standing(edit db, "mal", :member))
  expect not is_allowed("di", db => set_standing(edit db, "di", :member))
  expect not is_allowed("ann", db => set_standing(edit db, "bo", :left))
  expect not is_allowed("ann", db => db.put_person("bo", Person { name: "X", standing: :member }))
}

test "only an organizer changes the lists" {
  user = each("olga", "ann", "mal")
  (home, child) = (Home { name: "Chen home" }, Child { name: "Ada", home: "chen" })
  (seat, school) = (Seat { name: "Red", color: :red }, School { name: "Hillside" })
  expect is_allowed(user, db => db.put_home("new", Listing { details: home })) == (user == "olga")
  expect is_allowed(user, db => db.put_child("new", Listing { details: child })) == (user == "olga")
  expect is_allowed(user, db => db.put_seat("new", Listing { details: seat })) == (user == "olga")
  expect is_allowed(user, db => db.set_school(school)) == (user == "olga")
}

test "only its drivers or an organizer change a car" {
  expect is_allowed(each("ann", "olga"), db => db.put_car("van", car_of("bo")))
  expect not is_allowed("bo", db => db.put_car("van", car_of("bo")))
  expect is_allowed("bo", db => db.put_car("new", car_of("bo")))
  expect not is_allowed("bo", db => db.put_car("new", car_of("ann")))
  expect not is_allowed("mal", db => db.put_car("new", car_of("mal")))
}

test "drivers edit only their own rides" {
  expect is_allowed("ann", db => db.remove_ride("11"))
  expect not is_allowed(each("bo", "olga"), db => db.remove_ride("11"))
  expect not is_allowed("bo", db => db.put_ride(ride_of("bo", "golf", 11)))
  expect is_allowed("bo", db => db.add_ride(ride_of("bo", "golf", 12)))
  expect not is_allowed(each("ann", "olga"), db => db.add_ride(ride_of("bo", "golf", 12)))
}

test "an organizer can cancel the rides of someone who has left, but can't edit them" {
  cancels = each(true, false)
  expect cancels == is_allowed("olga", db => {
    set_standing(edit db, "ann", :left)
    var ride = ride_of("ann", "van", 11)
    ride.plan.direction = :from_school
    if cancels { db.remove_ride("11") } else { db.put_ride(ride) }
  })
}

test "a ride is planned in a car that its driver drives" {
  expect not is_allowed("bo", db => db.add_ride(ride_of("bo", "van", 12)))
  expect not is_allowed("ann", db => db.put_ride(ride_of("ann", "golf", 11)))

  date = each(11, 12)
  expect (date == 11) == is_allowed("ann", db => {
    db.put_car("van", car_of("bo"))
    var ride = Ride { ..ride_of("ann", "van", date), id: "11" }
    ride.plan.direction = :from_school
    db.put_ride(ride)
  })
}

test "the past isn't planned or rewritten" {
  expect is_allowed("bo", db => db.add_ride(ride_of("bo", "golf", 10)))
  expect not is_allowed("bo", db => db.add_ride(ride_of("bo", "golf", 9)))
  expect is_allowed("ann", db => db.remove_ride("8"))
  expect not is_allowed("ann", db => db.remove_ride("5"))

  (user, monday) = (each("olga", "ann"), each(1, 8))
  start = Start { monday: day(monday), seat: "red", spot: :out_of_use }
  expect is_allowed(user, db => db.put_start(start)) == (user == "olga" and monday == 8)
}

test "only an organizer removes a booster, and only from now on" {
  (user, date) = (each("olga", "ann"), each(9, 10, 11))
  expect is_allowed(user, db => db.add_removal("red", day(date).start_of_day()))
    == (user == "olga" and date == 10)
  expect not is_allowed("olga", db => db.removals.remove("blue"))
  expect not is_allowed("olga", db => db.removals.put("blue", SavedRemoval {
    at: day(10).start_of_day(),
  }))
}

test "parents plan and cancel only their own handovers, unless one has left" {
  user = each("ann", "bo", "olga", "mal")
  expect is_allowed(user, db => db.add_handover(handover_of(user, 12))) == (user != "mal")
  expect is_allowed(user, db => db.add_handover(handover_of("ann", 12))) == (user == "ann")
  expect is_allowed(user, db => db.remove_handover("11")) == (user == "ann")

  cancels = each(true, false)
  expect cancels == is_allowed("olga", db => {
    set_standing(edit db, "ann", :left)
    if cancels { db.remove_handover("11") } else { db.add_handover(handover_of("ann", 12)) }
  })
}

test "a handover is only planned or canceled before its time, and is never edited" {
  expect not is_allowed("ann", db => db.add_handover(Handover {
    ..handover_of("ann", 10),
    id: "new",
  }))

  expect not is_allowed("ann", db => db.remove_handover("10"))
  expect not is_allowed("ann", db => {
    db.remove_handover("11")
    db.add_handover(Handover { ..handover_of("ann", 12), id: "11" })
  })
}

test "a sighting is its parent's own word, and isn't backdated or withdrawn" {
  (user, date) = (each("ann", "olga", "mal"), each(9, 10, 11))
  expect is_allowed(user, db => db.add_sighting(Sighting { ..sighting_of(user, date), id: "new" }))
    == (user != "mal" and date == 10)
  expect is_allowed(user, db => db.add_sighting(sighting_of("ann", 10))) == (user == "ann")
  expect not is_allowed(user, db => db.sightings.remove("9"))
}

test "a sighting only moves back as far as the clock has, and nothing else about it changes" {
  (id, parent, spot) = (each("9", "11"), each("ann", "olga"), each(Spot.missing, Spot.at("school")))
  moved = SavedSighting { parent, seat: "red", spot, at: day(10).start_of_day() }
  expect is_allowed("olga", db => db.sightings.put(id, moved))
    == (id == "11" and parent == "ann" and spot is :missing)
  expect not is_allowed("olga", db => db.move_sightings_back_to(day(9).start_of_day()))
}

test "an upgrade is made once, and leaves the earlier weeks alone" {
  sticky_spots: StickySpots = each(:always, :from(day(1)), :from(day(8)), :from(day(15)))
  expect is_allowed("", db => db.sticky_spots = sticky_spots) == (sticky_spots == :from(day(8)))

  upgraded = State { ..sample_state(), sticky_spots: :from(day(1)) }
  var tx = saved_state.fake_tx("", day(10).start_of_day(), 0)
  again = State { ..copy upgraded, sticky_spots }
  saved_state.run_rules(upgraded, again, edit tx)
  expect (tx.broken_rule is none) == (sticky_spots == upgraded.sticky_spots)
}

test "nobody and no car is on two rides at once" {
  expect not is_allowed("bo", db => db.add_ride(Ride { ..ride_of("bo", "golf", 11), id: "new" }))
}

test "a ride only names what has been listed" {
  var ride = ride_of("bo", "golf", 12)
  match each(0..4) {
    0 => ride.plan.riders[0].child = "nobody"
    1 => ride.plan.riders[0].home = "nowhere"
    2 => ride.plan.first_stop = "nowhere"
    else => ride.plan.seats = [SeatPlan { seat: "nothing" }]
  }

  expect not is_allowed("bo", db => db.add_ride(ride))
  expect not is_allowed("olga", db => db.children.remove("ada"))
}

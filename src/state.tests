// These tests break each rule on purpose. The mutations never do, so nothing else would notice if
// one were weakened or removed.

// Olga is the organizer, Ann and Bo are parents, and Mal is waiting to be let in. Ann has a van.
fn sample_state() -> State {
  var sample = State {}
  for id in ["olga", "ann", "bo"] { set_standing(edit sample, id, :member) }
  set_standing(edit sample, "mal", :waiting)
  sample.put_car("van", car_of("ann"))
  sample
}

fn set_standing(edit db: State, id: Str, standing: Standing) {
  db.put_person(id, Person { name: "Someone", standing })
}

fn car_of(driver: Str) -> Listing<Car> {
  Listing { details: Car { name: "Van", drivers: [driver] } }
}

fn is_allowed(user_id: Str, make_edit: fn(edit State)) -> Bool {
  role: Role = if user_id == "olga" { :organizer } else { :parent }
  before = sample_state()
  var after = copy before, tx = saved_state.fake_tx(user_id, Moment.epoch(), role.rank())
  make_edit(edit after)
  saved_state.run_rules(before, after, edit tx)
  tx.broken_rule is none
}

test "only an organizer lets someone in or removes them" {
  expect is_allowed("di", db => set_standing(edit db, "di", :waiting))
  expect is_allowed("olga", db => set_standing(edit db, "mal", :member))
  expect not is_allowed(each("ann", "mal"), db => set_standing(edit db, "mal", :member))
  expect not is_allowed("di", db => set_standing(edit db, "di", :member))
  expect not is_allowed("ann", db => set_standing(edit db, "bo", :left))
  expect not is_allowed("ann", db => db.put_person("bo", Person { name: "X", standing: :member }))
}

test "only an organizer changes the lists" {
  user = each("olga", "ann", "mal")
  (home, child) = (Home { name: "Chen home" }, Child { name: "Ada", home: "chen" })
  (seat, school) = (Seat { name: "Red", color: :red }, School { name: "Hillside" })
  expect is_allowed(user, db => db.put_home("new", Listing { details: home })) == (user == "olga")
  expect is_allowed(user, db => db.put_child("new", Listing { details: child })) == (user == "olga")
  expect is_allowed(user, db => db.put_seat("new", Listing { details: seat })) == (user == "olga")
  expect is_allowed(user, db => db.set_school(school)) == (user == "olga")
}

test "only its drivers or an organizer change a car" {
  expect is_allowed(each("ann", "olga"), db => db.put_car("van", car_of("bo")))
  expect not is_allowed("bo", db => db.put_car("van", car_of("bo")))
  expect is_allowed("bo", db => db.put_car("new", car_of("bo")))
  expect not is_allowed("bo", db => db.put_car("new", car_of("ann")))
  expect not is_allowed("mal", db => db.put_car("new", car_of("mal")))
}

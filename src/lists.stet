// The lists of homes, children and cars. Parents look after their own cars, and the
// organizer looks after the rest.
import calls { Edit, Seen }
import tzdata
import unicode
import server/backend { Staff, Tx, User }
import ../share/roster { Car, Child, Entry, Home, is_listed, listed, Roster, School }
import ../share/trip { Spot }
import ./state { Listing, State }

export query all(user: User, db: State) -> Roster { db.roster(db.viewer(user)) }

// ## The school

export query time_zones(_: Staff) -> List<Text> { tzdata.names() }

export mutation update_school(
  staff: Staff,
  edit db: State,
  edit tx: Tx,
  change: Edit<School>,
) -> School {
  school = change.over(db.roster(db.organizer(staff)).school)
  if tzdata.load(school.time_zone) is none {
    fail calls.invalid("Choose a time zone from the list.", field: "time_zone")
  }

  db.set_school(school)
  now = db.school_time(tx.now)
  db.move_removals_back_to(now)
  db.move_sightings_back_to(now)
  school
}

// ## Homes

export mutation add_home(staff: Staff, edit db: State, edit tx: Tx, home: Home) -> Text {
  id = tx.new_id()
  save_home(edit db, db.roster(db.organizer(staff)), id, home)
  id
}

export mutation update_home(staff: Staff, edit db: State, id: Text, change: Edit<Home>) -> Home {
  lists = db.roster(db.organizer(staff))
  home = change.over(still_listed(lists.homes, id))
  save_home(edit db, lists, id, home)
  home
}

fn save_home(edit db: State, lists: Roster, id: Str, home: Home) {
  check_name_is_free(lists.homes, id, home.name, other => other.name)
  db.put_home(id, Listing { details: home })
}

// ## Children

export mutation add_child(staff: Staff, edit db: State, edit tx: Tx, child: Child) -> Text {
  id = tx.new_id()
  save_child(edit db, db.roster(db.organizer(staff)), id, child)
  id
}

export mutation update_child(staff: Staff, edit db: State, id: Text, change: Edit<Child>) -> Child {
  lists = db.roster(db.organizer(staff))
  child = change.over(still_listed(lists.children, id))
  save_child(edit db, lists, id, child)
  child
}

fn save_child(edit db: State, lists: Roster, id: Str, child: Child) {
  check_name_is_free(lists.children, id, child.name, other => other.name)
  if not is_listed(lists.homes, child.home) {
    fail calls.invalid("Choose a home from the list.", field: "home")
  }

  db.put_child(id, Listing { details: child })
}

// ## Cars

export mutation add_car(edit db: State, edit tx: Tx, car: Car) -> Text {
  viewer = db.editor(tx)
  if not viewer.may_change(car) {
    fail calls.invalid("You can only add a car that you drive.", field: "drivers")
  }

  id = tx.new_id()
  check_car(db.roster(viewer), id, car)
  db.add_car(id, Listing { details: car })
  id
}

export mutation update_car(edit db: State, edit tx: Tx, id: Text, change: Edit<Car>) -> Car {
  viewer = db.editor(tx)
  car = change.over(db.own_car(viewer, id))
  check_car(db.roster(viewer), id, car)
  db.put_car(id, Listing { details: car })
  car
}

fn check_car(lists: Roster, id: Str, car: Car) {
  check_name_is_free(lists.cars, id, car.name, other => other.name)
  if car.drivers.is_empty() or not car.drivers.all(driver => is_listed(lists.parents, driver)) {
    fail calls.invalid("Choose who drives it, from the parents in the carpool.", field: "drivers")
  }

  if Set.of(car.drivers).size != car.drivers.size {
    fail calls.invalid("Choose each driver once.", field: "drivers")
  }
}

// ## What the lists share

pub fn still_listed<T: Copy + Owned>(entries: [Entry<T>], id: Str) -> T {
  roster.find(listed(entries), id) else fail calls.not_found("That's no longer on the list.")
}

// Returns the line that someone decided on, if it's still as they saw it.
pub fn unchanged<T: Copy + Owned + Equal>(entries: [Entry<T>], seen: Seen<Entry<T>>) -> T {
  details = still_listed(entries, seen.value.id)
  seen.check_unchanged(Entry { id: seen.value.id, details })
  details
}

// A driver's list goes by names, so two that look alike could send them off with the wrong one.
pub fn check_name_is_free<T: Copy + Owned>(
  entries: [Entry<T>],
  id: Str,
  name: Str,
  name_of: fn(T) -> Text,
) {
  wanted = key_of(name)
  for other in listed(entries) {
    if other.id != id and key_of(name_of(other.details)) == wanted {
      message: Text = "“{name_of(other.details)}” is already listed. Add a word to tell them apart."
      fail calls.invalid(message, field: "name")
    }
  }
}

// A page draws any run of spaces as one.
fn key_of(name: Str) -> Text { unicode.name_key(unicode.words(name).join(" ")) }

// ## What starts, handovers and sightings may name

// One that has only started a week "Out of use" is still listed.
pub fn check_seat_is_listed(lists: Roster, seat: Str) {
  if not is_listed(lists.seats, seat) {
    fail calls.invalid("That booster is no longer on the list.")
  }
}

pub fn check_spot_is_listed(lists: Roster, spot: Spot) {
  if not spot.is_listed_in(lists) {
    fail calls.invalid("That home or car is no longer on the list.")
  }
}

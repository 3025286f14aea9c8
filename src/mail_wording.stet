// What an email calls things. It may be read by anyone who sees the mailbox, so it describes
// whatever is named after a child or an address. A home's name says where a child lives, so no home
// is named at all.
import time { Date }
import unicode
import zone
import ../share/reasons { Wording }
import ../share/ride { SchoolTime }
import ../share/roster { Entry, is_listed, ParentId, PlaceId, Roster, school_id }
import ../share/trip { Trip }
import ./private_words { PrivateWords }

// Each is by id, and has only what an email may say.
pub type MailNames { seats: Map<Text, Text>, cars: Map<Text, Text>, parents: Map<Text, Text> }

pub fn MailNames.new(lists: Roster) -> MailNames {
  private = PrivateWords(lists)
  var seats = names_to_give(lists.seats, private, seat => seat.name)
  var cars = names_to_give(lists.cars, private, car => car.name)
  var parents = Map<Text, Text>()
  for parent in lists.parents {
    if goes_by(parent.details.name, private) is some(name) { parents[parent.id] = name }
  }

  for seat in lists.seats {
    if not seats.has(seat.id) { seats[seat.id] = "The {seat.details.color.name} booster" }
  }

  for car in lists.cars {
    if cars.has(car.id) { continue }
    driver = car.details.drivers.first_where(id => parents.has(id) and is_listed(lists.parents, id))
    if driver is some(id) { cars[car.id] = "a car that {parents[id]} drives" }
  }

  MailNames { seats, cars, parents }
}

// As on the page, a line break in a name is just a space.
fn names_to_give<T: Copy + Owned>(
  entries: [Entry<T>],
  private: PrivateWords,
  name_of: fn(T) -> Text,
) -> Map<Text, Text> {
  Map.of(
    entries.filter(entry => not private.are_in(name_of(entry.details))),
    entry => (copy entry.id, unicode.words(name_of(entry.details)).join(" ")),
  )
}

// A parent's whole name, or else its first part, if that may be given.
fn goes_by(name: Str, private: PrivateWords) -> Text? {
  words = unicode.words(name)
  if not private.are_in(name) { return words.join(" ") }
  first = try words.first()
  if private.are_in(first) { none } else { first }
}

const unnamed = "a parent"

pub fn parent_called(name: Str, private: PrivateWords) -> Text {
  goes_by(name, private) else unnamed
}

pub fn MailNames.parent(self, id: Str) -> Text { @parents.get(id) else unnamed }

// Who made a change.
pub type Author = parent(ParentId) | upgrade

pub fn MailNames.author(self, by: Author) -> Text {
  match by {
    :parent(id) => @parent(id)
    :upgrade => "the app's upgrade"
  }
}

// This is for the ride's driver.
pub fn MailNames.why_short(self, trip: Trip) -> List<Text> {
  reasons.for_trip(InMail { names: self, route: trip.route }, trip)
}

data InMail { names: read MailNames, route: [PlaceId] }

InMail is Wording {
  fn seat(self, id: Str) -> Text { @names.seats.get(id) else "A booster" }
  fn car(self, id: Str) -> Text { @names.cars.get(id) else "a car" }
  fn parent(self, id: Str) -> Text { @names.parent(id) }
  fn day(self, date: Date) -> Text { zone.format("%A, %b %-d", date.start_of_day()) }
  fn clock(self, at: SchoolTime) -> Text { zone.format("%-I:%M %p", at) }

  fn place(self, id: Str) -> Text {
    if id == school_id { return "the school" }
    if @route.has(id) { "a home on your route" } else { "a home" }
  }
}

// What the carpool is made of, apart from its rides.

pub type HomeId = Text
pub type ChildId = Text
pub type CarId = Text
pub type SeatId = Text
pub type ParentId = Text

// Somewhere that a car stops, which is `school_id` or a home's id.
pub type PlaceId = Text

pub const school_id = "school"

// A form shows the message that follows each `where`.
pub type Name = Text
  where not it.is_blank() and it.char_count() <= 60, "Enter a name of up to 60 characters."

pub type Address = Text where it.char_count() <= 200, "Keep the address to 200 characters."

pub type SeatColor = red | orange | yellow | green | teal | blue | purple | pink | gray

pub data School { name: Name = "School", address: Address = "", time_zone: Text = "UTC" }
pub data Home { name: Name, address: Address = "" }
pub data Child { name: Name, home: HomeId, needs_booster: Bool = true }
pub data Car { name: Name, drivers: List<ParentId> }
pub data Seat { name: Name, color: SeatColor }
pub data Parent { name: Name }

// One line of a list. Those that have been removed are included, for the names in old rides.
pub data Entry<T> { key id: Text, details: T, is_removed: Bool = false }

pub data Roster {
  school: School = School {},
  parents: List<Entry<Parent>> = [],
  homes: List<Entry<Home>> = [],
  children: List<Entry<Child>> = [],
  cars: List<Entry<Car>> = [],
  seats: List<Entry<Seat>> = [],
}

// Leaves out what has been removed.
pub fn listed<T: Copy + Owned>(entries: [Entry<T>]) -> List<Entry<T>> {
  entries.filter(entry => not entry.is_removed)
}

pub fn is_listed<T>(entries: [Entry<T>], id: Str) -> Bool {
  entries.any(entry => entry.id == id and not entry.is_removed)
}

// Finds what has been removed too.
pub fn find<T: Copy + Owned>(entries: [Entry<T>], id: Str) -> T? {
  entries.first_where(entry => entry.id == id)?.details
}

pub fn Roster.has_place(self, id: Str) -> Bool { id == school_id or is_listed(@homes, id) }

// ## Names
// No row is ever deleted, so every id in a plan has a name.

pub fn Roster.parent_name(self, id: Str) -> Text { find(@parents, id)?.name else "Someone" }
pub fn Roster.child_name(self, id: Str) -> Text { find(@children, id)?.name else "A child" }
pub fn Roster.car_name(self, id: Str) -> Text { find(@cars, id)?.name else "A car" }
pub fn Roster.seat_name(self, id: Str) -> Text { find(@seats, id)?.name else "A booster" }

pub fn Roster.place_name(self, id: Str) -> Text {
  if id == school_id { @school.name } else { find(@homes, id)?.name else "A home" }
}

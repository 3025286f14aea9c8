// What the carpool is made of, apart from its rides.

pub type HomeId = Text

// A form shows the message that follows each `where`.
pub type Name = Text
  where not it.is_blank() and it.char_count() <= 60, "Enter a name of up to 60 characters."

pub type Address = Text where it.char_count() <= 200, "Keep the address to 200 characters."

pub data Home { name: Name, address: Address = "" }

// One line of a list. Those that have been removed are included, for the names in old rides.
pub data Entry<T> { key id: Text, details: T, is_removed: Bool = false }

pub data Roster { homes: List<Entry<Home>> = [] }

// Leaves out what has been removed.
pub fn listed<T: Copy + Owned>(entries: [Entry<T>]) -> List<Entry<T>> {
  entries.filter(entry => not entry.is_removed)
}

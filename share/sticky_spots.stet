// Two spots are sticky: no sighting overrules "Out of use", and no other start overrules "missing".
// In early releases neither was.
import time { Date }
import ./ride { SchoolTime }

// From when they're sticky, so that the weeks before an upgrade stay as they were.
pub type StickySpots = always | from(monday: Date) | not_yet

pub fn StickySpots.apply_at(self, moment: SchoolTime) -> Bool {
  match self {
    :always => true
    :from(monday) => monday.start_of_day() <= moment
    :not_yet => false
  }
}

// All that a screen needs to know about one week.
import time { Date }
import ./ride { Direction, SchoolTime }
import ./roster { ParentId, Roster }
import ./tracing { Schedule }

pub type Verb = planned | changed | canceled
pub data RideChange { verb: Verb, id: Text, date: Date, direction: Direction }

// The kind of change that left a ride short. The last two are the organizer's.
pub type Cause = ride(RideChange) | boosters | children

pub data Flag { ride: Text, by: ParentId, at: SchoolTime, cause: Cause }

// Unless the week is over, the schedule goes on through every later week, since a change can leave
// a ride in any of them short.
pub data Outlook {
  me: ParentId,
  is_organizer: Bool,
  now: SchoolTime,
  monday: Date,
  lists: Roster,
  schedule: Schedule,
  flags: List<Flag>,
}

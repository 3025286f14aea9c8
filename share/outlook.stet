// All that a screen needs to know about one week.
import time { Date }
import ./ride { SchoolTime }
import ./roster { ParentId, Roster }
import ./tracing { Schedule }

// Unless the week is over, the schedule goes on through every later week, since a change can leave
// a ride in any of them short.
pub data Outlook {
  me: ParentId,
  is_organizer: Bool,
  now: SchoolTime,
  monday: Date,
  lists: Roster,
  schedule: Schedule,
}

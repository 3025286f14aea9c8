// Who needed a booster in which week. That decides who sits in which, and so which are picked up.
import time { Date }
import ./ride { Ride, week_after }
import ./roster { ChildId }

// Who needed one in the weeks before `monday`, as far back as the previous row's.
pub data NeedsBefore { monday: Date, children: List<ChildId> }

// Who needs one as the week before `monday` ends. The weeks after the last row go by `current`.
pub fn needs_before(monday: Date, past: [NeedsBefore], current: [ChildId]) -> List<ChildId> {
  claim if past.all(row => row.monday < monday) {
    result == current
  } else {
    any next in past {
      next.monday >= monday
        and result == next.children
        and every row in past { row.monday < monday or row.monday >= next.monday }
    }
  }

  next = past.filter(row => row.monday >= monday).min_by(row => row.monday) else return current
  next.children
}

// A ride goes by who needs a booster as its week ends.
pub fn needs_for(ride: Ride, past: [NeedsBefore], current: [ChildId]) -> List<ChildId> {
  needs_before(week_after(ride.plan.date.monday()), past, current)
}

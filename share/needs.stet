// Who needed a booster in which week. That decides who sits in which, and so which are picked up.
import json { Json }
import time { Date }
import ./ride { Ride, week_after }
import ./roster { ChildId }

// The weeks after the last row of `past` go by `current`.
pub data Needs { current: List<ChildId> = [], past: List<NeedsBefore> = [] }

// A page that was opened on an earlier release goes on reading these names.
pub Needs is Json { current as "needs_booster", past as "past_needs" }

// Who needed one in the weeks before `monday`, as far back as the previous row's.
pub data NeedsBefore { monday: Date, children: List<ChildId> }

// Who needs one as the week before `monday` ends.
pub fn Needs.before(self, monday: Date) -> List<ChildId> {
  claim if @past.all(row => row.monday < monday) {
    result == @current
  } else {
    any next in @past {
      next.monday >= monday
        and result == next.children
        and every row in @past { row.monday < monday or row.monday >= next.monday }
    }
  }

  next = @past.filter(row => row.monday >= monday).min_by(row => row.monday) else return @current
  next.children
}

// A ride goes by who needs a booster as its week ends.
pub fn Needs.for_ride(self, ride: Ride) -> List<ChildId> {
  @before(week_after(ride.plan.date.monday()))
}

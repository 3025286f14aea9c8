// Who needed a booster in which week. That decides who sits in which, and so which are picked up.
import time { Date }
import ./roster { ChildId }

// Who needed one in the weeks before `monday`, as far back as the previous row's.
pub data NeedsBefore { monday: Date, children: List<ChildId> }

// Who needs one as the week before `monday` ends. The weeks after the last row go by `current`.
pub fn needs_before(monday: Date, past: [NeedsBefore], current: [ChildId]) -> List<ChildId> {
  next = past.filter(row => row.monday >= monday).min_by(row => row.monday) else return current
  next.children
}

// A week that's over goes by who needed a booster as it ended. Nothing runs when a week ends, so
// the store saves that as the children are next changed, and until then it's who needs one now.
part of state

// Who needed a booster as the week before `monday` ended.
fn State.needs_before(self, monday: Date) -> List<Text> {
  claim every child: Text { result.has(child) == @needed_before(monday, child) }

  needs = @plan_inputs().needs()
  prove every key: Date {
    (@past_needs.row(key) is not none) == needs.past.any(row => row.monday == key)
  }

  needs.before(monday)
}

fn keep_past_needs(before: State, edit after: State, moment: Moment) {
  claim identical(after, State { ..old after, past_needs: after.past_needs })
  claim after.past_needs.has_same_origin((old after).past_needs)
  claim if leaves_past_needs_alone(before, old after) { needs_follow(before, after, moment) }

  is_same_zone = before.settings.school.time_zone == after.settings.school.time_zone
  if is_same_zone and is_unchanged(before.children, after.children) { return }
  monday = this_monday(after.school_time(moment))
  forget_reopened_weeks(edit after.past_needs, monday)
  after.past_needs.put(monday, PastNeeds { children: before.needs_before(monday) })
  proof if leaves_past_needs_alone(before, old after) {
    saving_changes_nothing(before, after, monday)
  }
}

// A week that a new time zone has reopened has yet to end.
fn forget_reopened_weeks(edit past: store.Table<Date, PastNeeds>, monday: Date) {
  claim past.has_same_origin(old past) and every key: Date {
    identical(past.row(key), if key > monday { none } else { (old past).row(key) })
  }

  for key in past.all().keys() {
    if key > monday { past.remove(key) }
  }
}

// ## The rule, as the claims state it

// This is asked of every mutation.
spec fn leaves_past_needs_alone(before: State, after: State) -> Bool {
  identical(after.past_needs, before.past_needs) and after.children.has_same_origin(before.children)
}

// No week that's over is changed. If the children are, every other week goes by them as they are.
spec fn needs_follow(before: State, after: State, moment: Moment) -> Bool {
  opaque
  this_week = this_monday(after.school_time(moment))
  every monday: Date {
    every child: Text {
      if monday <= this_week {
        after.needed_before(monday, child) == before.needed_before(monday, child)
      } else if after.needs(child) != before.needs(child) {
        after.needed_before(monday, child) == after.needs(child)
      }
    }
  }
}

spec fn State.needs(self, child: Text) -> Bool {
  @children.row(child) is some(row) and row.details.needs_booster
}

// That's by the first row from `monday` on, or else by today's list.
spec fn State.needed_before(self, monday: Date, child: Text) -> Bool {
  (@needs(child) and every key: Date { key < monday or @past_needs.row(key) is none })
    or any next: Date {
      next >= monday
        and @past_needs.row(next) is some(row)
        and row.children.has(child)
        and every key: Date { key < monday or key >= next or @past_needs.row(key) is none }
    }
}

proof fn saving_changes_nothing(before: State, after: State, monday: Date) {
  require every key: Date {
    key >= monday or identical(after.past_needs.row(key), before.past_needs.row(key))
  }

  require after.past_needs.row(monday) is some(row) and every child: Text {
    row.children.has(child) == before.needed_before(monday, child)
  }

  claim every earlier: Date {
    every child: Text {
      earlier > monday
        or after.needed_before(earlier, child) == before.needed_before(earlier, child)
    }
  }
}

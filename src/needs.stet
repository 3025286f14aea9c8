// A week that's over goes by who needed a booster as it ended. Nothing runs when a week ends, so
// the store saves that as the children are next changed, and until then it's who needs one now.
part of state

// Who needed a booster as the week before `monday` ended.
fn State.needs_before(self, monday: Date) -> List<Text> {
  next = @past_needs.all().keys().filter(key => key >= monday).min()
    else return needing_boosters(@children)
  (@past_needs.get(next) else panic("it's one of the keys")).children
}

fn keep_past_needs(before: State, edit after: State, moment: Moment) {
  is_same_zone = before.settings.school.time_zone == after.settings.school.time_zone
  if is_same_zone and is_unchanged(before.children, after.children) { return }
  monday = this_monday(after.school_time(moment))
  after.past_needs.put(monday, PastNeeds { children: before.needs_before(monday) })

  // A week that a new time zone has reopened has yet to end.
  for key in after.past_needs.all().keys() {
    if key > monday { after.past_needs.remove(key) }
  }
}

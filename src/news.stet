// Who is emailed about a change, other than for a flag. The store calls these at the end of every
// change, so no mutation can forget to. They can only read the plan.
part of state

fn State.author_of(self, tx: saved_state.Tx) -> Text { @people.get(tx.user_id)?.name else "someone" }

fn tell_of_warnings(before: State, after: State, edit tx: saved_state.Tx) {
  if is_unchanged(before.children, after.children) and is_unchanged(before.cars, after.cars) {
    return
  }

  warned = newly_warned(before, after, tx.user_id, after.school_time(tx.now))
  alerts.add(edit tx, :warning, after.author_of(tx), warned.sorted_by(ride => ride.plan.start()))
}

// Other people's rides that the new lists give a warning, where the old ones didn't.
fn newly_warned(before: State, after: State, by: Str, now: SchoolTime) -> List<Ride> {
  (old_children, old_cars) = (entries(before.children), entries(before.cars))
  (children, cars) = (entries(after.children), entries(after.cars))
  after.rides.all().map(row => row.value().with_id(row.key())).filter(ride => {
    had = warnings_on(ride, old_children, old_cars, now)
    ride.driver != by and warnings_on(ride, children, cars, now).any(it => not had.has(it))
  })
}

// Who is emailed about a change, other than for a flag. The store calls these at the end of every
// change, so no mutation can forget to. They can only read the plan.
part of state

fn author_of_change(before: State, after: State, tx: saved_state.Tx) -> Author {
  if is_upgrade(before, after) { :upgrade } else { :parent(tx.user_id) }
}

fn tell_of_warnings(before: State, after: State, edit tx: saved_state.Tx) {
  if is_unchanged(before.children, after.children) and is_unchanged(before.cars, after.cars) {
    return
  }

  warned = newly_warned(before, after, tx.user_id, after.school_time(tx.now))
  rides = warned.sorted_by(ride => ride.plan.start())
  alerts.add_warnings(edit tx, after.lists(), author_of_change(before, after, tx), rides)
}

// Other people's rides that the new lists give a warning, where the old ones didn't.
fn newly_warned(before: State, after: State, by: Str, now: SchoolTime) -> List<Ride> {
  (old_children, old_cars) = (entries(before.children), entries(before.cars))
  (children, cars) = (entries(after.children), entries(after.cars))
  all_rides(after.rides).filter(ride => {
    had = warnings_on(ride, old_children, old_cars, now)
    ride.driver != by and warnings_on(ride, children, cars, now).any(it => not had.has(it))
  })
}

fn tell_of_cancellations(before: State, after: State, edit tx: saved_state.Tx) {
  if after.rides.all_changes(before.rides, (_, _, ride) => ride is not none) { return }
  canceled = canceled_in_advance(before.rides, after.rides, after.school_time(tx.now))
  if canceled.is_empty() { return }
  rides = canceled.sorted_by(ride => ride.plan.start())
  organizers = tx.members.list().items.filter(member => {
    member.role >= Role.organizer.rank() and after.is_member(member.id)
  })

  for organizer in organizers.filter(member => member.id != tx.user_id) {
    alerts.add_cancellation(
      edit tx,
      organizer.id,
      after.lists(),
      author_of_change(before, after, tx),
      rides,
    )
  }
}

// The rides that have gone, and hadn't begun.
fn canceled_in_advance(before: Rides, after: Rides, now: SchoolTime) -> List<Ride> {
  all_rides(before).filter(ride => not after.has(ride.id) and ride.plan.start() > now)
}

fn tell_of_misses(before: State, after: State, edit tx: saved_state.Tx) {
  if cause_of_change(before, after) is none { return }
  now = after.school_time(tx.now)

  // Most changes find none to come, and are spared tracing the plan twice.
  if all_handovers(after.handovers).all(handover => handover.errand.at() <= now) { return }
  missed = made_to_miss(
    before.schedule_from(this_monday(now), none).attempts(),
    after.schedule_from(this_monday(now), none).attempts(),
    now,
  )

  to_tell = missed.filter(handover => handover.parent != tx.user_id)
  alerts.add_misses(edit tx, after.lists(), author_of_change(before, after, tx), to_tell)
}

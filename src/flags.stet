// A ride has a flag for as long as it's short, which says whose change made it so. The store calls
// `update_flags` at the end of every change, so no mutation can forget to.
part of state

fn update_flags(before: State, edit after: State, edit tx: saved_state.Tx) {
  cause = cause_of_change(before, after) else return
  now = after.school_time(tx.now)
  for id in after.flags.all().keys() {
    if not after.rides.has(id) { after.flags.remove(id) }
  }

  var to_tell = List<Ride>()
  for trip in after.schedule_from(this_monday(now), none).trips() {
    (id, short_by) = (trip.ride.id, trip.unseated.size)
    if short_by == 0 {
      after.flags.remove(id)
    } else if after.flags.get(id) is some(flag) and short_by <= flag.short_by {
      if short_by < flag.short_by { after.flags.put(id, SavedFlag { ..flag, short_by }) }
    } else {
      after.flags.put(id, SavedFlag { short_by, by: tx.user_id, cause })
      if trip.ride.driver != tx.user_id and trip.ride.plan.end() > now { to_tell.push(trip.ride) }
    }
  }

  alerts.add(edit tx, after.people.get(tx.user_id)?.name else "someone", to_tell)
}

// It's none for a change that can't affect any booster, such as a sign-in.
fn cause_of_change(before: State, after: State) -> Cause? {
  var cause: Cause? = none
  if not is_unchanged(before.children, after.children) { cause = :children }

  // A new time zone can bring back a week that had just ended. Its rides and starts can't have
  // changed meanwhile, so only a change to the children can have left one short.
  if before.settings.school.time_zone != after.settings.school.time_zone { cause = :children }
  if not is_unchanged(before.starts, after.starts) { cause = :boosters }

  // If several rides changed at once, the earliest is named.
  var causes = List<(SchoolTime, Cause)>()
  _ = after.rides.all_changes(before.rides, (id, old_ride, new_ride) => {
    plan = old_ride?.plan else new_ride?.plan else return true
    verb: Verb = if old_ride is none {
      :planned
    } else if new_ride is none {
      :canceled
    } else {
      :changed
    }

    causes.push(
      (plan.start(), :ride(RideChange { verb, id, date: plan.date, direction: plan.direction }))
    )
    true
  })

  causes.min_by(it => it.0)?.1 else cause
}

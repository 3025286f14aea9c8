// A ride has a flag for as long as it's short, which says whose change made it so. The store calls
// `update_flags` at the end of every change, so no mutation can forget to.
part of state

type Flags = store.Table<Text, SavedFlag>

fn update_flags(before: State, edit after: State, edit tx: saved_state.Tx) {
  claim identical(after, State { ..old after, flags: after.flags })
  claim if leaves_flags_alone(before, old after) { flags_follow(before, after, tx) }
  claim if leaves_flags_alone(before, old after) {
    has_same_plan(before, after) or alerts.add_shortfalls called
  }

  claim before alerts.add_shortfalls(_, _, _, told) {
    every ride: Ride {
      (any trip in told { trip.ride == ride })
        == is_owed_mail(old after, ride, old tx.user_id, old tx.now)
    }
  }

  // An email's reason is worked out from the plan as this change leaves it.
  claim before alerts.add_shortfalls(_, _, _, told) {
    every trip in told { is_short_in(old after, trip, old tx.now) }
  }

  claim before flag_trips(_, _, _, given) { cause_of_change(before, old after) == given }

  cause = cause_of_change(before, after) else return
  now = after.school_time(tx.now)
  trips = after.plan_inputs().open_trips(now)
  drop_canceled(edit after.flags, after.rides)
  left_short = flag_trips(edit after.flags, trips, tx.user_id, cause)
  to_tell = left_short.filter(trip => trip.ride.driver != tx.user_id and trip.ride.plan.end() > now)
  prove every trip in to_tell {
    not trip.is_ready() and any traced in trips { identical(traced, trip) }
  }

  prove every trip in to_tell { is_short_in(old after, trip, old tx.now) }
  alerts.add_shortfalls(edit tx, after.lists(), author_of_change(before, after, tx), to_tell)
}

// The trips in this week and every later one.
fn PlanInputs.open_trips(self, now: SchoolTime) -> List<Trip> {
  spec whole = @whole_schedule()
  claim result.all_distinct(trip => trip.ride.id)
  claim every ride in whole.rides {
    (ride.plan.date >= time.date(now).monday()) == any trip in result { trip.ride == ride }
  }

  claim every trip in result {
    @rides.row(trip.ride.id) is not none
      and whole.rides.has(trip.ride)
      and whole.leads_to(trip.ride, trip.before)
      and identical(trip, Trip(trip.ride, trip.before, whole.needs.value.for_ride(trip.ride)))
  }

  @whole_schedule().between(this_monday(now), none).trips()
}

fn drop_canceled(edit flags: Flags, rides: Rides) {
  claim every id: Text {
    identical(flags.row(id), if rides.row(id) is none { none } else { (old flags).row(id) })
  }

  for id in flags.all().keys() {
    if not rides.has(id) { flags.remove(id) }
  }
}

// Returns the trips that it has flagged afresh.
fn flag_trips(edit flags: Flags, trips: [Trip], by: Str, cause: Cause) -> List<Trip> {
  proved require trips.all_distinct(trip => trip.ride.id)
  claim every trip in trips { is_flagged_rightly(old flags, flags, trip, by) }
  claim every trip in trips {
    if has_got_shorter(old flags, trip) { flags.row(trip.ride.id)?.cause == cause }
  }

  claim every id: Text {
    identical(flags.row(id), (old flags).row(id)) or any trip in trips { trip.ride.id == id }
  }

  claim identical(result, trips.filter(trip => has_got_shorter(old flags, trip)))

  var left_short = List<Trip>()
  for done, trip in trips {
    invariant every id: Text {
      identical(flags.row(id), (old flags).row(id))
        or any earlier in trips[..done] { earlier.ride.id == id }
    }

    (id, short_by) = (trip.ride.id, trip.unseated.size)
    if short_by == 0 {
      flags.remove(id)
    } else if flags.get(id) is some(flag) and short_by <= flag.short_by {
      if short_by < flag.short_by { flags.put(id, SavedFlag { ..flag, short_by }) }
    } else {
      flags.put(id, SavedFlag { short_by, by, cause })
      left_short.push(trip)
    }
  }

  left_short
}

// It's none for a change that can't affect any booster, such as a sign-in.
fn cause_of_change(before: State, after: State) -> Cause? {
  claim if result is none and leaves_flags_alone(before, after) { has_same_plan(before, after) }

  // No ride is blamed for what another ride or a handover may have done.
  claim if result is some(:ride(blamed)) and leaves_flags_alone(before, after) {
    every id: Text {
      (id == blamed.id or identical(before.rides.row(id), after.rides.row(id)))
        and identical(before.handovers.row(id), after.handovers.row(id))
    }
  }

  if is_upgrade(before, after) { return :upgrade }
  if not is_unchanged(before.sightings, after.sightings) {
    return change_of_sightings(before, after)
  }

  if not is_unchanged(before.handovers, after.handovers) {
    return change_of_handovers(before, after)
  }

  if not is_unchanged(before.rides, after.rides) { return change_of_rides(before, after) }
  if not is_unchanged(before.removals, after.removals) { return :booster_removed }
  if not is_unchanged(before.starts, after.starts) { return :boosters }
  if not is_unchanged(before.children, after.children) { return :children }

  // A new time zone can bring back a week that had just ended. Its rides and starts can't have
  // changed meanwhile, so only a change to the children can have left one short.
  if before.settings.school.time_zone != after.settings.school.time_zone { return :children }
  if not is_unchanged(before.past_needs, after.past_needs) { return :children }
  none
}

// If none is new, the clock has been set back past some.
fn change_of_sightings(before: State, after: State) -> Cause {
  new = all_sightings(after.sightings).last_where(it => not before.sightings.has(it.id))
  :sighting(new?.seat else return :time_zone)
}

fn change_of_handovers(before: State, after: State) -> Cause {
  if not is_unchanged(before.rides, after.rides) { return :rides_and_handovers }
  are_new = after.handovers.all_changes(before.handovers, (_, was, _) => was is none)
  :handover(if are_new { :planned } else { :canceled })
}

// If several rides changed at once, none is named, since it may have had no part in a shortfall.
fn change_of_rides(before: State, after: State) -> Cause {
  var changes = List<RideChange>()
  _ = after.rides.all_changes(before.rides, (id, old_ride, new_ride) => {
    plan = old_ride?.plan else new_ride?.plan else return true
    verb: Verb = if old_ride is none {
      :planned
    } else if new_ride is none {
      :canceled
    } else {
      :changed
    }

    changes.push(RideChange { verb, id, date: plan.date, direction: plan.direction })
    true
  })

  first = changes.first() else panic("a ride has changed")
  if after.rides.all_changes(before.rides, (id, _, _) => id == first.id) { return :ride(first) }
  :several_rides(if changes.all(it => it.verb == first.verb) { first.verb } else { :changed })
}

// ## The rule, as the claims state it

// This is asked of every mutation. The origins say that both are states of the same change.
spec fn leaves_flags_alone(before: State, after: State) -> Bool {
  identical(after.flags, before.flags)
    and after.rides.has_same_origin(before.rides)
    and after.handovers.has_same_origin(before.handovers)
    and after.sightings.has_same_origin(before.sightings)
    and after.starts.has_same_origin(before.starts)
    and after.removals.has_same_origin(before.removals)
    and after.children.has_same_origin(before.children)
    and after.past_needs.has_same_origin(before.past_needs)
}

// A change either brings the flags up to date, or alters neither them nor what they depend on.
spec fn flags_follow(before: State, after: State, tx: saved_state.Tx) -> Bool {
  opaque
  (has_same_plan(before, after) and identical(after.flags, before.flags))
    or are_up_to_date(before.flags, after, tx.user_id, after.school_time(tx.now))
}

spec fn has_same_plan(before: State, after: State) -> Bool {
  before.settings.school.time_zone == after.settings.school.time_zone
    and before.sticky_spots == after.sticky_spots
    and (every id: Text { identical(before.rides.row(id), after.rides.row(id)) })
    and (every id: Text { identical(before.handovers.row(id), after.handovers.row(id)) })
    and (every id: Text { identical(before.sightings.row(id), after.sightings.row(id)) })
    and (every id: Text { identical(before.removals.row(id), after.removals.row(id)) })
    and (every id: Text { identical(before.children.row(id), after.children.row(id)) })
    and (every key: Date {
      identical(before.past_needs.row(key), after.past_needs.row(key))
    })
    and every key: (Date, Text) { identical(before.starts.row(key), after.starts.row(key)) }
}

spec fn are_up_to_date(was: Flags, db: State, by: Str, now: SchoolTime) -> Bool {
  trips = db.plan_inputs().open_trips(now)
  (every trip in trips { is_flagged_rightly(was, db.flags, trip, by) }) and every id: Text {
    match db.rides.row(id) {
      none => db.flags.row(id) is none
      some(ride) => ride.plan.date >= this_monday(now) or identical(db.flags.row(id), was.row(id))
    }
  }
}

spec fn is_flagged_rightly(was: Flags, flags: Flags, trip: Trip, by: Str) -> Bool {
  flag = flags.row(trip.ride.id) else return trip.is_ready()
  not trip.is_ready()
    and flag.short_by == trip.unseated.size
    and if has_got_shorter(was, trip) {
      flag.by == by
    } else {
      was.row(trip.ride.id) is some(earlier)
        and flag.by == earlier.by
        and flag.cause == earlier.cause
    }
}

spec fn has_got_shorter(was: Flags, trip: Trip) -> Bool {
  not trip.is_ready() and trip.unseated.size > (was.row(trip.ride.id)?.short_by else 0)
}

// Someone else has left the ride shorter, and it isn't over. `db` has the flags as they were.
spec fn is_owed_mail(db: State, ride: Ride, by: Str, moment: Moment) -> Bool {
  now = db.school_time(moment)
  trips = db.plan_inputs().open_trips(now)
  ride.driver != by
    and ride.plan.end() > now
    and any trip in trips { trip.ride == ride and has_got_shorter(db.flags, trip) }
}

spec fn is_short_in(db: State, trip: Trip, moment: Moment) -> Bool {
  now = db.school_time(moment)
  trips = db.plan_inputs().open_trips(now)
  not trip.is_ready() and any traced in trips { identical(traced, trip) }
}

// The rules that every change has to pass, whichever mutation made it. `State.rules` names them,
// and state.tests breaks each one on purpose.
part of state

fn is_by_organizer(tx: saved_state.Tx) -> Bool { tx.role >= Role.organizer.rank() }

// Anyone else may only add themselves, as waiting, or change their own name.
fn only_organizer_admits(before: State, after: State, tx: saved_state.Tx) -> Bool {
  is_by_organizer(tx) or after.people.all_changes(before.people, (id, old_person, new_person) => {
    id == tx.user_id and new_person?.standing == (old_person?.standing else :waiting)
  })
}

fn only_organizer_lists(before: State, after: State, tx: saved_state.Tx) -> Bool {
  is_by_organizer(tx)
    or (after.settings == before.settings
      and is_unchanged(before.homes, after.homes)
      and is_unchanged(before.children, after.children)
      and is_unchanged(before.seats, after.seats)
      and is_unchanged(before.starts, after.starts)
      and is_unchanged(before.removals, after.removals))
}

// A new car is judged by the drivers that it's given, and any other by those that it had.
fn only_drivers_change_cars(before: State, after: State, tx: saved_state.Tx) -> Bool {
  is_by_organizer(tx) or after.cars.all_changes(before.cars, (_, old_car, new_car) => {
    drivers = old_car?.details.drivers else new_car?.details.drivers else []
    before.is_member(tx.user_id) and drivers.has(tx.user_id)
  })
}

// The one exception is that an organizer cancels the rides of someone who has left.
fn only_own_rides(before: State, after: State, tx: saved_state.Tx) -> Bool {
  after.rides.all_changes(before.rides, (_, old_ride, new_ride) => {
    was_own = old_ride is none or old_ride?.driver == tx.user_id
    is_own = new_ride is none or new_ride?.driver == tx.user_id
    has_left = old_ride is some(ride) and after.people.get(ride.driver)?.standing == :left
    (was_own and is_own and before.is_member(tx.user_id))
      or (new_ride is none and has_left and is_by_organizer(tx))
  })
}

// Moving a ride to another day counts as planning it.
fn only_own_cars(before: State, after: State) -> Bool {
  after.rides.all_new_values(
    before.rides,
    ride => (ride.driver, ride.plan.car, ride.plan.date),
    ((driver, car, _)) => after.drives(driver, car),
  )
}

fn past_is_kept(before: State, after: State, tx: saved_state.Tx) -> Bool {
  now = before.school_time(tx.now)
  after.rides.all_new_values(before.rides, ride => ride.plan.date, date => date >= time.date(now))
    and after.rides.all_old_rows(before.rides, ride => ride.plan.date >= this_monday(now))
    and after.starts.all_changes(before.starts, (key, _, _) => key.0 >= this_monday(now))
}

// One only changes if the school's clock has been set back past it.
fn removals_count_from_now(before: State, after: State, tx: saved_state.Tx) -> Bool {
  after.removals.all_changes(before.removals, (_, old_removal, new_removal) => {
    now = after.school_time(tx.now)
    new_removal?.at == now and (old_removal?.at else now) >= now
  })
}

// The one exception is that an organizer cancels the handovers of someone who has left.
fn only_own_handovers(before: State, after: State, tx: saved_state.Tx) -> Bool {
  after.handovers.all_changes(before.handovers, (_, old_handover, new_handover) => {
    parent = old_handover?.parent else new_handover?.parent else return true
    has_left = after.people.get(parent)?.standing == :left
    (parent == tx.user_id and before.is_member(tx.user_id))
      or (new_handover is none and has_left and is_by_organizer(tx))
  })
}

fn handovers_change_in_advance(before: State, after: State, now: SchoolTime) -> Bool {
  after.handovers.all_changes(before.handovers, (_, old_handover, new_handover) => {
    match (old_handover, new_handover) {
      (none, some(it)) | (some(it), none) => it.errand.at() > now
      else => false
    }
  })
}

// As with a removal, one only changes if the school's clock has been set back past it.
fn sightings_count_from_now(before: State, after: State, by: Str, now: SchoolTime) -> Bool {
  after.sightings.all_changes(before.sightings, (_, old_sighting, new_sighting) => {
    sighting = new_sighting else return false
    sighting.at == now and match old_sighting {
      none => sighting.parent == by and before.is_member(by)
      some(was) => was.at >= now and sighting == SavedSighting { ..was, at: now }
    }
  })
}

// What the last two rules are for. Whatever a change does to the handovers and the sightings, a
// ride that has begun finds each booster just where it would have without that.
pub proof fn begun_rides_are_spared(
  before: State,
  after: State,
  by: Str,
  now: SchoolTime,
  with_it: Schedule,
  without_it: Schedule,
  ride: Ride,
) {
  require after.handovers.has_same_origin(before.handovers)
  require after.sightings.has_same_origin(before.sightings)
  require handovers_change_in_advance(before, after, now)
  require sightings_count_from_now(before, after, by, now)
  require with_it.has_no_repeats() and without_it.has_no_repeats()
  require has_moves(with_it, after.handovers, after.sightings)
  require has_moves(without_it, before.handovers, before.sightings)
  require identical(with_it, Schedule {
    ..without_it,
    handovers: with_it.handovers,
    sightings: with_it.sightings,
  })

  require ride.plan.start() <= now
  claim every found: Whereabouts {
    with_it.leads_to(ride, found) == without_it.leads_to(ride, found)
  }

  later_moves_spare_begun_rides(without_it, with_it, now, ride)
}

// With no sighting, no earlier week can tell the difference.
fn upgrade_counts_from_this_week(before: State, after: State, now: SchoolTime) -> Bool {
  after.sticky_spots == before.sticky_spots
    or (before.sticky_spots is :not_yet and match after.sticky_spots {
      :always => after.sightings.size() == 0
      :from(monday) => monday == this_monday(now)
      :not_yet => false
    })
}

fn no_rides_clash(before: State, after: State) -> Bool {
  after.rides.all_changes(before.rides, (id, _, new_ride) => {
    after.first_clash((new_ride else return true).with_id(id)) is none
  })
}

spec fn State.has_no_clashes(self) -> Bool {
  every id: Text {
    if @rides.row(id) is some(ride) { @has_room_for(id, ride.driver, ride.plan) }
  }
}

pub proof fn new_state_has_no_clashes() { claim State {}.has_no_clashes() }

fn rides_name_real_things(before: State, after: State) -> Bool {
  are_real = after.rides.all_new_values(
    before.rides,
    ride => ride.plan,
    plan => {
      after.cars.has(plan.car)
        and plan.riders.all(rider => after.children.has(rider.child))
        and plan.seats.all(chosen => after.seats.has(chosen.seat))
        and plan.homes().all(home => after.homes.has(home))
    },
  )

  are_real
    and keeps_its_rows(before.cars, after.cars)
    and keeps_its_rows(before.children, after.children)
    and keeps_its_rows(before.seats, after.seats)
    and keeps_its_rows(before.homes, after.homes)
}

fn keeps_its_rows<T: Copy + Owned + Equal>(
  before: store.Table<Text, T>,
  after: store.Table<Text, T>,
) -> Bool {
  after.all_changes(before, (_, _, row) => row is not none)
}

fn is_unchanged<K: store.SavedKey, V: Copy + Owned + Equal, By: store.Indexes<K, V>>(
  before: store.Table<K, V, store.InMemory, By>,
  after: store.Table<K, V, store.InMemory, By>,
) -> Bool {
  after.all_changes(before, (_, _, _) => false)
}

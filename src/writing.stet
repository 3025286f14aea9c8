// Writes rows. These check nothing themselves, since the rules cover every change. Each loop says
// which rows it touches, for the rules' proofs.
part of state

pub fn State.add_person(edit self, id: Str, take person: Person) { @people.insert(id, person) }
pub fn State.put_person(edit self, id: Str, take person: Person) { @people.put(id, person) }
pub fn State.remove_person(edit self, id: Str) { @people.remove(id) }
pub fn State.put_home(edit self, id: Str, take home: Listing<Home>) { @homes.put(id, home) }
pub fn State.put_child(edit self, id: Str, take child: Listing<Child>) { @children.put(id, child) }
pub fn State.add_car(edit self, id: Str, take car: Listing<Car>) { @cars.insert(id, car) }
pub fn State.put_car(edit self, id: Str, take car: Listing<Car>) { @cars.put(id, car) }
pub fn State.put_seat(edit self, id: Str, take seat: Listing<Seat>) { @seats.put(id, seat) }
pub fn State.set_school(edit self, take school: School) { @settings.school = school }

pub fn State.add_ride(edit self, ride: Ride) {
  @rides.insert(ride.id, SavedRide { driver: ride.driver, plan: ride.plan })
}

pub fn State.put_ride(edit self, ride: Ride) {
  @rides.put(ride.id, SavedRide { driver: ride.driver, plan: ride.plan })
}

pub fn State.remove_ride(edit self, id: Str) { @rides.remove(id) }

// Each new ride is one that `driver` may plan.
pub spec fn State.only_adds_rides_to(self, before: State, driver: Text, today: Date) -> Bool {
  identical(self, State { ..before, rides: @rides })
    and @rides.has_same_origin(before.rides)
    and every id: Text {
      identical(@rides.row(id), before.rides.row(id))
        or (before.rides.row(id) is none
          and @rides.row(id) is some(saved)
          and saved.driver == driver
          and saved.plan.date >= today
          and @drives(driver, saved.plan.car)
          and @has_rows_for(saved.plan)
          and @has_room_for(id, driver, saved.plan))
    }
}

pub fn State.remove_rides_to_come(edit self, driver: Str, now: SchoolTime) {
  claim identical(self, State { ..old self, rides: @rides })
  claim only_cancels((old self), self, driver, this_monday(now))

  for id in @rides.all().keys() {
    ride = @rides.get(id) else continue
    is_open = ride.plan.date >= this_monday(now)
    if ride.driver == driver and is_open and ride.plan.start() > now { @rides.remove(id) }
  }
}

spec fn only_cancels(before: State, after: State, driver: Str, monday: Date) -> Bool {
  after.rides.has_same_origin(before.rides) and every id: Text {
    identical(after.rides.row(id), before.rides.row(id))
      or (after.rides.row(id) is none
        and before.rides.row(id) is some(ride)
        and ride.driver == driver
        and ride.plan.date >= monday)
  }
}

pub fn State.add_handover(edit self, handover: Handover) {
  @handovers.insert(handover.id, SavedHandover { parent: handover.parent, errand: handover.errand })
}

pub fn State.remove_handover(edit self, id: Str) { @handovers.remove(id) }

pub fn State.remove_handovers_to_come(edit self, parent: Str, now: SchoolTime) {
  claim identical(self, State { ..old self, handovers: @handovers })
  claim @handovers.has_same_origin(old @handovers) and every id: Text {
    was = (old @handovers).row(id)
    is_to_come = was is some(it) and it.parent == parent and it.errand.at() > now
    identical(@handovers.row(id), if is_to_come { none } else { was })
  }

  for id in @handovers.all().keys() {
    handover = @handovers.get(id) else continue
    if handover.parent == parent and handover.errand.at() > now { @handovers.remove(id) }
  }
}

pub fn State.put_start(edit self, start: Start) {
  @starts.put((start.monday, copy start.seat), SavedStart { spot: start.spot })
}

pub fn State.remove_start(edit self, monday: Date, seat: Str) {
  @starts.remove((monday, Text(seat)))
}

pub fn State.add_removal(edit self, seat: Str, now: SchoolTime) {
  @removals.insert(seat, SavedRemoval { at: now })
}

// Once the clock has been set back, a ride that's still to come would find a booster that has gone.
pub fn State.move_removals_back_to(edit self, now: SchoolTime) {
  claim identical(self, State { ..old self, removals: @removals })
  claim @removals.has_same_origin(old @removals) and every seat: Text {
    @removals.row(seat)?.at == (old @removals).row(seat).map(removal => min(removal.at, now))
  }

  for seat in @removals.all().keys() {
    if @removals.get(seat) is some(removal) and removal.at > now {
      @removals.put(seat, SavedRemoval { at: now })
    }
  }
}

pub fn State.add_sighting(edit self, sighting: Sighting) {
  Sighting { id, parent, seat, spot, at } = sighting
  @sightings.insert(id, SavedSighting { parent, seat, spot, at })
}

// Once the clock has been set back, a ride that's still to come would take no notice of a sighting.
pub fn State.move_sightings_back_to(edit self, now: SchoolTime) {
  claim identical(self, State { ..old self, sightings: @sightings })
  claim @sightings.has_same_origin(old @sightings) and every id: Text {
    @sightings.row(id)
      == (old @sightings).row(id).map(was => SavedSighting { ..was, at: min(was.at, now) })
  }

  for id in @sightings.all().keys() {
    if @sightings.get(id) is some(sighting) and sighting.at > now {
      @sightings.put(id, SavedSighting { ..sighting, at: now })
    }
  }
}

pub fn State.remove_later_starts(edit self, monday: Date, seat: Str) {
  claim identical(self, State { ..old self, starts: @starts })
  claim keeps_starts_through((old self), self, monday)

  for key in @starts.all().keys() {
    if key.0 > monday and key.1 == seat { @starts.remove(key) }
  }
}

spec fn keeps_starts_through(before: State, after: State, monday: Date) -> Bool {
  after.starts.has_same_origin(before.starts) and every key: (Date, Text) {
    key.0 > monday or identical(after.starts.row(key), before.starts.row(key))
  }
}

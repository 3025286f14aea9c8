// Reads the plan out of the tables, for the rules and for access.stet.
part of state

type Starts = store.Table<(Date, Text), SavedStart>
type Rides = store.Table<Text, SavedRide, store.InMemory, RideIndexes>
type Handovers = store.Table<Text, SavedHandover>
type Sightings = store.Table<Text, SavedSighting>
type Removals = store.Table<Text, SavedRemoval>
type Children = store.Table<Text, Listing<Child>>
type NeedsByWeek = store.Table<Date, PastNeeds>

// All that the boosters are traced from. It borrows just these tables, so a proof knows that no
// other can affect a trip or its flag.
data PlanInputs {
  starts: read Starts,
  rides: read Rides,
  handovers: read Handovers,
  sightings: read Sightings,
  removals: read Removals,
  children: read Children,
  past_needs: read NeedsByWeek,
  sticky_spots: StickySpots,
}

fn State.plan_inputs(self) -> PlanInputs {
  PlanInputs {
    starts: @starts,
    rides: @rides,
    handovers: @handovers,
    sightings: @sightings,
    removals: @removals,
    children: @children,
    past_needs: @past_needs,
    sticky_spots: @sticky_spots,
  }
}

fn SavedRide.with_id(self, id: Str) -> Ride { Ride { id, driver: @driver, plan: @plan } }

fn all_rides(rides: Rides) -> List<Ride> {
  claim result.all_distinct(ride => ride.id)
  claim every ride: Ride {
    result.has(ride)
      == (rides.row(ride.id) is some(saved)
        and saved.driver == ride.driver
        and saved.plan == ride.plan)
  }

  rides.all().map(row => row.value().with_id(row.key()))
}

fn SavedHandover.with_id(self, id: Str) -> Handover {
  Handover { id, parent: @parent, errand: @errand }
}

fn all_handovers(handovers: Handovers) -> List<Handover> {
  claim result.all_distinct(handover => handover.id)
  claim every handover: Handover {
    result.has(handover)
      == (handovers.row(handover.id) is some(saved)
        and saved.parent == handover.parent
        and saved.errand == handover.errand)
  }

  handovers.all().map(row => row.value().with_id(row.key()))
}

fn SavedSighting.with_id(self, id: Str) -> Sighting {
  Sighting { id, parent: @parent, seat: @seat, spot: @spot, at: @at }
}

fn all_sightings(sightings: Sightings) -> List<Sighting> {
  claim result.all_distinct(sighting => sighting.id)
  claim every it: Sighting {
    result.has(it)
      == (sightings.row(it.id)
        == SavedSighting { parent: it.parent, seat: it.seat, spot: it.spot, at: it.at })
  }

  sightings.all().map(row => row.value().with_id(row.key()))
}

fn State.rides_on(self, date: Date) -> List<Ride> {
  @rides.all_with_key(it => it.date, date).to_list().map(((id, saved)) => saved.with_id(id))
}

pub spec fn State.has_room_for(self, id: Text, driver: Text, plan: Plan) -> Bool {
  every other_id: Text {
    if other_id != id and @rides.row(other_id) is some(other) {
      can_both_happen(driver, plan, other.driver, other.plan)
    }
  }
}

pub spec fn State.has_rows_for(self, plan: Plan) -> Bool {
  @cars.row(plan.car) is not none
    and plan.riders.all(rider => @children.row(rider.child) is not none)
    and plan.seats.all(chosen => @seats.row(chosen.seat) is not none)
    and every id: Text {
      if plan.names_home(id) { @homes.row(id) is not none }
    }
}

fn State.first_clash(self, ride: Ride) -> Ride? {
  claim (result is none) == @has_room_for(ride.id, ride.driver, ride.plan)

  @rides_on(ride.plan.date)
    .first_where(other => other.id != ride.id and clash(ride, other) is not none)
}

// The plan from one Monday until another, or else to its end. Each week goes by who needs a booster
// as it ends.
fn State.schedule_from(self, monday: Date, until: Date?) -> Schedule {
  spec whole = @plan_inputs().whole_schedule()
  claim result.has_no_repeats() and result.needs == whole.needs
  claim every end: Date {
    identical(result.needs.value.before(end), @needs_before(end))
  }

  claim result.rides == whole.rides.filter(ride => is_between(ride.plan.date, monday, until))
  claim every ride in result.rides {
    every found: Whereabouts { result.leads_to(ride, found) == whole.leads_to(ride, found) }
  }

  @plan_inputs().whole_schedule().between(monday, until)
}

fn PlanInputs.whole_schedule(self) -> Schedule {
  claim result.opening.is_empty()
    and result.has_no_repeats()
    and result.sticky_spots == @sticky_spots
  claim every start: Start {
    result.starts.has(start) == (@starts.row((start.monday, start.seat))?.spot == start.spot)
  }

  claim every ride: Ride {
    result.rides.has(ride)
      == (@rides.row(ride.id) is some(saved)
        and saved.driver == ride.driver
        and saved.plan == ride.plan)
  }

  claim has_moves(result, @handovers, @sightings)
  claim every seat: Text { result.removals.get(seat) == @removals.row(seat)?.at }
  claim every id: Text {
    result.needs.value.current.has(id)
      == (@children.row(id) is some(child) and child.details.needs_booster)
  }

  Schedule {
    starts: @starts.all()
      .to_list()
      .map((((monday, seat), saved)) => Start { monday, seat, spot: saved.spot }),
    rides: all_rides(@rides),
    handovers: all_handovers(@handovers),
    sightings: all_sightings(@sightings),
    removals: Map.of(@removals.all().to_list(), ((seat, saved)) => (copy seat, saved.at)),
    needs: Flat(@needs()),
    sticky_spots: @sticky_spots,
  }
}

spec fn has_moves(schedule: Schedule, handovers: Handovers, sightings: Sightings) -> Bool {
  (every it: Handover {
    schedule.handovers.has(it)
      == (handovers.row(it.id) == SavedHandover { parent: it.parent, errand: it.errand })
  })
    and every it: Sighting {
      schedule.sightings.has(it)
        == (sightings.row(it.id)
          == SavedSighting { parent: it.parent, seat: it.seat, spot: it.spot, at: it.at })
    }
}

fn PlanInputs.needs(self) -> Needs {
  Needs { current: needing_boosters(@children), past: all_past_needs(@past_needs) }
}

fn needing_boosters(children: Children) -> List<Text> {
  claim every id: Text {
    result.has(id) == (children.row(id) is some(child) and child.details.needs_booster)
  }

  entries(children).filter(it => it.details.needs_booster).map(it => it.id)
}

fn all_past_needs(past_needs: NeedsByWeek) -> List<NeedsBefore> {
  claim every row in result { past_needs.row(row.monday)?.children == row.children }
  claim every monday: Date {
    past_needs.row(monday) is none or result.any(row => row.monday == monday)
  }

  past_needs.all().map(row => NeedsBefore { monday: row.key(), children: row.value().children })
}

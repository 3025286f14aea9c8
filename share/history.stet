// Where a booster is as a ride starts, as the claims state it. None of this runs.
part of tracing

// That's true of a schedule from the server's tables.
pub spec fn Schedule.has_no_repeats(self) -> Bool {
  @rides.all_distinct(ride => ride.id)
    and @handovers.all_distinct(handover => handover.id)
    and @sightings.all_distinct(sighting => sighting.id)
    and @starts.all_distinct(start => (start.monday, start.seat))
}

// Whether `found` is where all that comes before this ride leaves the boosters.
pub spec fn Schedule.leads_to(self, ride: Ride, found: Whereabouts) -> Bool {
  traced = followed(@tracer(), @opening, in_order(@events_before(:ride(ride))))
  every seat: SeatId {
    found.get(seat) == unless_removed(traced.get(seat), @removals.get(seat), ride.plan.start())
  }
}

// The same for a handover's booster.
pub spec fn Schedule.position_for(self, handover: Handover) -> Position? {
  seat = handover.errand.seat
  traced = followed(@tracer(), @opening, in_order(@events_before(:handover(handover))))
  unless_removed(traced.get(seat), @removals.get(seat), handover.errand.at())
}

// A ride that has begun finds every booster just where it would have without the removal.
pub proof fn removal_spares_begun_rides(
  before: Schedule,
  after: Schedule,
  seat: SeatId,
  ride: Ride,
) {
  require identical(after, Schedule { ..before, removals: after.removals })
  require every other: SeatId {
    other == seat or after.removals.get(other) == before.removals.get(other)
  }

  require not before.removals.has(seat)
  require after.removals.get(seat) is some(at) and ride.plan.start() <= at
  claim every found: Whereabouts { after.leads_to(ride, found) == before.leads_to(ride, found) }

  earlier = in_order(before.events_before(:ride(ride)))
  later_removals_change_nothing(
    before.tracer(),
    after.tracer(),
    before.opening,
    earlier,
    ride.plan.start(),
  )
}

// Nothing that's planned, canceled or seen from `now` on changes where a ride that has begun finds
// any booster.
pub proof fn later_moves_spare_begun_rides(
  before: Schedule,
  after: Schedule,
  now: SchoolTime,
  ride: Ride,
) {
  require before.has_no_repeats() and after.has_no_repeats() and ride.plan.start() <= now
  require identical((after.opening, after.tracer()), (before.opening, before.tracer()))
  require every it: Start { after.starts.has(it) == before.starts.has(it) }
  require every it: Ride {
    it.plan.start() > now or after.rides.has(it) == before.rides.has(it)
  }

  require every it: Handover {
    it.errand.at() > now or after.handovers.has(it) == before.handovers.has(it)
  }

  require every it: Sighting {
    it.at >= now or after.sightings.has(it) == before.sightings.has(it)
  }

  claim every found: Whereabouts { after.leads_to(ride, found) == before.leads_to(ride, found) }

  has_no_ties(before)
  events_are_the_listed(before)
  events_are_the_listed(after)
  orders_agree(before.events_before(:ride(ride)), after.events_before(:ride(ride)))
}

// The editor also traces drafts, which may end before they leave.
pub spec fn Schedule.rides_take_time(self) -> Bool {
  every ride in @rides { ride.plan.start() < ride.plan.end() }
}

pub spec fn never_share_a_booster(trips: [Trip]) -> Bool {
  every later in 0..trips.size {
    every earlier in 0..later {
      every found in trips[earlier].found_seats {
        not trips[earlier].has_aboard(found.seat)
          or not trips[later].finds(found.seat)
          or trips[earlier].ride.plan.end() <= trips[later].ride.plan.start()
      }
    }
  }
}

pub spec fn is_between(date: Date, monday: Date, until: Date?) -> Bool {
  monday <= date and if until is some(end) { date < end }
}

spec fn Schedule.all_events(self) -> [Event] {
  @starts.map(start => Event.start(start))
    + @handovers.map(handover => Event.handover(handover))
    + @rides.map(ride => Event.ride(ride))
    + @sightings.map(sighting => Event.sighting(sighting))
}

spec fn Schedule.events_before(self, event: Event) -> [Event] {
  @all_events().filter(other => comes_before(other, event))
}

// ## The order

spec fn comes_before(a: Event, b: Event) -> Bool { place_in_line(a) < place_in_line(b) }

spec fn place_in_line(event: Event) -> (SchoolTime, Int, Text) {
  match event {
    :start(start) => (start.monday.start_of_day(), 0, start.seat)
    :handover(handover) => (handover.errand.date.at(handover.errand.time), 1, handover.id)
    :ride(ride) => (ride.plan.start(), 2, ride.id)
    :sighting(sighting) => (sighting.at, 3, sighting.id)
  }
}

spec fn in_order(events: [Event]) -> [Event] {
  claim every event in result { events.has(event) }
  claim result.strictly_sorted(comes_before)

  last = events.last() else return []
  rest = in_order(events[..events.size - 1])
  rest.filter(it => comes_before(it, last)) + [last] + rest.filter(it => comes_before(last, it))
}

// ## One event at a time

// `moved` says what each event does, and `apply` claims to do just that.
spec fn followed(tracer: Tracer, opening: Whereabouts, events: [Event]) -> Whereabouts {
  last = events.last() else return opening
  before = followed(tracer, opening, events[..events.size - 1])
  apply(before, last, tracer.sticky_spots, passed_by(tracer, before, last))
}

// The boosters that a ride finds, but that its driver's list doesn't pick up.
spec fn passed_by(tracer: Tracer, before: Whereabouts, event: Event) -> [SeatId] {
  :ride(ride) = event else return []
  if not has_one_already_there(ride.plan, before) { return [] }
  needs = tracer.needs.for_ride(ride)
  Trip(ride, tracer.after_removals(before, ride.plan.start()), needs).left_waiting
}

// A ride that leaves at the very moment of a removal has begun by then, and keeps the booster.
spec fn is_removed(removal: SchoolTime?, moment: SchoolTime) -> Bool {
  removal is some(at) and at < moment
}

spec fn unless_removed(position: Position?, removal: SchoolTime?, moment: SchoolTime) -> Position? {
  if position is not none and removal is some(at) and at < moment {
    Position { spot: :out_of_use, since: at }
  } else {
    position
  }
}

// A booster only moves when the organizer gives it a start, a handover finds it, a ride takes it,
// or a parent says where it is. Only a start brings it back from being out of use, and only a
// sighting from being missing.
spec fn moved(
  position: Position?,
  seat: SeatId,
  event: Event,
  spots_stick: Bool,
  left_waiting: [SeatId],
) -> Position? {
  stuck_at = if spots_stick { position?.spot } else { none }
  match event {
    :start(start) if stuck_at == Spot.missing and start.spot is not :out_of_use => position
    :sighting(_) if stuck_at == Spot.out_of_use => position
    :ride(_) if left_waiting.has(seat) => position
    :start(start) if start.seat == seat => Position {
      spot: start.spot,
      since: start.monday.start_of_day(),
    }
    :handover(handover) if handover.errand.seat == seat and is_waiting(position, handover.errand) =>
      handed_over(handover)
    :ride(ride) if position is some(it) and is_found(ride.plan, seat, it) => dropped_off(ride, seat)
    :sighting(sighting) if sighting.seat == seat => as_sighted(position, sighting)
    else => position
  }
}

spec fn dropped_off(ride: Ride, seat: SeatId) -> Position {
  Position { spot: ending_spot(ride.plan, seat), since: ride.plan.end(), left_by: ride.driver }
}

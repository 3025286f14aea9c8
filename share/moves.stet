// The rides, the handovers and the sightings as one list, for the screens to draw. No rule depends
// on it.
part of tracing

pub type Move = ride(Trip) | handover(Attempt) | sighting(Sighting, counts: Bool)

pub fn Move.id(self) -> Text {
  match self {
    :ride(trip) => trip.ride.id
    :handover(attempt) => attempt.handover.id
    :sighting(sighting, _) => sighting.id
  }
}

pub fn Move.parent(self) -> ParentId {
  match self {
    :ride(trip) => trip.ride.driver
    :handover(attempt) => attempt.handover.parent
    :sighting(sighting, _) => sighting.parent
  }
}

pub fn Move.at(self) -> SchoolTime {
  match self {
    :ride(trip) => trip.ride.plan.start()
    :handover(attempt) => attempt.handover.errand.at()
    :sighting(sighting, _) => sighting.at
  }
}

// Whether it has a say in where that booster is.
pub fn Move.shifts(self, seat: Str) -> Bool {
  match self {
    :ride(trip) => trip.has_aboard(seat)
    :handover(attempt) => attempt.handover.errand.seat == seat and not attempt.misses()
    :sighting(sighting, counts) => sighting.seat == seat and counts
  }
}

// The trips, the attempts and the sightings, in the order that they count.
pub fn Schedule.moves(self) -> List<Move> {
  tracer = @tracer()
  var moves = List<Move>()
  _ = tracer.walk(@opening, @events(), (_, event, whereabouts) => match event {
    :start(_) => {}
    :handover(handover) => moves.push(:handover(tracer.attempt(whereabouts, handover)))
    :ride(ride) => moves.push(:ride(tracer.trip(whereabouts, ride)))
    :sighting(seen) => moves.push(:sighting(seen, event.counts(whereabouts, @sticky_spots)))
  })

  moves
}

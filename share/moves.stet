// The rides, the handovers and the sightings as one list, for the screens to draw. No rule depends
// on it.
part of tracing

pub type Move = ride(Trip) | handover(Attempt) | sighting(Sighting, counts: Bool)

pub fn Move.id(self) -> Text {
  match self {
    :ride(trip) => trip.ride.id
    :handover(attempt) => attempt.handover.id
    :sighting(sighting, _) => sighting.id
  }
}

pub fn Move.parent(self) -> ParentId {
  match self {
    :ride(trip) => trip.ride.driver
    :handover(attempt) => attempt.handover.parent
    :sighting(sighting, _) => sighting.parent
  }
}

pub fn Move.at(self) -> SchoolTime {
  match self {
    :ride(trip) => trip.ride.plan.start()
    :handover(attempt) => attempt.handover.errand.at()
    :sighting(sighting, _) => sighting.at
  }
}

// Whether it has a say in where that booster is.
pub fn Move.shifts(self, seat: Str) -> Bool {
  match self {
    :ride(trip) => trip.has_aboard(seat)
    :handover(attempt) => attempt.handover.errand.seat == seat and not attempt.misses()
    :sighting(sighting, counts) => sighting.seat == seat and counts
  }
}

// The trips, the attempts and the sightings, in the order that they count.
pub fn Schedule.moves(self) -> List<Move> {
  trips = Map.of(@trips(), trip => (copy trip.ride.id, copy trip))
  attempts = Map.of(@attempts(), attempt => (copy attempt.handover.id, copy attempt))
  terms = @terms()
  var whereabouts = copy @opening, moves = List<Move>()
  for event in @events() {
    match event {
      :start(_) => {}
      :handover(handover) => moves.push(:handover(attempts[handover.id]))
      :ride(ride) => moves.push(:ride(trips[ride.id]))
      :sighting(sighting) =>
        moves.push(:sighting(sighting, event.counts(whereabouts, @sticky_spots)))
    }

    whereabouts = terms.follow(whereabouts, event)
  }

  moves
}

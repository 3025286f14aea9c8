// Trying a change before it's saved. A form changes its copy of the schedule, traces that too, and
// compares the trips.
part of tracing

pub fn Schedule.without(self, ride_id: Str) -> Schedule {
  Schedule { ..self, rides: @rides.filter(ride => ride.id != ride_id) }
}

// Adds the ride, or replaces the one that has its id.
pub fn Schedule.including(self, ride: Ride) -> Schedule {
  var changed = @without(ride.id)
  changed.rides.push(ride)
  changed
}

pub fn Schedule.with_handover(self, handover: Handover) -> Schedule {
  Schedule { ..self, handovers: @handovers + [copy handover] }
}

pub fn Schedule.without_handover(self, id: Str) -> Schedule {
  Schedule { ..self, handovers: @handovers.filter(handover => handover.id != id) }
}

pub fn Schedule.with_sighting(self, sighting: Sighting) -> Schedule {
  Schedule { ..self, sightings: @sightings + [copy sighting] }
}

// With no `spot`, the booster starts that week where the one before left it.
pub fn Schedule.starting(self, seat: Str, monday: Date, spot: Spot?) -> Schedule {
  var starts = @starts.filter(start => start.seat != seat or start.monday != monday)
  if spot is some(chosen) { starts.push(Start { monday, seat, spot: chosen }) }
  Schedule { ..self, starts }
}

// The trips in `after` on which more children are without a booster than in `before`.
pub fn left_short(before: [Trip], after: [Trip]) -> List<Trip> {
  // The editor warns of every ride that gets shorter, and of no other.
  claim every trip in result { after.has(trip) }
  claim if before.all_distinct(trip => trip.ride.id) {
    every trip in after {
      result.has(trip)
        == (not trip.is_ready() and every was in before {
          was.ride.id != trip.ride.id or was.unseated.size < trip.unseated.size
        })
    }
  }

  shortfalls = Map.of(before, trip => (copy trip.ride.id, trip.unseated.size))
  after.filter(trip => trip.unseated.size > (shortfalls.get(trip.ride.id) else 0))
}

// The trips in `after` that are ready, and were short in `before`.
pub fn made_ready(before: [Trip], after: [Trip]) -> List<Trip> {
  were_short = Set.of(before.filter(trip => not trip.is_ready()).map(trip => trip.ride.id))
  after.filter(trip => trip.is_ready() and were_short.has(trip.ride.id))
}

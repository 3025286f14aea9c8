// A driver's list: what to pick up and leave at each stop.
import ./ride { Plan, Rider }
import ./roster { ChildId, PlaceId, SeatId }
import ./trip { are_separate, FoundSeat, Trip }

// An extra stop isn't on the route, and is made only to leave a booster.
pub data Stop {
  place: PlaceId,
  is_extra: Bool = false,
  collect: List<SeatId> = [],
  get_in: List<ChildId> = [],
  get_out: List<ChildId> = [],
  leave: List<SeatId> = [],
}

// `keep` has the boosters that are still in the car at the end.
pub data Itinerary { already_aboard: List<SeatId> = [], stops: List<Stop>, keep: List<SeatId> = [] }

pub fn Itinerary.new(trip: Trip) -> Itinerary {
  claim result.lets_each_child_out(trip.ride.plan)

  // A booster is on the road with a driver just if their list has it.
  claim every seat: SeatId { result.takes_along(seat) == trip.has_aboard(seat) }

  // The first condition is true of any Trip, and the second of any ride that can be saved.
  claim if are_separate(trip.seating) and trip.ride.plan.riders.all_distinct(it => it.child) {
    result.never_unseats_a_child(trip)
  }

  plan = trip.ride.plan
  var itinerary = Itinerary { stops: trip.route.map(place => Stop { place }) }
  for done, rider in plan.riders {
    invariant every earlier in plan.riders[..done] { itinerary.lets_out(plan, earlier) }

    itinerary.stops[plan.boards_at(rider)].get_in.push(rider.child)
    itinerary.stops[plan.gets_out_at(rider)].get_out.push(rider.child)
  }

  for done, found in trip.found_seats {
    invariant every seat: SeatId {
      itinerary.takes_along(seat)
        == (trip.found_seats[..done].any(it => it.seat == seat) and not trip.left_waiting.has(seat))
    }

    invariant if are_separate(trip.seating) and plan.riders.all_distinct(it => it.child) {
      itinerary.never_unseats_a_child(trip)
    }

    if not trip.left_waiting.has(found.seat) { itinerary.add_booster(trip, found) }
  }

  itinerary
}

fn Itinerary.add_booster(edit self, trip: Trip, found: FoundSeat) {
  match found.at_stop {
    some(stop) => @stops[stop].collect.push(found.seat)
    none => @already_aboard.push(found.seat)
  }

  place = trip.ride.plan.destination(found.seat) else return @keep.push(found.seat)
  for stop in free_from(trip, found)..@stops.size {
    if @stops[stop].place == place { return @stops[stop].leave.push(found.seat) }
  }

  @stops.push(Stop { place, is_extra: true, leave: [copy found.seat] })
}

// The first stop at which the booster is in the car, and no child is going to need it.
fn free_from(trip: Trip, found: FoundSeat) -> Int {
  plan = trip.ride.plan
  sitter = plan.riders.first_where(rider => trip.seating.get(rider.child) == found.seat)
  if sitter is some(rider) { plan.gets_out_at(rider) } else { found.at_stop else 0 }
}

// ## The rule, as the claims state it

spec fn Itinerary.takes_along(self, seat: SeatId) -> Bool {
  @already_aboard.has(seat) or any stop in @stops { stop.collect.has(seat) }
}

spec fn Itinerary.lets_out(self, plan: Plan, rider: Rider) -> Bool {
  @stops.get(plan.gets_out_at(rider)) is some(stop) and stop.get_out.has(rider.child)
}

spec fn Itinerary.lets_each_child_out(self, plan: Plan) -> Bool {
  every rider in plan.riders { @lets_out(plan, rider) }
}

// No booster is left before the stop where the child who sits in it gets out.
spec fn Itinerary.never_unseats_a_child(self, trip: Trip) -> Bool {
  every at, stop in @stops {
    every rider in trip.ride.plan.riders {
      if trip.seating.get(rider.child) is some(seat) and stop.leave.has(seat) {
        trip.ride.plan.gets_out_at(rider) <= at
      }
    }
  }
}

// What happens to the boosters on one ride, given where they are when it starts.
import ./ride { Plan, Ride, Rider, SchoolTime, SeatPlan }
import ./roster { CarId, ChildId, is_listed, ParentId, PlaceId, Roster, SeatId }

// Only a start or a removal puts a booster out of use, and only a sighting says that it's missing.
pub type Spot = at(PlaceId) | in_car(CarId) | out_of_use | missing

pub fn Spot.is_somewhere(self) -> Bool { self is :at(_) | :in_car(_) }

pub fn Spot.is_listed_in(self, lists: Roster) -> Bool {
  match self {
    :at(place) => lists.has_place(place)
    :in_car(car) => is_listed(lists.cars, car)
    :out_of_use | :missing => true
  }
}

// Until `since`, the booster is still out on a ride, and from then on it's at `spot`. `left_by` is
// that ride's driver. With neither that nor `placed`, the organizer put it there.
pub data Position {
  spot: Spot,
  since: SchoolTime,
  left_by: ParentId? = none,
  placed: Placement? = none,
}

// Who put a booster where it is, and when, if it wasn't by a ride or a start.
pub data Placement { how: Means, by: ParentId, at: SchoolTime }
pub type Means = handover | sighting

pub type Whereabouts = Map<SeatId, Position>

// A booster that a ride finds, whether or not it comes aboard. `at_stop` is none if it's already in
// the car.
pub data FoundSeat { key seat: SeatId, at_stop: Int? }

pub data Trip {
  ride: Ride,
  route: List<PlaceId>,
  before: Whereabouts,
  found_seats: List<FoundSeat>,
  seating: Map<ChildId, SeatId>,
  unseated: List<ChildId>,     // those who need a booster and have none
  left_waiting: List<SeatId>,  // those that are found, but not picked up
}

pub fn Trip.new(ride: Ride, before: Whereabouts, needs_booster: [ChildId]) -> Trip {
  // A ride is ready just when each child who needs a booster has been given one.
  claim result.is_ready() == every rider in ride.plan.riders {
    not needs_booster.has(rider.child) or result.seating.has(rider.child)
  }

  claim result.unseated.size == ride.plan.riders.count(
    rider => needs_booster.has(rider.child) and not result.seating.has(rider.child)
  )

  claim are_separate(result.seating)

  // That booster is really there when the child gets in.
  claim every child, seat in result.seating {
    any rider in ride.plan.riders {
      rider.child == child and is_at_hand(ride.plan, before, seat, rider)
    }
  }

  // Whatever the route, no child relies on a booster that's in another car, is out of use or
  // missing, or is somewhere that the car only reaches once everyone has got in.
  claim every _, seat in result.seating {
    before.get(seat) is some(position) and match position.spot {
      :in_car(car) => car == ride.plan.car
      :at(place) => ride.plan.picks_up_at(place)
      :out_of_use | :missing => false
    }
  }

  // No child is left without while a booster that they could have used goes empty.
  claim every rider in ride.plan.riders {
    every seat, _ in before {
      if needs_booster.has(rider.child) and is_at_hand(ride.plan, before, seat, rider) {
        result.seating.has(rider.child) or is_taken(result.seating, seat)
      }
    }
  }

  // Each booster that it finds comes aboard, unless it's to be left where it's waiting and no child
  // sits in it. So every child's does.
  claim identical((result.ride, result.before), (ride, before))
  claim every seat: SeatId {
    result.finds(seat) == (before.get(seat) is some(it) and is_found(ride.plan, seat, it))
  }

  claim every seat: SeatId {
    is_there = before.get(seat)?.spot is some(:at(place)) and ride.plan.destination(seat) == place
    result.left_waiting.has(seat)
      == (result.finds(seat) and is_there and not is_taken(result.seating, seat))
  }

  claim every _, seat in result.seating { result.has_aboard(seat) }

  found_seats = find_seats(ride.plan, before)
  in_need = ride.plan.riders.filter(rider => needs_booster.has(rider.child))
  seating = seat_children(ride.plan, in_need, found_seats)
  unseated = in_need.filter(rider => not seating.has(rider.child)).map(rider => rider.child)

  // There's no point in carrying an empty booster round to where it already is.
  left_waiting = found_seats.map(found => found.seat).filter(seat => {
    is_already_there(ride.plan, before, seat) and not seating.any((_, taken) => taken == seat)
  })

  Trip { ride, route: ride.plan.route(), before, found_seats, seating, unseated, left_waiting }
}

pub fn Trip.is_ready(self) -> Bool { @unseated.is_empty() }
pub fn Trip.finds(self, seat: Str) -> Bool { @found_seats.any(found => found.seat == seat) }

pub fn Trip.has_aboard(self, seat: Str) -> Bool { @finds(seat) and not @left_waiting.has(seat) }

// The boosters that the driver chose, but won't find.
pub fn Trip.chosen_but_not_found(self) -> List<SeatId> {
  @ride.plan.seats.map(chosen => chosen.seat).filter(seat => not @finds(seat))
}

// The boosters that the driver didn't choose, but which a child who has none would find waiting.
pub fn Trip.seats_that_would_help(self) -> List<SeatId> {
  riders = @ride.plan.riders.filter(rider => @unseated.has(rider.child))
  @before.keys().filter(seat => {
    var plan = copy @ride.plan
    plan.seats.push(SeatPlan { seat })
    found = find_seat(plan, seat, @before.get(seat) else return false) else return false
    not @finds(seat) and riders.any(rider => is_found_in_time(plan, found, rider))
  })
}

pub fn Trip.child_in(self, seat: Str) -> ChildId? {
  @seating.keys().first_where(child => @seating.get(child) == seat)
}

// ## The rule, as the claims state it

pub spec fn are_separate(seating: Map<ChildId, SeatId>) -> Bool {
  every a, a_seat in seating {
    every b, b_seat in seating { a == b or a_seat != b_seat }
  }
}

spec fn is_taken(seating: Map<ChildId, SeatId>, seat: SeatId) -> Bool {
  any _, taken in seating { taken == seat }
}

// The booster isn't out on another ride. It's already in this car, or else the driver has chosen
// it, and it's waiting at the child's pickup or at a stop before that.
spec fn is_at_hand(plan: Plan, before: Whereabouts, seat: SeatId, rider: Rider) -> Bool {
  position = before.get(seat) else return false
  position.since <= plan.start() and match position.spot {
    :in_car(car) => car == plan.car
    :at(place) =>
      plan.takes(seat) and plan.route().find(place) is some(stop) and stop <= plan.boards_at(rider)
    :out_of_use | :missing => false
  }
}

// ## Finding the boosters

fn find_seats(plan: Plan, before: Whereabouts) -> List<FoundSeat> {
  claim every found in result {
    before.get(found.seat) is some(position)
      and is_found(plan, found.seat, position)
      and found.at_stop == stop_for(plan, position)
  }

  claim every seat, position in before {
    if is_found(plan, seat, position) {
      any found in result {
        found.seat == seat and found.at_stop == stop_for(plan, position)
      }
    }
  }

  before.keys().filter_map(seat => find_seat(plan, seat, try before.get(seat)))
}

spec fn stop_for(plan: Plan, position: Position) -> Int? {
  if position.spot is :at(place) { plan.route().find(place) } else { none }
}

fn find_seat(plan: Plan, seat: Str, position: Position) -> FoundSeat? {
  if position.since > plan.start() { return none }
  match position.spot {
    :in_car(car) if car == plan.car => FoundSeat { seat, at_stop: none }
    :at(place) if plan.takes(seat) => FoundSeat { seat, at_stop: try plan.route().find(place) }
    else => none
  }
}

// Whether the booster is waiting at the very place where the driver is to leave it.
fn is_already_there(plan: Plan, before: Whereabouts, seat: Str) -> Bool {
  before.get(seat) is some(it) and it.spot is :at(place) and plan.destination(seat) == place
}

pub fn has_one_already_there(plan: Plan, before: Whereabouts) -> Bool {
  plan.seats.any(chosen => is_already_there(plan, before, chosen.seat))
}

// ## Seating the children

// Whoever gets in first chooses first. Any booster that they could use would also suit those who
// get in later, so no choice can cost another child their seat.
fn seat_children(plan: Plan, riders: [Rider], found_seats: [FoundSeat]) -> Map<ChildId, SeatId> {
  claim every rider in riders { had_their_pick(plan, rider, found_seats, result) }
  claim are_separate(result) and uses_only(plan, riders, found_seats, result)

  var seating = Map<ChildId, SeatId>()
  in_order = riders.sorted_by(rider => (plan.boards_at(rider), plan.gets_out_at(rider)))
  for done, rider in in_order {
    invariant every earlier in in_order[..done] {
      had_their_pick(plan, earlier, found_seats, seating)
    }

    invariant are_separate(seating) and uses_only(plan, riders, found_seats, seating)

    if seating.has(rider.child) { continue }
    taken = seating.values()
    free = found_seats.filter(
      found => is_found_in_time(plan, found, rider) and not taken.has(found.seat)
    )
    best = free.min_by(found => bother(plan, found, rider, riders)) else continue
    seating[rider.child] = best.seat
  }

  seating
}

spec fn had_their_pick(
  plan: Plan,
  rider: Rider,
  found_seats: [FoundSeat],
  seating: Map<ChildId, SeatId>,
) -> Bool {
  seating.has(rider.child) or every found in found_seats {
    not comes_in_time(plan, found, rider) or is_taken(seating, found.seat)
  }
}

spec fn uses_only(
  plan: Plan,
  riders: [Rider],
  found_seats: [FoundSeat],
  seating: Map<ChildId, SeatId>,
) -> Bool {
  every child, seat in seating {
    any rider in riders {
      rider.child == child
        and any found in found_seats { found.seat == seat and comes_in_time(plan, found, rider) }
    }
  }
}

spec fn comes_in_time(plan: Plan, found: FoundSeat, rider: Rider) -> Bool {
  (found.at_stop else 0) <= plan.boards_at(rider)
}

fn is_found_in_time(plan: Plan, found: FoundSeat, rider: Rider) -> Bool {
  (found.at_stop else 0) <= plan.boards_at(rider)
}

// Ranks a child's choices. The worst is a booster whose destination comes before theirs, since the
// driver would have to go back, and the next worst is one that's going home with another of
// `riders`. The best gets out with the child, and then got in with them.
fn bother(plan: Plan, found: FoundSeat, rider: Rider, riders: [Rider]) -> (Bool, Bool, Int, Int) {
  (route, gets_out) = (plan.route(), plan.gets_out_at(rider))
  left_at = route.find_last_where(place => plan.destination(found.seat) == place) else route.size
  is_for_another = left_at != gets_out and riders.any(other => plan.gets_out_at(other) == left_at)
  (left_at < gets_out, is_for_another, left_at, -(found.at_stop else -1))
}

// ## Where the boosters end up

pub fn drive(edit whereabouts: Whereabouts, ride: Ride, left_waiting: [SeatId]) {
  // No booster appears or vanishes.
  claim every seat: SeatId { whereabouts.has(seat) == (old whereabouts).has(seat) }

  // One that the ride takes ends where its driver said, once the ride is over. The rest don't move.
  claim every seat, position in old whereabouts {
    whereabouts.get(seat)
      == if is_found(ride.plan, seat, position) and not left_waiting.has(seat) {
        Position {
          spot: ending_spot(ride.plan, seat),
          since: ride.plan.end(),
          left_by: ride.driver,
        }
      } else {
        position
      }
  }

  for seat, edit position in whereabouts {
    if find_seat(ride.plan, seat, position) is none or left_waiting.has(seat) { continue }
    position = Position {
      spot: ending_spot(ride.plan, seat),
      since: ride.plan.end(),
      left_by: ride.driver,
    }
  }
}

pub fn ending_spot(plan: Plan, seat: Str) -> Spot {
  if plan.destination(seat) is some(place) { :at(place) } else { :in_car(plan.car) }
}

pub spec fn is_found(plan: Plan, seat: SeatId, position: Position) -> Bool {
  is_on_route = position.spot is :at(place) and plan.route().has(place)
  position.since <= plan.start()
    and (position.spot == :in_car(plan.car) or (is_on_route and plan.takes(seat)))
}

// Follows the boosters through a series of rides. The server does this to flag rides, and the page
// to draw the week and to try out a change before it's saved.
import time { Date }
import ./ride { Ride, SchoolTime }
import ./roster { ChildId, SeatId }
import ./trip { drive, Position, Spot, Trip, Whereabouts }

// The organizer's word on where a booster starts a week, whatever the earlier rides did with it.
pub data Start { monday: Date, seat: SeatId, spot: Spot }

// `opening` is where the earlier weeks left each booster. The lists may be in any order.
pub data Schedule {
  opening: Whereabouts = Map(),
  starts: List<Start> = [],
  rides: List<Ride> = [],
  needs_booster: List<ChildId> = [],
}

type Event = start(Start) | ride(Ride)

fn Event.time(self) -> SchoolTime {
  match self {
    :start(start) => start.monday.start_of_day()
    :ride(ride) => ride.plan.start()
  }
}

// A week's starts come before its rides. Ids go up over time, so of two rides that leave together,
// the one that was planned first comes first.
fn Schedule.events(self) -> List<Event> {
  starts = @starts.map(start => Event.start(start))
  rides = @rides.sorted_by(ride => ride.id[..]).map(ride => Event.ride(ride))
  (starts + rides).sorted_by(event => event.time())
}

fn apply(edit whereabouts: Whereabouts, event: Event) {
  match event {
    :start(start) => whereabouts[start.seat] = Position { spot: start.spot, since: event.time() }
    :ride(ride) => drive(edit whereabouts, ride)
  }
}

// Gives a trip for each ride, in the order that they leave.
pub fn Schedule.trips(self) -> List<Trip> {
  var whereabouts = copy @opening, trips = List<Trip>()
  for event in @events() {
    if event is :ride(ride) { trips.push(Trip(ride, whereabouts, @needs_booster)) }
    apply(edit whereabouts, event)
  }

  trips
}

// Where the boosters are, or are being driven to. A ride that leaves at `moment` hasn't moved any.
pub fn Schedule.whereabouts_at(self, moment: SchoolTime) -> Whereabouts {
  var whereabouts = copy @opening
  for event in @events() {
    has_happened = if event is :start(_) { event.time() <= moment } else { event.time() < moment }
    if has_happened { apply(edit whereabouts, event) }
  }

  whereabouts
}

pub fn Schedule.final_whereabouts(self) -> Whereabouts {
  var whereabouts = copy @opening
  for event in @events() { apply(edit whereabouts, event) }
  whereabouts
}

// The organizer's word for that week, if they've given one.
pub fn Schedule.start_of(self, seat: Str, monday: Date) -> Spot? {
  @starts.first_where(start => start.seat == seat and start.monday == monday)?.spot
}

// ## Trying a change

pub fn Schedule.without(self, ride_id: Str) -> Schedule {
  Schedule { ..self, rides: @rides.filter(ride => ride.id != ride_id) }
}

// Adds the ride, or replaces the one that has its id.
pub fn Schedule.including(self, ride: Ride) -> Schedule {
  var changed = @without(ride.id)
  changed.rides.push(ride)
  changed
}

// With no `spot`, the booster starts that week where the one before left it.
pub fn Schedule.starting(self, seat: Str, monday: Date, spot: Spot?) -> Schedule {
  var starts = @starts.filter(start => start.seat != seat or start.monday != monday)
  if spot is some(chosen) { starts.push(Start { monday, seat, spot: chosen }) }
  Schedule { ..self, starts }
}

// The trips in `after` on which more children are without a booster than in `before`.
pub fn left_short(before: [Trip], after: [Trip]) -> List<Trip> {
  shortfalls = Map.of(before, trip => (copy trip.ride.id, trip.unseated.size))
  after.filter(trip => trip.unseated.size > (shortfalls.get(trip.ride.id) else 0))
}

// What the forms fill in for a parent. They can change any of it.
import time { Date, TimeOfDay }
import ./outlook { Outlook }
import ./reasons { seats_named }
import ./ride { Direction, Plan, Ride, SchoolTime, SeatPlan }
import ./roster { Car, ChildId, Entry, listed, Roster, SeatId }
import ./trip { Spot, Trip }

pub fn cars_of(outlook: Outlook) -> List<Entry<Car>> {
  listed(outlook.lists.cars).filter(car => car.details.drivers.has(outlook.me))
}

pub fn first_plan(outlook: Outlook, date: Date?, direction: Direction) -> Plan {
  (leaves, arrives) = usual_hours(outlook, direction)
  car = cars_of(outlook).first()?.id else ""
  Plan { date: date else next_school_day(outlook, leaves), direction, leaves, arrives, car }
}

// Goes by the driver's newest ride in that direction, or else by anyone's.
pub fn usual_hours(outlook: Outlook, direction: Direction) -> (TimeOfDay, TimeOfDay) {
  similar = outlook.schedule.rides.filter(ride => ride.plan.direction == direction)
  if similar.max_by(ride => (ride.driver == outlook.me, ride.id[..])) is some(ride) {
    return (ride.plan.leaves, ride.plan.arrives)
  }

  hour = if direction is :to_school { 8 } else { 15 }
  leaves = TimeOfDay { hour, minute: 0, second: 0, ms: 0 }
  (leaves, leaves.plus(30m))
}

fn next_school_day(outlook: Outlook, leaves: TimeOfDay) -> Date {
  today = outlook.today()
  soon = today.through(today.plus_days(3) else today)
  soon.first_where(day => day.weekday() <= 5 and day.at(leaves) > outlook.now) else today
}

// A booster usually gets out with the child that it's taken for, and otherwise stays in the car.
pub fn taking(trip: Trip, seat: Str, needs_booster: [ChildId]) -> SeatPlan {
  var ride = copy trip.ride
  ride.plan.seats.push(SeatPlan { seat })
  seating = Trip(ride, trip.before, needs_booster).seating
  helped = ride.plan.riders.first_where(it => trip.unseated.has(it.child) and seating.has(it.child))
  SeatPlan { seat, leave_at: helped.map(rider => ride.plan.drop_off_of(rider)) }
}

// ## Handovers

// The booster that a short ride most likely wants: the first in use that its reason names, or else
// one that its driver chose and won't find.
pub fn seat_to_fetch(lists: Roster, trip: Trip) -> SeatId? {
  seats = listed(lists.seats).map(seat => seat.id)
  named = seats_named(trip).first_where(seat => {
    seats.has(seat) and trip.before.get(seat) is some(position) and position.spot is not :out_of_use
  })

  if named is some(seat) { return seat }
  seats.min_by(seat => (trip.finds(seat), not trip.ride.plan.takes(seat)))
}

// The last minute that's in time for the ride, or else the next evening from `monday` on.
pub fn handover_time(outlook: Outlook, monday: Date, ride: Ride?) -> SchoolTime {
  if ride is some(short) and short.plan.start() > outlook.now { return short.plan.start() }
  evening = max(monday, outlook.today()).start_of_day() + 19h
  if evening > outlook.now { evening } else { evening + 24h }
}

// A booster that the driver hasn't chosen only counts if it's in their car.
pub fn where_to_bring(trip: Trip, seat: Str) -> Spot {
  plan = trip.ride.plan
  match plan.riders.first_where(rider => trip.unseated.has(rider.child)) {
    some(rider) if plan.takes(seat) => :at(plan.pickup_of(rider))
    else => :in_car(plan.car)
  }
}

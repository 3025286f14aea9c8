// Says why a ride is short, and what might mend it.
import ../../share/outlook { Outlook }
import ../../share/roster { Roster, SeatId }
import ../../share/trip { Trip }
import ./words

pub view Trouble(outlook: Outlook, trip: Trip) {
  <ul class="reasons">
    for reason in reasons(outlook.lists, trip) { <li>{reason}</li> }
    if outlook.flag_on(trip.ride.id) is some(flag) {
      <li class="muted">{words.cause(outlook, flag)}</li>
    }
  </ul>
}

pub fn reasons(lists: Roster, trip: Trip) -> List<Text> {
  var found = trip.missing().map(seat => missing_seat(lists, trip, seat))
  if trip.is_ready() { return found }

  // On a ride that's short, a booster only goes empty if it comes aboard too late.
  for load in trip.loads {
    stop = load.collected_at else continue
    if trip.child_in(load.seat) is not none { continue }
    place = lists.place_name(trip.ride.plan.route()[stop])
    found.push("{lists.seat_name(load.seat)} is collected too late, at {place}.")
  }

  for seat in trip.seats_that_would_help() {
    place = words.spot(lists, trip.before.get(seat)?.spot else continue)
    found.push("{lists.seat_name(seat)} is waiting {place}, and could be taken along.")
  }

  if found.is_empty() {
    found.push("No other booster is in the car or waiting at the pickup.")
  }

  found
}

fn missing_seat(lists: Roster, trip: Trip, seat: SeatId) -> Text {
  place = words.whereabouts(lists, trip.before.get(seat), trip.ride.plan.start())
  "{lists.seat_name(seat)} won't be on the route. It's {place}."
}

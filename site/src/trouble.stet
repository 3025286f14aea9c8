// Says why a ride is short, what might mend it, and what has gone stale in it.
import icons { Icon }
import ../../share/outlook { Outlook }
import ../../share/ride { Ride }
import ../../share/roster { Roster, SeatId }
import ../../share/trip { Trip }
import ./words

pub view Trouble(outlook: Outlook, trip: Trip) {
  <ul class="reasons">
    for reason in reasons(outlook.lists, trip) { <li>{reason}</li> }
    if outlook.flag_on(trip.ride.id) is some(flag) {
      <li class="muted">{words.cause(outlook, flag)}</li>
    }
  </ul>
}

pub view Warnings(outlook: Outlook, ride: Ride) {
  live lines = outlook.warnings(ride).map(about => words.warning(outlook.lists, ride, about))

  if not @lines.is_empty() {
    <ul class="notice warnings" aria-label="Warnings">
      for i, line in @lines key i { <li><Icon name={icons.circle_alert}/>{line}</li> }
    </ul>
  }
}

pub view RideLines(outlook: Outlook, rides: List<Ride>) {
  live lines = rides.map(ride => {
    Text("{words.ride_title(ride.plan)}, with {outlook.lists.parent_name(ride.driver)}")
  })

  <Lines lines={@lines}/>
}

const most_lines = 4

pub view Lines(lines: List<Text>) {
  <ul class="reasons">
    for i, line in lines if i < most_lines key i { <li>{line}</li> }
    if lines.size > most_lines { <li>"and {lines.size - most_lines} more"</li> }
  </ul>
}

pub fn reasons(lists: Roster, trip: Trip) -> List<Text> {
  var found = trip.missing().map(seat => missing_seat(lists, trip, seat))
  if trip.is_ready() { return found }

  // On a ride that's short, a booster only goes empty if it comes aboard too late.
  for load in trip.loads {
    stop = load.collected_at else continue
    if trip.child_in(load.seat) is not none { continue }
    place = lists.place_name(trip.route[stop])
    found.push("{lists.seat_name(load.seat)} is collected too late, at {place}.")
  }

  for seat in trip.seats_that_would_help() {
    place = words.spot(lists, trip.before.get(seat)?.spot else continue)
    found.push("{lists.seat_name(seat)} is waiting {place}, and could be taken along.")
  }

  if found.is_empty() { none_at_hand(lists, trip) } else { found }
}

fn none_at_hand(lists: Roster, trip: Trip) -> List<Text> {
  other = if trip.loads.is_empty() { "" } else { " other" }
  var lines: List<Text> = ["No{other} booster is in the car or waiting at the pickup."]
  for seat, position in trip.before {
    if trip.has_aboard(seat) or position.spot is :out_of_use { continue }
    lines.push(
      "{lists.seat_name(seat)} is {words.whereabouts(lists, position, trip.ride.plan.start())}."
    )
  }

  lines
}

fn missing_seat(lists: Roster, trip: Trip, seat: SeatId) -> Text {
  place = words.whereabouts(lists, trip.before.get(seat), trip.ride.plan.start())
  "{lists.seat_name(seat)} won't be on the route. It's {place}."
}

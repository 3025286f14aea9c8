// Says why a ride is short, what might mend it, and what has gone stale in it.
import icons { Icon }
import ../../share/outlook { Outlook }
import ../../share/ride { Ride }
import ../../share/trip { Trip }
import ./words

pub view Trouble(outlook: Outlook, trip: Trip) {
  <ul class="reasons">
    for reason in words.problems(outlook.lists, trip) { <li>{reason}</li> }
    if outlook.flag_on(trip.ride.id) is some(flag) {
      <li class="muted">{words.cause(outlook, flag)}</li>
    }
  </ul>
}

pub view Warnings(outlook: Outlook, ride: Ride) {
  live lines = outlook.warnings(ride).map(about => words.warning(outlook.lists, ride, about))

  if not @lines.is_empty() {
    <ul class="notice warnings" aria-label="Warnings">
      for i, line in @lines key i { <li><Icon name={icons.circle_alert}/>{line}</li> }
    </ul>
  }
}

pub view RideLines(outlook: Outlook, rides: List<Ride>) {
  live lines = rides.map(ride => {
    Text("{words.ride_title(ride.plan)}, with {outlook.lists.parent_name(ride.driver)}")
  })

  <Lines lines={@lines}/>
}

const most_lines = 4

pub view Lines(lines: List<Text>) {
  <ul class="reasons">
    for i, line in lines if i < most_lines key i { <li>{line}</li> }
    if lines.size > most_lines { <li>"and {lines.size - most_lines} more"</li> }
  </ul>
}

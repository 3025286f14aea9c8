// One ride as its driver needs it: each stop, with what to pick up and leave there.
import icons { Icon }
import ../../share/itinerary { Itinerary, Stop }
import ../../share/roster { Roster }
import ../../share/trip { Trip }
import ./parts { Address, SeatTag, SpotIcon }
import ./words

pub view DriverList(lists: Roster, trip: Trip) {
  live itinerary = Itinerary(trip)

  <ol class="stops">
    if not @itinerary.already_aboard.is_empty() {
      <InTheCar
        title="Before you leave"
        lists={lists}
        seats={@itinerary.already_aboard}
        verb="Check for"
      >
        <Placements lists={lists} trip={trip} stop={none}/>
      </InTheCar>
    }
    for i, stop in @itinerary.stops key i {
      <StopRow lists={lists} trip={trip} stop={stop} index={i}/>
    }
    if not @itinerary.keep.is_empty() {
      <InTheCar title="Afterward" lists={lists} seats={@itinerary.keep} verb="Keep"/>
    }
  </ol>
}

view InTheCar(title: Str, lists: Roster, seats: List<Text>, verb: Str, children: view()) {
  <li class="in-the-car">
    <span class="marker"><Icon name={icons.car}/></span>
    <h3>{title}</h3>
    for seat in seats {
      <p class="task">"{verb} " <SeatTag lists={lists} seat={seat}/> " in the car"</p>
    }
    children()
  </li>
}

// Who put each booster at a stop, or in the car if there's no `stop`, other than by a ride.
view Placements(lists: Roster, trip: Trip, stop: Int?) {
  for found in trip.found_seats if found.at_stop == stop {
    if words.placement(lists, trip, found.seat) is some(line) { <p class="placed">{line}</p> }
  }
}

// The lines are in the order that the driver does them.
view StopRow(lists: Roster, trip: Trip, stop: Stop, index: Int) {
  <li>
    <span class="marker"><SpotIcon spot={:at(stop.place)}/></span>
    <h3>
      {lists.place_name(stop.place)}
      if stop.is_extra { <span class="badge warning">"Extra stop"</span> }
      <Address lists={lists} place={stop.place}/>
    </h3>
    if not stop.get_out.is_empty() {
      <p>
        "{words.children(lists, stop.get_out)} {if stop.get_out.size == 1 { "gets" } else { "get" }} out"
      </p>
    }
    for seat in stop.leave {
      <p class="task">"Leave " <SeatTag lists={lists} seat={seat}/></p>
    }
    for seat in stop.collect {
      <p class="task">"Pick up " <SeatTag lists={lists} seat={seat}/></p>
    }
    <Placements lists={lists} trip={trip} stop={index}/>
    for child in stop.get_in {
      if trip.seating.get(child) is some(seat) {
        <p>"{lists.child_name(child)} gets in, and sits in {lists.seat_name(seat)}"</p>
      } else if trip.unseated.has(child) {
        <p class="danger"><strong>"{lists.child_name(child)} has no booster"</strong></p>
      } else {
        <p>"{lists.child_name(child)} gets in"</p>
      }
    }
  </li>
}

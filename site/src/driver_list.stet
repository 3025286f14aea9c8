// One ride as its driver needs it: each stop, with what to pick up and leave there.
import icons { Icon }
import ../../share/itinerary { Itinerary, Stop }
import ../../share/roster { find, Roster, school_id }
import ../../share/trip { Trip }
import ./parts { SeatTag }
import ./words

pub view DriverList(lists: Roster, trip: Trip) {
  live itinerary = Itinerary(trip)

  <ol class="stops">
    if not @itinerary.already_aboard.is_empty() {
      <InTheCar
        title="Before you leave"
        lists={lists}
        seats={@itinerary.already_aboard}
        verb="Check for"
      />
    }
    for i, stop in @itinerary.stops key i { <StopRow lists={lists} trip={trip} stop={stop}/> }
    if not @itinerary.keep.is_empty() {
      <InTheCar title="Afterward" lists={lists} seats={@itinerary.keep} verb="Keep"/>
    }
  </ol>
}

view InTheCar(title: Str, lists: Roster, seats: List<Text>, verb: Str) {
  <li class="in-the-car">
    <span class="marker"><Icon name={icons.car}/></span>
    <h3>{title}</h3>
    for seat in seats {
      <p class="task">"{verb} " <SeatTag lists={lists} seat={seat}/> " in the car"</p>
    }
  </li>
}

// The lines are in the order that the driver does them.
view StopRow(lists: Roster, trip: Trip, stop: Stop) {
  live is_school = stop.place == school_id
  live address = if @is_school {
    lists.school.address
  } else {
    find(lists.homes, stop.place)?.address else ""
  }

  <li>
    <span class="marker">
      <Icon name={if @is_school { icons.school } else { icons.house }}/>
    </span>
    <h3>
      {lists.place_name(stop.place)}
      if stop.is_extra { <span class="badge warning">"Extra stop"</span> }
      if not @address.is_empty() { <small>{@address}</small> }
    </h3>
    if not stop.get_out.is_empty() {
      <p>
        "{words.children(lists, stop.get_out)} {if stop.get_out.size == 1 { "gets" } else { "get" }} out"
      </p>
    }
    for seat in stop.leave {
      <p class="task">"Leave " <SeatTag lists={lists} seat={seat}/></p>
    }
    for seat in stop.collect {
      <p class="task">"Pick up " <SeatTag lists={lists} seat={seat}/></p>
    }
    for child in stop.get_in {
      if trip.seating.get(child) is some(seat) {
        <p>"{lists.child_name(child)} gets in, and sits in {lists.seat_name(seat)}"</p>
      } else if trip.unseated.has(child) {
        <p class="danger"><strong>"{lists.child_name(child)} has no booster"</strong></p>
      } else {
        <p>"{lists.child_name(child)} gets in"</p>
      }
    }
  </li>
}

// What saving a ride would do, to that ride and to everyone else's.
import ../../share/outlook { Outlook }
import ../../share/tracing { left_short, made_ready }
import ../../share/trip { Trip }
import ./driver_list { DriverList }
import ./effects { LeftShort, MadeReady, Misses }
import ./parts { Readiness }
import ./trouble { Warnings }
import ./words

// `trips` is the whole schedule as it would be, and `trip` is this ride's.
pub view Preview(outlook: Outlook, trip: Trip, trips: List<Trip>) {
  live saved = outlook.schedule.trips()
  live others = trips.filter(other => other.ride.id != trip.ride.id)
  live harmed = left_short(@saved, @others)
  live mended = made_ready(@saved, @others)
  live problems = words.problems(outlook.lists, trip)

  <header>
    <h2>"Your list"</h2>
    <span role="status"><Readiness trip={trip} has_ended={false}/></span>
  </header>
  if not @problems.is_empty() {
    <div class="notice" class.short={not trip.is_ready()}>
      <ul class="reasons">
        for reason in @problems { <li>{reason}</li> }
      </ul>
    </div>
  }
  <Warnings outlook={outlook} ride={trip.ride}/>
  <DriverList lists={outlook.lists} trip={trip}/>
  <LeftShort outlook={outlook} trips={@harmed} noun="other ride" role="status"/>
  <Misses outlook={outlook} changed={outlook.schedule.including(trip.ride)}/>
  <MadeReady outlook={outlook} trips={@mended} noun="other ride" role="status"/>
}

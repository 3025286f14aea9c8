// The week as a transit map. Each place and car is a lane, each ride is a column, and each booster
// is a line that changes lanes as it's picked up and left.
import icons { Icon }
import ../../share/outlook { Outlook }
import ../../share/roster { Roster, school_id, SeatId }
import ../../share/trip { ending_spot, Spot, Trip, Whereabouts }
import ./parts { color_of }
import ./words

// The lines are drawn in these units, and then stretched over the grid.
const column_width = 100
const lane_height = 100

// `chosen` is a booster to pick out from the rest.
pub view SeatMap(outlook: Outlook, trips: List<Trip>, chosen: SeatId?) {
  live lists = outlook.lists
  live opening = outlook.opening()
  live seats = @lists.seats.map(seat => seat.id).filter(id => {
    @opening.get(id) is some(position) and position.spot is not :out_of_use
  })

  live lanes = lanes_for(@lists, @opening, trips)

  <div class="seat-map" tabindex="0" role="group" aria-label="Where each booster goes this week">
    <div class="map-grid" style.--rides={trips.size} style.--lanes={@lanes.size}>
      for row, lane in @lanes key row {
        <div class="lane" class.car-lane={lane is :in_car(_)} style.grid-row={row + 2}></div>
        <div class="lane-name" style.grid-row={row + 2}><LaneName lists={@lists} lane={lane}/></div>
      }
      for column, trip in trips key trip.ride.id {
        <RideColumn
          lists={@lists}
          trip={trip}
          column={column + 2}
          row={lane_of(@lanes, :in_car(trip.ride.plan.car)) + 2}
          starts_day={column == 0 or trips[column - 1].ride.plan.date != trip.ride.plan.date}
        />
      }
      <svg
        class="lines"
        viewBox="0 0 {trips.size * column_width} {@lanes.size * lane_height}"
        preserveAspectRatio="none"
        aria-hidden="true"
      >
        for index, seat in @seats key seat {
          <path
            class="seat-{color_of(@lists, seat).name}"
            class.faded={chosen is some(id) and id != seat}
            d={line_of(seat, @opening, trips, @lanes, track(index, @seats.size))}
          />
        }
      </svg>
    </div>
  </div>
}

view LaneName(lists: Roster, lane: Spot) {
  match lane {
    :at(place) => {
      <Icon name={if place == school_id { icons.school } else { icons.house }}/>
      <span>{lists.place_name(place)}</span>
    }
    :in_car(car) => {
      <Icon name={icons.car}/>
      <span>{lists.car_name(car)}</span>
    }
    :out_of_use | :missing => {}
  }
}

view RideColumn(lists: Roster, trip: Trip, column: Int, row: Int, starts_day: Bool) {
  live plan = trip.ride.plan
  live driver = lists.parent_name(trip.ride.driver)

  <div class="ride-column" class.starts-day={starts_day} style.grid-column={column}>
    <strong>
      if starts_day { {words.weekday(@plan.date, short: true)} }
    </strong>
    <small>{@driver}</small>
  </div>
  <a
    class="ride-stop"
    class.short={not trip.is_ready()}
    style.grid-column={column}
    style.grid-row={row}
    href="/rides/{trip.ride.id}"
    aria-label="{words.ride_title(@plan)}, with {@driver}{if trip.is_ready() { "" } else { ", short" }}"
  >
    if not trip.is_ready() { <Icon name={icons.triangle_alert}/> }
  </a>
}

// The homes come first and the school last, so that a ride's line passes through its car on the
// way.
fn lanes_for(lists: Roster, opening: Whereabouts, trips: [Trip]) -> List<Spot> {
  var used = opening.values().map(position => position.spot)
  for trip in trips {
    used.push(:in_car(trip.ride.plan.car))
    for load in trip.loads { used.push(ending_spot(trip.ride.plan, load.seat)) }
  }

  homes = lists.homes.map(home => Spot.at(home.id))
  cars = lists.cars.map(car => Spot.in_car(car.id))
  (homes + cars).filter(spot => used.has(spot)) + [Spot.at(school_id)]
}

fn lane_of(lanes: [Spot], spot: Spot) -> Int {
  lanes.find(spot) else panic("every spot that's used has a lane")
}

// How far down a lane a booster's line runs. Each has its own track, so that none hides another.
fn track(index: Int, count: Int) -> Int {
  gap = min(18, 60 / count)
  lane_height / 2 + (2 * index - (count - 1)) * gap / 2
}

fn line_of(seat: Str, opening: Whereabouts, trips: [Trip], lanes: [Spot], offset: Int) -> Text {
  start = opening.get(seat)?.spot else return ""
  var y = lane_of(lanes, start) * lane_height + offset
  var path: Text = "M0 {y}"
  for column, trip in trips {
    left = column * column_width
    if trip.before.get(seat)?.spot == Spot.out_of_use { return "{path} H{left}" }
    if not trip.has_aboard(seat) { continue }
    in_car = lane_of(lanes, :in_car(trip.ride.plan.car)) * lane_height + offset
    after = lane_of(lanes, ending_spot(trip.ride.plan, seat)) * lane_height + offset
    path.add(bend(left + 4, y, in_car))
    path.add(bend(left + 64, in_car, after))
    y = after
  }

  "{path} H{trips.size * column_width}"
}

// Runs level as far as `x`, and then curves from one lane to another.
fn bend(x: Int, from: Int, to: Int) -> Text {
  if from == to { "" } else { " H{x} C{x + 20} {from} {x + 12} {to} {x + 32} {to}" }
}

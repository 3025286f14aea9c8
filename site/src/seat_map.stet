// The week as a transit map. Each place and car is a lane, each ride, handover and sighting is a
// column, and each booster is a line that changes lanes as it's picked up and left.
import icons { Icon }
import time
import ../../share/outlook { Outlook }
import ../../share/ride { SchoolTime }
import ../../share/roster { Roster, school_id, SeatId }
import ../../share/tracing { Move }
import ../../share/trip { ending_spot, Spot, Whereabouts }
import ./parts { color_of, SpotIcon }
import ./words

// The lines are drawn in these units, and then stretched over the grid.
const column_width = 100
const lane_height = 100

// `chosen` is a booster to pick out from the rest.
pub view SeatMap(outlook: Outlook, moves: List<Move>, chosen: SeatId?) {
  live lists = outlook.lists
  live opening = outlook.opening()
  live seats = @lists.seats.map(seat => seat.id).filter(id => {
    (@opening.get(id) is some(position) and position.spot is not :out_of_use)
      or moves.any(move => move.shifts(id))
  })

  live lanes = lanes_for(@lists, @opening, moves)

  <div class="seat-map" tabindex="0" role="group" aria-label="Where each booster goes this week">
    <div class="map-grid" style.--rides={moves.size} style.--lanes={@lanes.size}>
      for row, lane in @lanes key row {
        <div class="lane" class.car-lane={lane is :in_car(_)} style.grid-row={row + 2}></div>
        <div class="lane-name" style.grid-row={row + 2}>
          <SpotIcon spot={lane}/>
          <span>{words.spot_name(@lists, lane)}</span>
        </div>
      }
      for column, move in moves key move.id() {
        <Column
          lists={@lists}
          move={move}
          column={column + 2}
          row={lane_of(@lanes, marked_spot(move)) + 2}
          starts_day={column == 0 or time.date(moves[column - 1].at()) != time.date(move.at())}
        />
      }
      <svg
        class="lines"
        viewBox="0 0 {moves.size * column_width} {@lanes.size * lane_height}"
        preserveAspectRatio="none"
        aria-hidden="true"
      >
        for index, seat in @seats key seat {
          removal = outlook.schedule.removals.get(seat)
          <path
            class="seat-{color_of(@lists, seat).name}"
            class.faded={chosen is some(id) and id != seat}
            d={line_of(seat, @opening, removal, moves, @lanes, track(index, @seats.size))}
          />
        }
      </svg>
    </div>
  </div>
}

view Column(lists: Roster, move: Move, column: Int, row: Int, starts_day: Bool) {
  live parent = lists.parent_name(move.parent())
  live when = words.day_and_time(move.at())

  <div class="ride-column" class.starts-day={starts_day} style.grid-column={column}>
    <strong>
      if starts_day { {words.weekday(time.date(move.at()), short: true)} }
    </strong>
    <small>{@parent}</small>
  </div>
  match move {
    :ride(trip) => <a
      class="ride-stop"
      class.short={not trip.is_ready()}
      style.grid-column={column}
      style.grid-row={row}
      href="/rides/{trip.ride.id}"
      aria-label="{words.ride_title(trip.ride.plan)}, with {@parent}{if trip.is_ready() { "" } else { ", short" }}"
    >
      if not trip.is_ready() { <Icon name={icons.triangle_alert}/> }
    </a>
    :handover(attempt) => {
      seat = lists.seat_name(attempt.handover.errand.seat)
      <Mark
        label="{@parent}'s handover of {seat} on {@when}{if attempt.misses() { ", which misses" } else { "" }}"
        column={column}
        row={row}
        misses={attempt.misses()}
      >
        <Icon name={icons.hand_helping}/>
      </Mark>
    }
    :sighting(sighting, _) => <Mark
      label="{@parent}'s sighting of {lists.seat_name(sighting.seat)} on {@when}"
      column={column}
      row={row}
      misses={false}
    >
      <Icon name={icons.eye}/>
    </Mark>
  }
}

view Mark(label: Str, column: Int, row: Int, misses: Bool, children: view()) {
  <span
    class="map-mark"
    class.short={misses}
    style.grid-column={column}
    style.grid-row={row}
    role="img"
    aria-label={label}
    title={label}
  >
    children()
  </span>
}

// The lane that has a column's mark. A handover that misses gets no further than its first spot.
fn marked_spot(move: Move) -> Spot {
  match move {
    :ride(trip) => :in_car(trip.ride.plan.car)
    :handover(attempt) if attempt.misses() => attempt.handover.errand.from
    :handover(attempt) => attempt.handover.errand.to
    :sighting(sighting, _) => sighting.spot
  }
}

// The homes come first and the school after the cars, so that a ride's line passes through its car
// on the way.
fn lanes_for(lists: Roster, opening: Whereabouts, moves: [Move]) -> List<Spot> {
  var used = opening.values().map(position => position.spot) + [Spot.at(school_id)]
  for move in moves {
    used.push(marked_spot(move))
    :ride(trip) = move else continue
    for found in trip.found_seats { used.push(ending_spot(trip.ride.plan, found.seat)) }
  }

  homes = lists.homes.map(home => Spot.at(home.id))
  cars = lists.cars.map(car => Spot.in_car(car.id))
  (homes + cars + [Spot.at(school_id), Spot.missing]).filter(spot => used.has(spot))
}

fn lane_of(lanes: [Spot], spot: Spot) -> Int {
  lanes.find(spot) else panic("every spot that's used has a lane")
}

// How far down a lane a booster's line runs. Each has its own track, so that none hides another.
fn track(index: Int, count: Int) -> Int {
  gap = min(18, 60 / count)
  lane_height / 2 + (2 * index - (count - 1)) * gap / 2
}

// A booster that starts the week with no lane has no line until a sighting of it counts.
fn line_of(
  seat: Str,
  opening: Whereabouts,
  removal: SchoolTime?,
  moves: [Move],
  lanes: [Spot],
  offset: Int,
) -> Text {
  start = lanes.find(opening.get(seat)?.spot else :out_of_use)
  var y = start.map(lane => lane * lane_height + offset)
  var path: Text = if y is some(first) { "M0 {first}" } else { "" }
  in_use = moves.filter(move => removal.map(at => move.at() <= at) else true)
  for column, move in in_use {
    if not move.shifts(seat) { continue }
    left = column * column_width
    marked = lane_of(lanes, marked_spot(move)) * lane_height + offset
    path.add(if y is some(from) { bend(left + 4, from, marked) } else { "M{left + 50} {marked}" })
    y = marked
    :ride(trip) = move else continue
    after = lane_of(lanes, ending_spot(trip.ride.plan, seat)) * lane_height + offset
    path.add(bend(left + 64, marked, after))
    y = after
  }

  if path.is_empty() { "" } else { "{path} H{in_use.size * column_width}" }
}

// Runs level as far as `x`, and then curves from one lane to another.
fn bend(x: Int, from: Int, to: Int) -> Text {
  if from == to { "" } else { " H{x} C{x + 20} {from} {x + 12} {to} {x + 32} {to}" }
}

import time { TimeOfDay }
import ./handover { Errand }
import ./itinerary { Itinerary }
import ./needs { NeedsBefore }
import ./ride { clock, day, leaving_at, Direction, Plan, Rider, sample_ride, SeatPlan }
import ./trip { take_to }

fn starting_at(place: Str, monday: Int = 1) -> Start {
  Start { monday: day(monday), seat: "red", spot: :at(place) }
}

fn schedule_of(starts: [Start], rides: [Ride]) -> Schedule {
  Schedule { starts, rides, needs: Flat(Needs { current: ["ada", "ben"] }) }
}

fn short_rides(schedule: Schedule) -> List<Text> {
  schedule.trips().filter(trip => not trip.is_ready()).map(trip => trip.ride.id)
}

fn toms_morning() -> Ride {
  sample_ride("tom", :to_school, ["ada"], [take_to("red", "school")])
}

fn lenas_afternoon() -> Ride {
  sample_ride("lena", :from_school, ["ada"], [take_to("red", "ada's")])
}

test "keeping a booster in the morning's car leaves the afternoon short" {
  planned = schedule_of([starting_at("ada's")], [lenas_afternoon(), toms_morning()])
  expect short_rides(planned).is_empty()

  changed = planned.including(sample_ride("tom", :to_school, ["ada"], [SeatPlan { seat: "red" }]))
  expect left_short(planned.trips(), changed.trips()).map(trip => trip.ride.id)
    == ["lena from_school"]
  expect left_short(changed.trips(), changed.trips()).is_empty()
  expect changed.final_whereabouts().get("red")?.spot == Spot.in_car("tom")
}

test "a ride that's short already is left short again if it loses another booster" {
  two_riders = sample_ride("lena", :from_school, ["ada", "ben"], [take_to("red", "ada's")])
  one_short = schedule_of([starting_at("ada's")], [toms_morning(), two_riders])
  two_short = one_short.without(toms_morning().id)
  expect left_short(one_short.trips(), two_short.trips()).map(trip => trip.unseated.size) == [2]
  expect left_short(two_short.trips(), one_short.trips()).is_empty()
}

test "a booster that's on its way to school can't be picked up there yet" {
  early = leaving_at(sample_ride("lena", :from_school, ["ben"], [take_to("red", "ben's")]), "08:15")
  expect short_rides(schedule_of([starting_at("ada's")], [toms_morning(), early])) == [early.id]
}

test "of two rides that leave together, the one that was planned first gets the booster" {
  var first = toms_morning()
  var second = sample_ride("lena", :to_school, ["ben"], [take_to("red", "school")])
  (first.id, second.id) = ("1", "2")
  second.plan.first_stop = "ada's"
  expect short_rides(schedule_of([starting_at("ada's")], [second, first])) == ["2"]
}

test "a booster starts next week where it was left, unless the organizer says otherwise" {
  var next_monday = leaving_at(toms_morning(), each("00:00", "08:00"))
  (next_monday.id, next_monday.plan.date) = ("next", day(8))
  rides = [toms_morning(), next_monday]
  expect short_rides(schedule_of([starting_at("ada's")], rides)) == ["next"]
  expect short_rides(schedule_of([starting_at("ada's", monday: 8), starting_at("ada's")], rides))
    .is_empty()
}

test "a booster stays put until its ride has left" {
  schedule = schedule_of([starting_at("ada's")], [toms_morning()])
  expect schedule.whereabouts_at(day(1).start_of_day()).get("red")?.spot == Spot.at("ada's")
  expect schedule.whereabouts_at(day(1).at(clock("08:00"))).get("red")?.spot == Spot.at("ada's")
  expect schedule.whereabouts_at(day(1).at(clock("08:01"))).get("red")
    == Position { spot: :at("school"), since: day(1).at(clock("08:30")), left_by: "tom" }
}

// ## Handovers

fn handover_at(id: Str, text: Str, from: Str, to: Str) -> Handover {
  errand = Errand { seat: "red", date: day(1), time: clock(text), from: :at(from), to: :at(to) }
  Handover { id, parent: "priya", errand }
}

fn misses_of(schedule: Schedule) -> Map<Text, Bool> {
  Map.of(schedule.attempts(), attempt => (copy attempt.handover.id, attempt.misses()))
}

test "a handover finds a booster from the minute that its ride ends" {
  (text, misses) = each(("07:59", true), ("08:15", true), ("08:29", true), ("08:30", false))
  var schedule = schedule_of([starting_at("ada's")], [toms_morning()])
  schedule.handovers = [handover_at("1", text, "school", "ben's")]
  expect schedule.attempts().map(attempt => attempt.misses()) == [misses]
  expect schedule.final_whereabouts().get("red")?.spot
    == Spot.at(if misses { "school" } else { "ben's" })
}

test "within a minute come the starts, the handovers as they were planned, and then the rides" {
  var schedule = schedule_of([starting_at("school")], [leaving_at(toms_morning(), "00:00")])
  (first, second) = each(("1", "2"), ("2", "1"))
  schedule.handovers = [
    handover_at(second, "00:00", "ben's", "ada's"),
    handover_at(first, "00:00", "school", "ben's"),
  ]
  expect short_rides(schedule).is_empty() == (first == "1")
}

test "a handover after its booster's removal misses" {
  var schedule = schedule_of([starting_at("school")], [])
  schedule.handovers = [handover_at("1", "10:00", "school", "ada's")]
  (removed, misses) = each(("09:59", true), ("10:00", false))
  schedule.removals["red"] = day(1).at(clock(removed))
  expect schedule.attempts().map(attempt => attempt.misses()) == [misses]
}

// ## Sightings

fn seen_at(id: Str, text: Str, spot: Spot) -> Sighting {
  Sighting { id, parent: "priya", seat: "red", spot, at: day(1).at(clock(text)) }
}

test "a ride that has begun keeps a booster that's said to be missing, and no later one finds it" {
  var schedule = schedule_of([starting_at("ada's")], [toms_morning(), lenas_afternoon()])
  (text, short) = each(("07:59", 2), ("08:00", 1), ("08:10", 1), ("15:00", 0))
  schedule.sightings = [seen_at("1", text, :missing)]
  expect short_rides(schedule).size == short
  expect schedule.final_whereabouts().get("red")?.spot == Spot.missing
}

test "the last sighting during a ride counts from its end" {
  var schedule = schedule_of([starting_at("ada's")], [toms_morning()])
  schedule.sightings = [seen_at("2", "08:10", :at("ben's")), seen_at("1", "08:10", :missing)]
  schedule.handovers = [
    handover_at("early", "08:29", "ben's", "ada's"),
    handover_at("late", "08:30", "ben's", "ada's"),
  ]
  expect schedule.attempts().map(attempt => attempt.misses()) == [true, false]
  position = schedule.whereabouts_at(day(1).at(clock("08:10")))["red"]
  expect (position.since, position.left_by) == (day(1).at(clock("08:30")), "tom")
}

// ## A plain model
// Rides are drawn from a small world, so that they often want the same booster.

type Place = school | north | south | east
type Home = north | south | east
type Kid = ada | ben | cleo | dev
type Booster = red | blue | green
type Van = one | two
type Slot = Int where 0 <= it <= 5
type Length = Int where 1 <= it <= 2
type Where = at(Place) | in_van(Van) | nowhere

pub data Sketch {
  slot: Slot,
  length: Length,
  direction: Direction,
  van: Van,
  first_stop: Place?,
  riders: List<(Kid, Home)>,
  seats: List<(Booster, Place?)>,
}

pub data World { starts: (Where, Where, Where), sketches: List<Sketch> }

pub fn World.schedule(self) -> Schedule {
  var schedule = Schedule { needs: Flat(Needs { current: ["ada", "ben", "dev"] }) }
  for i, start in [@starts.0, @starts.1, @starts.2] {
    schedule.starts.push(Start { monday: day(1), seat: Booster.all[i].name, spot: start.spot() })
  }

  for i, sketch in @sketches {
    plan = sketch.plan(day(1), clock("08:00"))
    schedule.rides.push(Ride { id: i.zero_pad(6), driver: "tom", plan })
  }

  schedule
}

// Three weeks, with a ride's day chosen from those around the two weekends.
type Week = Int where 0 <= it <= 2
type DayChoice = Int where 0 <= it <= 6
const days_to_choose = [5, 6, 7, 8, 9, 14, 15]

pub data Term {
  first_day: World,
  starts: List<(Week, Booster, Where)>,
  sketches: [(DayChoice, Sketch); 12],
  errands: [(DayChoice, Slot, Booster, Where, Where); 16],
  sightings: [(DayChoice, Slot, Booster, Where); 6],
  first_weeks_needs: List<Kid>,
  upgraded_in: Week?,
}

// Monday's rides begin at midnight, along with the week, and Sunday's run until just before it.
pub fn Term.schedule(self) -> Schedule {
  var schedule = @first_day.schedule()
  children = @first_weeks_needs.map(kid => Text(kid.name))
  schedule.needs.value.past = [NeedsBefore { monday: day(8), children }]
  if @upgraded_in is some(week) { schedule.sticky_spots = :from(day(1 + 7 * week)) }

  // The green booster is only listed once it's given a start here.
  schedule.starts.retain(start => start.seat != "green")
  for (week, booster, start) in @starts {
    (monday, seat) = (day(1 + 7 * week), booster.name)
    schedule.starts.retain(other => other.monday != monday or other.seat != seat)
    schedule.starts.push(Start { monday, seat, spot: start.spot() })
  }

  for (choice, sketch) in @sketches {
    date = day(days_to_choose[choice])
    plan = sketch.plan(date, first_slot_on(date))
    schedule.rides.push(Ride { id: schedule.rides.size.zero_pad(6), driver: "tom", plan })
  }

  for i, (choice, slot, booster, from, to) in @errands {
    if from is :nowhere or to is :nowhere { continue }
    date = day(days_to_choose[choice])
    time = first_slot_on(date).plus(10m * slot)
    errand = Errand { seat: booster.name, date, time, from: from.spot(), to: to.spot() }
    schedule.handovers.push(Handover { id: i.zero_pad(6), parent: "tom", errand })
  }

  for i, (choice, slot, booster, place) in @sightings {
    date = day(days_to_choose[choice])
    at = date.at(first_slot_on(date).plus(10m * slot))
    spot = if place is :nowhere { Spot.missing } else { place.spot() }
    schedule.sightings.push(Sighting {
      id: i.zero_pad(6),
      parent: "tom",
      seat: booster.name,
      spot,
      at,
    })
  }

  schedule
}

fn first_slot_on(date: Date) -> TimeOfDay {
  clock(if date.weekday() == 7 { "22:49" } else { "00:00" })
}

fn Where.spot(self) -> Spot {
  match self {
    :at(place) => :at(place.name)
    :in_van(van) => :in_car(van.name)
    :nowhere => :out_of_use
  }
}

fn Sketch.plan(self, date: Date, first_slot: TimeOfDay) -> Plan {
  var plan = Plan {
    date,
    direction: @direction,
    leaves: first_slot.plus(10m * @slot),
    arrives: first_slot.plus(10m * (@slot + @length)),
    car: @van.name,
    first_stop: @first_stop.map(place => Text(place.name)),
  }

  for (kid, home) in @riders {
    if not plan.carries(kid.name) { plan.riders.push(Rider { child: kid.name, home: home.name }) }
  }

  for (booster, place) in @seats {
    leave_at = place.map(it => Text(it.name))
    if not plan.takes(booster.name) { plan.seats.push(SeatPlan { seat: booster.name, leave_at }) }
  }

  plan
}

// `shortfalls` has how many children are without a booster on each ride, `misses` whether each
// handover misses, and `spots` where the boosters end up. `listed` has them as they first appeared.
pub data Driven {
  shortfalls: Map<Text, Int> = Map(),
  misses: Map<Text, Bool> = Map(),
  spots: Map<Text, Spot> = Map(),
  listed: List<Text> = [],
}

// Drives the days before `until` one by one, from March 1. The rides, handovers and sightings have
// to be in the order that they were saved.
pub fn drive_by_the_clock(schedule: Schedule, until: Date = day(31)) -> Driven {
  var driven = Driven {}
  for date in day(1).through(until).filter(date => date < until) {
    for start in schedule.starts.sorted_by(start => start.seat[..]) {
      stays_missing = is_upgraded_by(date, schedule)
        and driven.spots.get(start.seat) == Spot.missing
        and start.spot != :out_of_use
      if start.monday == date and not stays_missing { driven.spots[start.seat] = start.spot }
    }

    driven.add_day(date, schedule)
  }

  driven
}

fn is_upgraded_by(date: Date, schedule: Schedule) -> Bool {
  if schedule.sticky_spots is :from(monday) {
    monday <= date
  } else {
    schedule.sticky_spots is :always
  }
}

// Drives each ride stop by stop as the clock ticks. A booster that's on the road is in no list.
fn Driven.add_day(edit self, date: Date, schedule: Schedule) {
  rides = schedule.rides.filter(ride => ride.plan.date == date)
  handovers = schedule.handovers.filter(handover => handover.errand.date == date)
  sightings = schedule.sightings.filter(sighting => time.date(sighting.at) == date)
  later_rows =
    schedule.needs.value.past.filter(row => row.monday > date).sorted_by(row => row.monday)
  needs_booster = later_rows.first()?.children else schedule.needs.value.current

  // By booster: when its ride ends, and where it will be then.
  var on_the_road = Map<Text, (TimeOfDay, Spot)>(), ticks = List<TimeOfDay>()
  for tick in rides.flat_map(ride => [ride.plan.leaves, ride.plan.arrives].list())
      + handovers.map(handover => handover.errand.time)
      + sightings.map(sighting => time.time_of_day(sighting.at)) {
    if not ticks.has(tick) { ticks.push(tick) }
  }

  for now in ticks.sorted() {
    for seat, (arrives, spot) in on_the_road {
      if arrives == now { @spots[seat] = spot }
    }

    on_the_road.retain((_, (arrives, _)) => arrives != now)
    for seat, moment in schedule.removals {
      if moment < date.at(now) { @spots[seat] = :out_of_use }
    }

    for handover in handovers.filter(handover => handover.errand.time == now) {
      errand = handover.errand
      @misses[handover.id] = @spots.get(errand.seat) != errand.from
      if not @misses[handover.id] { @spots[errand.seat] = errand.to }
    }

    for ride in rides.filter(ride => ride.plan.leaves == now) {
      @listed += @spots.keys().filter(seat => not @listed.has(seat))
      (found, choices) = drive_stop_by_stop(ride.plan, @spots, needs_booster)
      aboard = found.filter(seat => not @is_left_waiting(ride, needs_booster, seat))
      @spots.retain((seat, _) => not aboard.has(seat))
      for seat in aboard {
        place = ride.plan.seats.first_where(it => it.seat == seat)?.leave_at
        spot: Spot = if place is some(id) { :at(id) } else { :in_car(ride.plan.car) }
        on_the_road[seat] = (ride.plan.arrives, spot)
      }

      @shortfalls[ride.id] = choices.size - most_seated(choices, [])
    }

    for sighting in sightings.filter(sighting => time.time_of_day(sighting.at) == now) {
      if edit on_the_road.get(sighting.seat) is some(ending) {
        ending.1 = sighting.spot
      } else if @spots.get(sighting.seat) != Spot.out_of_use or not is_upgraded_by(date, schedule) {
        @spots[sighting.seat] = sighting.spot
      }
    }
  }
}

// Several seatings may be as good, so only the driver's list can say whether a booster that's
// already where it's to be left is picked up.
fn Driven.is_left_waiting(self, ride: Ride, needs_booster: [Text], seat: Text) -> Bool {
  place = ride.plan.seats.first_where(it => it.seat == seat)?.leave_at else return false
  if @spots[seat] != Spot.at(place) { return false }
  before = Map.of(@listed.filter(id => @spots.has(id)), id => {
    (copy id, Position { spot: @spots[id], since: ride.plan.start() })
  })

  Itinerary(Trip(ride, before, needs_booster)).stops.all(stop => not stop.collect.has(seat))
}

// Returns the boosters that the driver finds, and those that each child in need finds on getting
// in.
fn drive_stop_by_stop(
  plan: Plan,
  spots: Map<Text, Spot>,
  needs_booster: [Text],
) -> (List<Text>, List<List<Text>>) {
  var aboard = spots.keys().filter(seat => spots.get(seat) == Spot.in_car(plan.car))
  var waiting = plan.riders.filter(rider => needs_booster.has(rider.child))
  var choices = List<List<Text>>(), stops = List<Text>()
  homes = plan.riders.map(rider => rider.home)
  school = plan.riders.map(_ => Text("school"))
  if plan.first_stop is some(place) { stops.push(place) }
  stops += if plan.direction is :to_school { homes + school } else { school + homes }
  for index, stop in stops {
    for chosen in plan.seats {
      is_here = spots.get(chosen.seat) == Spot.at(stop)
      if is_here and not aboard.has(chosen.seat) { aboard.push(chosen.seat) }
    }

    // Nobody gets in at the stop that's only for boosters.
    if index == 0 and plan.first_stop is not none { continue }
    for rider in copy waiting {
      if stop != (if plan.direction is :to_school { rider.home } else { "school" }) { continue }
      choices.push(aboard)
      waiting.retain(other => other != rider)
    }
  }

  (aboard, choices)
}

// Tries every way to give each child a different booster, or none.
fn most_seated(choices: [List<Text>], taken: List<Text>) -> Int {
  first = choices.first() else return 0
  var most = most_seated(choices[1..], taken)
  for seat in first.filter(seat => not taken.has(seat)) {
    most = max(most, 1 + most_seated(choices[1..], taken + [copy seat]))
  }

  most
}

pub fn shortfalls_of(trips: [Trip]) -> Map<Text, Int> {
  Map.of(trips, trip => (copy trip.ride.id, Int(trip.unseated.size)))
}

pub fn spots_of(whereabouts: Whereabouts) -> Map<Text, Spot> {
  Map.of(whereabouts.keys(), seat => (copy seat, copy whereabouts[seat].spot))
}

test "tracing agrees with driving every ride by the clock" (world: World) {
  schedule = world.schedule()
  driven = drive_by_the_clock(schedule)
  expect shortfalls_of(schedule.trips()) == driven.shortfalls
  expect spots_of(schedule.final_whereabouts()) == driven.spots
}

test "tracing agrees with the clock over three weeks, whatever order the lists are in" (
  term: Term,
) {
  schedule = term.schedule()
  driven = drive_by_the_clock(schedule)
  backward = Schedule {
    ..schedule,
    starts: schedule.starts.reversed(),
    rides: schedule.rides.reversed(),
    handovers: schedule.handovers.reversed(),
    sightings: schedule.sightings.reversed(),
  }

  for traced in [copy schedule, backward] {
    expect shortfalls_of(traced.trips()) == driven.shortfalls and misses_of(traced) == driven.misses
    expect spots_of(traced.final_whereabouts()) == driven.spots
  }

  // At midnight on Monday, the week's starts and that moment's handovers and sightings have been
  // made, but none of its rides.
  for monday in [day(8), day(15)] {
    earlier = Schedule {
      ..schedule,
      rides: schedule.rides.filter(ride => ride.plan.date < monday),
      handovers: schedule.handovers.filter(it => it.errand.at() <= monday.start_of_day()),
      sightings: schedule.sightings.filter(it => it.at <= monday.start_of_day()),
    }

    tuesday = monday.plus_days(1) else never
    expect spots_of(schedule.whereabouts_at(monday.start_of_day()))
      == drive_by_the_clock(earlier, until: tuesday).spots
  }
}

test "the screens' moves have just the trips and the attempts that are proved" (
  term: Term,
  removed: Booster,
) {
  var schedule = term.schedule()
  schedule.removals[removed.name] = day(8).start_of_day()
  moves = schedule.moves()
  expect moves.filter(move => move is :ride(_)) == schedule.trips().map(trip => Move.ride(trip))
  expect moves.filter(move => move is :handover(_))
    == schedule.attempts().map(attempt => Move.handover(attempt))
  expect moves.count(move => move is :sighting(..)) == schedule.sightings.size
  expect moves == moves.sorted_by(move => move.at())
}

test "no child sits in a booster whose latest start is Out of use" (term: Term) {
  schedule = Schedule { ..term.schedule(), sticky_spots: :always }
  for trip in schedule.trips() {
    for _, seat in trip.seating {
      starts = schedule.starts.filter(it => it.seat == seat and it.monday <= trip.ride.plan.date)
      expect starts.max_by(start => start.monday)?.spot != Spot.out_of_use
    }
  }
}

test "no child sits in a booster that was last said to be missing" (term: Term) {
  schedule = Schedule { ..term.schedule(), sticky_spots: :always }
  for trip in schedule.trips() {
    for _, seat in trip.seating {
      said = schedule.sightings.filter(it => it.seat == seat and it.at < trip.ride.plan.start())
      last = said.max_by(it => (it.at, it.id[..])) else continue

      // Only a week of being out of use takes the place of that.
      starts = schedule.starts.filter(it => it.seat == seat and it.monday <= trip.ride.plan.date)
      at_the_time = starts.filter(it => it.monday <= last.date()).max_by(it => it.monday)
      expect last.spot != :missing
        or at_the_time?.spot == Spot.out_of_use
        or starts.any(it => it.monday > last.date() and it.spot is :out_of_use)
    }
  }
}

test "an upgrade changes nothing before its Monday" (term: Term, week: Week) {
  monday = day(1 + 7 * week)
  was = Schedule { ..term.schedule(), sticky_spots: :not_yet }
  upgraded = Schedule { ..was, sticky_spots: :from(monday) }
  expect upgraded.between(day(1), monday).moves() == was.between(day(1), monday).moves()
  expect upgraded.between(monday, none).opening == was.between(monday, none).opening
}

// A removal comes at the very moment that a ride leaves, just before it, or while it's on the road.
type RideChoice = Int where 0 <= it <= 11
type Minutes = Int where -1 <= it <= 1

test "a removal spares the rides that have begun, and the rest agree with the clock" (
  term: Term,
  removals: [(Booster, RideChoice, Minutes); 2],
) {
  var schedule = term.schedule()
  for (booster, choice, minutes) in removals {
    if schedule.removals.has(booster.name) { continue }
    at = schedule.rides[schedule.rides.size - 1 - choice].plan.start() + 1m * minutes
    before = schedule.trips()
    schedule.removals[booster.name] = at
    for i, trip in schedule.trips() {
      if trip.ride.plan.start() <= at {
        expect trip == before[i]
      } else {
        expect not trip.finds(booster.name)
      }
    }
  }

  driven = drive_by_the_clock(schedule)
  for monday in [day(1), day(8), day(15)] {
    for trip in schedule.between(monday, none).trips() {
      expect trip.unseated.size == driven.shortfalls[trip.ride.id]
    }

    for id, misses in misses_of(schedule.between(monday, none)) {
      expect misses == driven.misses[id]
    }
  }
}

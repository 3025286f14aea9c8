// Follows the boosters through the rides, and what moves them in between. The server does this to
// flag rides, and the page to draw the week and to try out a change before it's saved.
//
// The rule is all in this file: `Event.turn` orders the events, `apply` says what each one does,
// and `Tracer.walk` goes through them. history.stet states it again for the claims. moves.stet and
// what_if.stet only serve the screens.
part history
part moves
part proofs/tracing
part what_if

import format { Flat }
import json { Json }
import time { Date }
import ./handover { Attempt, hand_over, handed_over, Handover, is_waiting }
import ./needs { Needs }
import ./ride { Ride, SchoolTime }
import ./roster { ParentId, SeatId }
import ./sighting { as_sighted, Sighting }
import ./sticky_spots { StickySpots }
import ./trip {
  drive, ending_spot, has_one_already_there, is_found, Position, Spot, Trip, Whereabouts,
}

// The organizer's word on where a booster starts a week, whatever the earlier rides did with it.
pub data Start { monday: Date, seat: SeatId, spot: Spot }

// `opening` is where the earlier weeks left each booster. `removals` says when each one that has
// been removed went out of use, which overrules all the rest. The lists may be in any order.
pub data Schedule {
  opening: Whereabouts = Map(),
  starts: List<Start> = [],
  rides: List<Ride> = [],
  handovers: List<Handover> = [],
  sightings: List<Sighting> = [],
  removals: Map<SeatId, SchoolTime> = Map(),
  needs: Flat<Needs> = Flat(Needs {}),  // Its lists are sent among these fields.
  sticky_spots: StickySpots = :always,
}

// A page that was opened on an earlier release goes on reading that name.
pub Schedule is Json { sticky_spots as "holds" }

// The organizer's word for that week, if they've given one.
pub fn Schedule.start_of(self, seat: Str, monday: Date) -> Spot? {
  @starts.first_where(start => start.seat == seat and start.monday == monday)?.spot
}

// ## The order of events

type Event = start(Start) | handover(Handover) | ride(Ride) | sighting(Sighting)

fn Event.time(self) -> SchoolTime {
  match self {
    :start(start) => start.monday.start_of_day()
    :handover(handover) => handover.errand.at()
    :ride(ride) => ride.plan.start()
    :sighting(sighting) => sighting.at
  }
}

// At any one time, a week's starts come first, then handovers, then the rides that leave, and last
// the sightings. Ids go up over time, so of two of a kind, the one that was saved first comes
// first.
fn Event.turn(self) -> (SchoolTime, Int, Str) {
  match self {
    :start(start) => (@time(), 0, start.seat)
    :handover(handover) => (@time(), 1, handover.id)
    :ride(ride) => (@time(), 2, ride.id)
    :sighting(sighting) => (@time(), 3, sighting.id)
  }
}

fn Schedule.events(self) -> List<Event> {
  claim is_permutation(result, @all_events())
  claim if @has_no_repeats() { result.strictly_sorted(comes_before) }

  var events = @starts.map(start => Event.start(start))
    + @handovers.map(handover => Event.handover(handover))
    + @rides.map(ride => Event.ride(ride))
    + @sightings.map(sighting => Event.sighting(sighting))
  events.sort_by(event => event.turn())
  proof if @has_no_repeats() { sorts_without_ties(self, events) }
  events
}

// ## What each event does

// "Out of use" holds against any sighting, and "missing" against any other start.
fn Event.counts(self, whereabouts: Whereabouts, sticky_spots: StickySpots) -> Bool {
  if not sticky_spots.apply_at(@time()) { return true }
  match self {
    :start(start) => start.spot is :out_of_use or whereabouts.get(start.seat)?.spot != Spot.missing
    :sighting(seen) => whereabouts.get(seen.seat)?.spot != Spot.out_of_use
    else => true
  }
}

// `left_waiting` has the boosters that a ride finds, but doesn't pick up.
fn apply(
  take whereabouts: Whereabouts,
  event: Event,
  sticky_spots: StickySpots,
  left_waiting: [SeatId],
) -> Whereabouts {
  spec before = old whereabouts
  spec spots_stick = sticky_spots is :always
    or (sticky_spots is :from(monday) and monday.start_of_day() <= event.time())
  claim every seat: SeatId {
    result.get(seat) == moved(before.get(seat), seat, event, spots_stick, left_waiting)
  }

  // No ride or sighting brings back a booster that's out of use.
  claim every seat, was in before {
    if spots_stick and was.spot is :out_of_use and event is :ride(_) | :sighting(_) {
      result.get(seat) == was
    }
  }

  // No ride or start makes a missing booster count.
  claim every seat, was in before {
    if spots_stick and was.spot is :missing and event is :ride(_) | :start(_) {
      result.get(seat)?.spot is some(:missing | :out_of_use)
    }
  }

  if not event.counts(whereabouts, sticky_spots) { return whereabouts }
  match event {
    :start(start) => whereabouts[start.seat] = Position { spot: start.spot, since: event.time() }
    :handover(handover) => hand_over(edit whereabouts, handover)
    :ride(ride) => drive(edit whereabouts, ride, left_waiting)
    :sighting(seen) => whereabouts[seen.seat] = seen.overrule(whereabouts.get(seen.seat))
  }

  whereabouts
}

// ## Going through the events

// Follows the boosters from event to event. It has all that an event's outcome depends on, other
// than where they are.
data Tracer { removals: Map<SeatId, SchoolTime>, needs: Needs, sticky_spots: StickySpots }

fn Schedule.tracer(self) -> Tracer {
  Tracer { removals: @removals, needs: @needs.value, sticky_spots: @sticky_spots }
}

// Returns where the boosters end up. `visit` is shown each event, with its index and where they are
// just before it.
fn Tracer.walk(
  self,
  opening: Whereabouts,
  events: [Event],
  visit: fn(Int, Event, Whereabouts),
) -> Whereabouts {
  var whereabouts = copy opening
  for done, event in events {
    invariant identical(whereabouts, followed(self, opening, events[..done]))

    visit(done, event, whereabouts)
    whereabouts = @follow(whereabouts, event)
  }

  whereabouts
}

// Where the boosters are after one more event.
fn Tracer.follow(self, take whereabouts: Whereabouts, event: Event) -> Whereabouts {
  spec before = old whereabouts
  claim identical(result, apply(before, event, @sticky_spots, passed_by(self, before, event)))

  // A ride moves just the boosters that its trip has aboard. Nobody sees where a removed one goes.
  claim if event is :ride(ride) and @trip(before, ride) returns trip {
    every seat, was in before {
      is_removed(@removals.get(seat), ride.plan.start())
        or result.get(seat) == if trip.has_aboard(seat) { dropped_off(ride, seat) } else { was }
    }
  }

  // Seating the children is slow, and only matters if a booster is already where it's to be left.
  var left_waiting = List<SeatId>()
  if event is :ride(ride) and has_one_already_there(ride.plan, whereabouts) {
    left_waiting = @trip(whereabouts, ride).left_waiting
  }

  apply(whereabouts, event, @sticky_spots, left_waiting)
}

fn Tracer.trip(self, traced: Whereabouts, ride: Ride) -> Trip {
  Trip(ride, @after_removals(traced, ride.plan.start()), @needs.for_ride(ride))
}

fn Tracer.attempt(self, traced: Whereabouts, handover: Handover) -> Attempt {
  found = @after_removals(traced, handover.errand.at())
  Attempt { handover, before: found.get(handover.errand.seat) }
}

// A booster that has been removed is traced like the rest, and is taken out of use here, before a
// child is given it or anyone is told where it is.
fn Tracer.after_removals(self, traced: Whereabouts, moment: SchoolTime) -> Whereabouts {
  claim every seat: SeatId {
    result.get(seat) == unless_removed(traced.get(seat), @removals.get(seat), moment)
  }

  claim result.keys() == traced.keys()

  var in_use = copy traced
  for seat, edit position in in_use {
    if @removals.get(seat) is some(at) and at < moment {
      position = Position { spot: :out_of_use, since: at }
    }
  }

  in_use
}

// ## What a schedule comes to

// Gives a trip for each ride, in the order that they leave.
pub fn Schedule.trips(self) -> List<Trip> {
  claim every ride in @rides {
    any trip in result { trip.ride == ride }
  }

  claim every trip in result { @rides.has(trip.ride) }
  claim if @has_no_repeats() { result.all_distinct(trip => trip.ride.id) }

  // Each is judged by where all that came before it has left the boosters.
  claim every trip in result {
    identical(trip, Trip(trip.ride, trip.before, @needs.value.for_ride(trip.ride)))
  }

  claim if @has_no_repeats() {
    every trip in result { @leads_to(trip.ride, trip.before) }
  }

  // A booster that's out on one ride is no use to another until the first has ended.
  claim if @has_no_repeats() and @rides_take_time() { never_share_a_booster(result) }

  // No child counts on a booster that was removed before their ride left, wherever it was.
  claim if @has_no_repeats() {
    every trip in result {
      every seat, at in @removals { trip.ride.plan.start() <= at or not trip.finds(seat) }
    }
  }

  (tracer, events) = (@tracer(), @events())
  var trips = List<Trip>()
  _ = tracer.walk(@opening, events, (done, event, whereabouts) => {
    invariant are_trips_for(self, events[..done], trips)
    invariant if @has_no_repeats() and @rides_take_time() {
      never_share_a_booster(trips)
        and stay_busy_until_rides_end(trips, followed(tracer, @opening, events[..done]))
    }

    proof if @has_no_repeats() { follows_the_trips(self, events, done, trips) }
    if event is :ride(ride) {
      proof if @has_no_repeats() { earlier_events(self, events, done) }
      trips.push(tracer.trip(whereabouts, ride))
    }

    prove if @has_no_repeats() and @rides_take_time() {
      if tracer.follow(whereabouts, event) returns next { stay_busy_until_rides_end(trips, next) }
    }
  })

  trips
}

// Gives an attempt for each handover, in order of time.
pub fn Schedule.attempts(self) -> List<Attempt> {
  claim every handover in @handovers {
    any attempt in result { attempt.handover == handover }
  }

  // Each is judged by where all that came before it has left its booster.
  claim if @has_no_repeats() {
    every attempt in result { attempt.before == @position_for(attempt.handover) }
  }

  (tracer, events) = (@tracer(), @events())
  var attempts = List<Attempt>()
  _ = tracer.walk(@opening, events, (done, event, whereabouts) => {
    invariant every handover in @handovers {
      if events[..done].has(:handover(handover)) {
        any attempt in attempts { attempt.handover == handover }
      }
    }

    if event is :handover(handover) {
      proof if @has_no_repeats() { earlier_events(self, events, done) }
      attempts.push(tracer.attempt(whereabouts, handover))
    }
  })

  attempts
}

// Where the boosters are, or are being driven to. A ride that leaves at `moment` hasn't moved any.
pub fn Schedule.whereabouts_at(self, moment: SchoolTime) -> Whereabouts {
  var events = @events()
  events.retain(
    event => event.time() < moment or (event.time() == moment and event is not :ride(_))
  )
  tracer = @tracer()
  tracer.after_removals(tracer.walk(@opening, events, (_, _, _) => {}), moment)
}

// Takes no notice of removals.
pub fn Schedule.final_whereabouts(self) -> Whereabouts {
  claim if @has_no_repeats() {
    identical(result, followed(@tracer(), @opening, in_order(@all_events())))
  }

  events = @events()
  proof if @has_no_repeats() { only_one_order(events, @all_events()) }
  @tracer().walk(@opening, events, (_, _, _) => {})
}

// The plan from one Monday until another, or else to its end. The earlier weeks are folded into
// its opening.
pub fn Schedule.between(take self, monday: Date, until: Date?) -> Schedule {
  claim result.rides == (old @rides).filter(ride => is_between(ride.plan.date, monday, until))
  claim result.starts == (old @starts).filter(start => is_between(start.monday, monday, until))
  claim result.handovers == (old @handovers).filter(it => is_between(it.errand.date, monday, until))
  claim result.sightings == (old @sightings).filter(it => is_between(it.date(), monday, until))
  claim identical(result.removals, old @removals)
  claim identical(result.needs, old @needs) and result.sticky_spots == old @sticky_spots
  claim if (old self).has_no_repeats() { result.has_no_repeats() }

  // Each ride finds the boosters just where it would if all the weeks were traced.
  claim if (old self).has_no_repeats() {
    every ride in result.rides {
      every found: Whereabouts {
        result.leads_to(ride, found) == (old self).leads_to(ride, found)
      }
    }
  }

  spec whole = self
  var wanted = Schedule {
    starts: @starts.filter(start => start.monday >= monday and is_before(start.monday, until)),
    rides: @rides.filter(ride => ride.plan.date >= monday and is_before(ride.plan.date, until)),
    handovers: @handovers.filter(
      it => it.errand.date >= monday and is_before(it.errand.date, until)
    ),
    sightings: @sightings.filter(it => it.date() >= monday and is_before(it.date(), until)),
    removals: @removals,
    needs: @needs,
    sticky_spots: @sticky_spots,
  }

  var earlier = self
  earlier.starts.retain(start => start.monday < monday)
  earlier.rides.retain(ride => ride.plan.date < monday)
  earlier.handovers.retain(handover => handover.errand.date < monday)
  earlier.sightings.retain(sighting => sighting.date() < monday)
  wanted.opening = earlier.final_whereabouts()
  proof if whole.has_no_repeats() {
    parts_have_no_repeats(whole, earlier, wanted, monday, until)
    folding_changes_nothing(whole, earlier, wanted, monday, until)
  }

  wanted
}

fn is_before(date: Date, end: Date?) -> Bool { end.map(it => date < it) else true }

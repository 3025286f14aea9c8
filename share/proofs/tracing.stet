// The lemmas that tracing.stet's claims need.
part of tracing

proof fn events_are_the_listed(schedule: Schedule) {
  claim every event: Event {
    schedule.all_events().has(event) == match event {
      :start(start) => schedule.starts.has(start)
      :handover(handover) => schedule.handovers.has(handover)
      :ride(ride) => schedule.rides.has(ride)
      :sighting(sighting) => schedule.sightings.has(sighting)
    }
  }
}

// ## There's just one order

spec fn have_no_ties(events: [Event]) -> Bool {
  every i in 0..events.size {
    every j in 0..i {
      comes_before(events[i], events[j]) or comes_before(events[j], events[i])
    }
  }
}

proof fn has_no_ties(schedule: Schedule) {
  require schedule.has_no_repeats()
  claim have_no_ties(schedule.all_events())
}

proof fn sorts_without_ties(schedule: Schedule, sorted: [Event]) {
  require schedule.has_no_repeats()
  require is_permutation(sorted, schedule.all_events()) and sorted.sorted(comes_before)
  claim sorted.strictly_sorted(comes_before)
}

proof fn loses_none(events: [Event]) {
  require every a in events {
    every b in events { a == b or comes_before(a, b) or comes_before(b, a) }
  }

  claim every event in events { in_order(events).has(event) }

  if events.size > 0 { loses_none(events[..events.size - 1]) }
}

proof fn only_one_order(sorted: [Event], events: [Event]) {
  require sorted.strictly_sorted(comes_before)
  require every event in sorted { events.has(event) }
  require every event in events { sorted.has(event) }
  claim identical(in_order(events), sorted)

  loses_none(events)
  same_members_sorted(in_order(events), sorted, comes_before)
}

proof fn orders_agree(first: [Event], second: [Event]) {
  require every a in first {
    every b in first { a == b or comes_before(a, b) or comes_before(b, a) }
  }

  require every event: Event { first.has(event) == second.has(event) }
  claim identical(in_order(first), in_order(second))

  loses_none(first)
  only_one_order(in_order(first), second)
}

proof fn earlier_events(schedule: Schedule, sorted: [Event], at: Int) {
  require is_permutation(sorted, schedule.all_events()) and sorted.strictly_sorted(comes_before)
  require 0 <= at < sorted.size
  claim identical(in_order(schedule.events_before(sorted[at])), sorted[..at])

  only_one_order(sorted[..at], schedule.events_before(sorted[at]))
}

// ## The trips so far

// What `Schedule.trips` claims of each trip, once it has gone through just these events.
spec fn are_trips_for(schedule: Schedule, events: [Event], trips: [Trip]) -> Bool {
  covers_each_ride = every ride in schedule.rides {
    if events.has(:ride(ride)) {
      any trip in trips { trip.ride == ride }
    }
  }

  are_seated = every trip in trips {
    schedule.rides.has(trip.ride)
      and events.has(:ride(trip.ride))
      and identical(trip, Trip(trip.ride, trip.before, schedule.needs.value.for_ride(trip.ride)))
  }

  covers_each_ride
    and are_seated
    and if schedule.has_no_repeats() {
      trips.all_distinct(trip => trip.ride.id)
        and every trip in trips { schedule.leads_to(trip.ride, trip.before) }
    }
}

// ## One ride at a time for each booster

// No booster is free until each ride that has had it is over.
spec fn stay_busy_until_rides_end(trips: [Trip], whereabouts: Whereabouts) -> Bool {
  every trip in trips {
    every found in trip.found_seats {
      if trip.has_aboard(found.seat) {
        whereabouts.get(found.seat) is some(position) and trip.ride.plan.end() <= position.since
      }
    }
  }
}

// A ride ends on the day that it leaves, and so before any later start.
proof fn follows_the_trips(schedule: Schedule, sorted: [Event], at: Int, trips: [Trip]) {
  require schedule.has_no_repeats() and 0 <= at < sorted.size
  require is_permutation(sorted, schedule.all_events()) and sorted.strictly_sorted(comes_before)
  require every trip in trips {
    schedule.rides.has(trip.ride) and sorted[..at].has(:ride(trip.ride))
  }

  claim every trip in trips {
    match sorted[at] {
      :start(start) => trip.ride.plan.end() <= start.monday.start_of_day()
      :ride(ride) => trip.ride.id != ride.id and schedule.rides.has(ride)
      else => true
    }
  }
}

// ## A removal only counts from its time

spec fn agree_until(a: Tracer, b: Tracer, moment: SchoolTime) -> Bool {
  identical(b, Tracer { ..a, removals: b.removals }) and every seat: SeatId {
    a.removals.get(seat) == b.removals.get(seat)
      or not (is_removed(a.removals.get(seat), moment) or is_removed(b.removals.get(seat), moment))
  }
}

proof fn same_in_use(a: Tracer, b: Tracer, traced: Whereabouts, moment: SchoolTime) {
  require agree_until(a, b, moment)
  claim identical(a.after_removals(traced, moment), b.after_removals(traced, moment))

  maps_go_by_entries()
}

proof fn later_removals_change_nothing(
  a: Tracer,
  b: Tracer,
  opening: Whereabouts,
  events: [Event],
  moment: SchoolTime,
) {
  require agree_until(a, b, moment)
  require every event in events { event.time() <= moment }
  claim identical(followed(a, opening, events), followed(b, opening, events))

  if events.last() is some(last) {
    rest = events[..events.size - 1]
    later_removals_change_nothing(a, b, opening, rest, moment)
    same_in_use(a, b, followed(a, opening, rest), last.time())
  }
}

// ## Folding the earlier weeks

proof fn follows_in_two_parts(
  tracer: Tracer,
  opening: Whereabouts,
  first: [Event],
  second: [Event],
) {
  claim identical(
    followed(tracer, opening, first + second),
    followed(tracer, followed(tracer, opening, first), second),
  )

  if second.size > 0 {
    follows_in_two_parts(tracer, opening, first, second[..second.size - 1])
  }
}

spec fn Event.date(self) -> Date {
  match self {
    :start(start) => start.monday
    :handover(handover) => handover.errand.date
    :ride(ride) => ride.plan.date
    :sighting(sighting) => sighting.date()
  }
}

proof fn days_come_in_order(a: Event, b: Event) {
  about comes_before(a, b)
  claim if a.date() < b.date() { comes_before(a, b) and not comes_before(b, a) }
}

spec fn are_parts(
  whole: Schedule,
  earlier: Schedule,
  wanted: Schedule,
  monday: Date,
  until: Date?,
) -> Bool {
  earlier.starts == whole.starts.filter(start => start.monday < monday)
    and earlier.rides == whole.rides.filter(ride => ride.plan.date < monday)
    and earlier.handovers == whole.handovers.filter(handover => handover.errand.date < monday)
    and earlier.sightings == whole.sightings.filter(sighting => sighting.date() < monday)
    and wanted.starts == whole.starts.filter(start => is_between(start.monday, monday, until))
    and wanted.rides == whole.rides.filter(ride => is_between(ride.plan.date, monday, until))
    and wanted.handovers == whole.handovers.filter(it => is_between(it.errand.date, monday, until))
    and wanted.sightings == whole.sightings.filter(it => is_between(it.date(), monday, until))
}

proof fn parts_have_no_repeats(
  whole: Schedule,
  earlier: Schedule,
  wanted: Schedule,
  monday: Date,
  until: Date?,
) {
  require whole.has_no_repeats() and are_parts(whole, earlier, wanted, monday, until)
  claim earlier.has_no_repeats() and wanted.has_no_repeats()

  prove whole.starts
    .filter(start => start.monday < monday)
    .all_distinct(start => (start.monday, start.seat))
}

proof fn parts_share_the_events(
  whole: Schedule,
  earlier: Schedule,
  wanted: Schedule,
  monday: Date,
  until: Date?,
) {
  require are_parts(whole, earlier, wanted, monday, until)
  claim every event in earlier.all_events() {
    whole.all_events().has(event) and event.date() < monday
  }

  claim every event in wanted.all_events() {
    whole.all_events().has(event) and event.date() >= monday
  }

  claim every event in whole.all_events() {
    if event.date() < monday { earlier.all_events().has(event) }
  }

  claim every event in whole.all_events() {
    if is_between(event.date(), monday, until) { wanted.all_events().has(event) }
  }

  events_are_the_listed(whole)
  events_are_the_listed(earlier)
  events_are_the_listed(wanted)
}

proof fn orders_join(all: [Event], first: [Event], second: [Event]) {
  require every a in all {
    every b in all { a == b or comes_before(a, b) or comes_before(b, a) }
  }

  require every event in all { first.has(event) or second.has(event) }
  require every event in first { all.has(event) }
  require every event in second { all.has(event) }
  require every a in first {
    every b in second { comes_before(a, b) }
  }

  claim identical(in_order(all), in_order(first) + in_order(second))

  loses_none(first)
  loses_none(second)
  only_one_order(in_order(first) + in_order(second), all)
}

proof fn splits_in_order(
  whole: Schedule,
  earlier: Schedule,
  wanted: Schedule,
  monday: Date,
  until: Date?,
  ride: Ride,
) {
  require whole.has_no_repeats() and are_parts(whole, earlier, wanted, monday, until)
  require is_between(ride.plan.date, monday, until)
  claim identical(
    in_order(whole.events_before(:ride(ride))),
    in_order(earlier.all_events()) + in_order(wanted.events_before(:ride(ride))),
  )

  parts_share_the_events(whole, earlier, wanted, monday, until)
  has_no_ties(whole)
  prove every event in whole.events_before(:ride(ride)) { event.date() <= ride.plan.date }
  orders_join(
    whole.events_before(:ride(ride)),
    earlier.all_events(),
    wanted.events_before(:ride(ride)),
  )
}

proof fn folding_changes_nothing(
  whole: Schedule,
  earlier: Schedule,
  wanted: Schedule,
  monday: Date,
  until: Date?,
) {
  require whole.has_no_repeats() and are_parts(whole, earlier, wanted, monday, until)
  require identical(
    wanted.opening,
    followed(whole.tracer(), whole.opening, in_order(earlier.all_events())),
  )
  require identical(wanted.tracer(), whole.tracer())
  claim every ride in wanted.rides {
    every found: Whereabouts { wanted.leads_to(ride, found) == whole.leads_to(ride, found) }
  } by {
    splits_in_order(whole, earlier, wanted, monday, until, ride)
    (first, second) = (in_order(earlier.all_events()), in_order(wanted.events_before(:ride(ride))))
    follows_in_two_parts(whole.tracer(), whole.opening, first, second)
  }
}

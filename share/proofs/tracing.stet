// The lemmas that tracing.stet's claims need.
part of tracing

// ## There's just one order

spec fn have_no_ties(events: [Event]) -> Bool {
  every i in 0..events.size {
    every j in 0..i {
      comes_before(events[i], events[j]) or comes_before(events[j], events[i])
    }
  }
}

proof fn has_no_ties(schedule: Schedule) {
  require schedule.has_no_repeats()
  claim have_no_ties(schedule.all_events())
}

proof fn sorts_without_ties(schedule: Schedule, sorted: [Event]) {
  require schedule.has_no_repeats()
  require is_permutation(sorted, schedule.all_events()) and sorted.sorted(comes_before)
  claim sorted.strictly_sorted(comes_before)

  has_no_ties(schedule)
}

proof fn loses_none(events: [Event]) {
  require every a in events {
    every b in events { a == b or comes_before(a, b) or comes_before(b, a) }
  }

  claim every event in events { in_order(events).has(event) }

  if events.size > 0 { loses_none(events[..events.size - 1]) }
}

proof fn only_one_order(sorted: [Event], events: [Event]) {
  require sorted.strictly_sorted(comes_before)
  require every event in sorted { events.has(event) }
  require every event in events { sorted.has(event) }
  claim identical(in_order(events), sorted)

  loses_none(events)
  same_members_sorted(in_order(events), sorted, comes_before)
}

proof fn earlier_events(schedule: Schedule, sorted: [Event], at: Int) {
  require is_permutation(sorted, schedule.all_events()) and sorted.strictly_sorted(comes_before)
  require 0 <= at < sorted.size
  claim identical(in_order(schedule.events_before(sorted[at])), sorted[..at])

  only_one_order(sorted[..at], schedule.events_before(sorted[at]))
}

// ## One ride at a time for each booster

// No booster is free until each ride that has had it is over.
spec fn are_held(trips: [Trip], whereabouts: Whereabouts) -> Bool {
  every trip in trips {
    every load in trip.loads {
      whereabouts.get(load.seat) is some(position) and trip.ride.plan.end() <= position.since
    }
  }
}

// A ride ends on the day that it leaves, and so before any later start.
proof fn follows_the_trips(schedule: Schedule, sorted: [Event], at: Int, trips: [Trip]) {
  require schedule.has_no_repeats() and 0 <= at < sorted.size
  require is_permutation(sorted, schedule.all_events()) and sorted.strictly_sorted(comes_before)
  require every trip in trips {
    schedule.rides.has(trip.ride) and sorted[..at].has(:ride(trip.ride))
  }

  claim every trip in trips {
    match sorted[at] {
      :start(start) => trip.ride.plan.end() <= start.monday.start_of_day()
      :ride(ride) => trip.ride.id != ride.id and schedule.rides.has(ride)
    }
  }
}

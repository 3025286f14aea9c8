import ../share/ride { day, week_after }
import ../share/tracing { drive_by_the_clock, shortfalls_of, spots_of, Term }

test "folding the earlier weeks into an opening agrees with driving them all" (term: Term) {
  var whole = term.schedule(), db = State { sticky_spots: whole.sticky_spots }
  whole.rides.retain(ride => ride.plan.is_well_formed())
  for start in whole.starts { db.put_start(start) }
  for ride in whole.rides { db.add_ride(ride) }
  for handover in whole.handovers { db.add_handover(handover) }
  for sighting in whole.sightings { db.add_sighting(sighting) }
  for row in whole.needs.value.past {
    db.past_needs.put(row.monday, PastNeeds { children: row.children })
  }

  for name in ["ada", "ben", "cleo", "dev"] {
    child = Child {
      name: "Someone",
      home: "north",
      needs_booster: whole.needs.value.current.has(name),
    }

    // Dev has been removed, but is still on his old rides.
    db.put_child(name, Listing { details: child, is_removed: name == "dev" })
  }

  for monday in [day(1), day(8), day(15), day(22)] {
    earlier = drive_by_the_clock(whole, until: monday)
    for until in [none, some(week_after(monday))] {
      var driven = drive_by_the_clock(whole, until: until else day(31))
      driven.shortfalls.retain((id, _) => not earlier.shortfalls.has(id))
      folded = db.schedule_from(monday, until)
      expect spots_of(folded.opening) == earlier.spots
      expect shortfalls_of(folded.trips()) == driven.shortfalls
      expect spots_of(folded.final_whereabouts()) == driven.spots
    }
  }
}

import time { Date }
import ./reasons { Wording }
import ./roster { Seat }
import ./tracing { World }

// Only a booster's id is in brackets.
data Marked {}

Marked is Wording {
  fn seat(self, id: Str) -> Text { "[{id}]" }
  fn place(self, id: Str) -> Text { id }
  fn car(self, id: Str) -> Text { id }
  fn parent(self, id: Str) -> Text { id }
  fn day(self, date: Date) -> Text { "{date}" }
  fn clock(self, at: SchoolTime) -> Text { "{at}" }
}

test "a short ride's forms start with the first booster in use that its reason names" (
  world: World,
  removed: [Bool; 3],
) {
  var lists = Roster {}
  for i, id in ["green", "red", "blue"] {
    details = Seat { name: "A booster", color: :gray }
    lists.seats.push(Entry { id, details, is_removed: removed[i] })
  }

  ids = listed(lists.seats).map(seat => seat.id)
  for trip in world.schedule().trips().filter(trip => not trip.is_ready()) {
    named = reasons.for_trip(Marked {}, trip)
      .filter(line => not line.contains("out of use"))
      .filter_map(line => ids.first_where(id => line.contains("[{id}]")))

    // With none, it's one that the ride doesn't find, and rather one that its driver chose.
    unfound = ids.filter(id => not trip.finds(id))
    chosen_first = unfound.filter(id => trip.ride.plan.takes(id)) + unfound
    expect seat_to_fetch(lists, trip)
      == (named + chosen_first + ids.filter(id => trip.ride.plan.takes(id)) + ids).first()
  }
}

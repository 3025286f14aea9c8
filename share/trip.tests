import ./ride { clock, day, sample_ride }

// Ada and Ben need boosters, and Cleo doesn't.
pub fn sample_trip(ride: Ride, spots: [(Str, Spot)]) -> Trip {
  before =
    Map.of(spots, ((seat, spot)) => (Text(seat), Position { spot, since: day(1).start_of_day() }))
  Trip(ride, before, ["ada", "ben"])
}

pub fn take_to(seat: Str, place: Str) -> SeatPlan { SeatPlan { seat, leave_at: place } }

const both: List<SeatPlan> = [SeatPlan { seat: "red" }, SeatPlan { seat: "blue" }]

test "a child who needs no booster is always ready to go" {
  expect sample_trip(sample_ride("tom", :to_school, ["cleo"]), []).is_ready()
}

test "two children can't share a booster" {
  ride = sample_ride("tom", each(:to_school, :from_school), ["ada", "cleo", "ben"])
  expect sample_trip(ride, [("red", :in_car("tom"))]).unseated == ["ben"]
  expect sample_trip(ride, [("red", :in_car("tom")), ("blue", :in_car("tom"))]).is_ready()
}

test "a booster that's waiting only counts if the driver chose it" {
  spots: [(Str, Spot)] = [("red", :at("ada's"))]
  expect not sample_trip(sample_ride("tom", :to_school, ["ada"]), spots).is_ready()
  expect sample_trip(sample_ride("tom", :to_school, ["ada"], both), spots).is_ready()
}

test "a booster that's anywhere else is missing" {
  spot: Spot = each(:in_car("lena"), :at("ben's"), :out_of_use)
  trip = sample_trip(sample_ride("tom", :to_school, ["ada"], [take_to("red", "school")]), [
    ("red", spot),
  ])
  expect trip.unseated == ["ada"] and trip.chosen_but_not_found() == ["red"]
}

test "a booster at a later stop is too late" {
  spots: [(Str, Spot)] = [("red", :at("ben's")), ("blue", :at("ben's"))]
  expect sample_trip(sample_ride("tom", :to_school, ["ada", "ben"], both), spots).unseated
    == ["ada"]
  expect sample_trip(sample_ride("tom", :to_school, ["ben", "ada"], both), spots).is_ready()
  expect sample_trip(sample_ride("tom", :from_school, ["ben"], both), spots).unseated == ["ben"]
}

test "a booster would help if it's waiting at the pickup and wasn't chosen" {
  spots: [(Str, Spot)] = [("red", :at("school")), ("blue", :at("ada's")), ("gray", :in_car("tom"))]
  trip = sample_trip(sample_ride("tom", :from_school, ["ada", "ben"]), spots)
  expect trip.seats_that_would_help() == ["red"]
}

test "a first stop brings a booster in time" {
  var ride = sample_ride("tom", :from_school, ["ada"], both)
  ride.plan.first_stop = "ben's"
  expect sample_trip(ride, [("red", :at("ben's"))]).seating.get("ada") == "red"
}

test "a booster from a first stop at the last child's home can seat the first child" {
  var ride = sample_ride("tom", :to_school, ["ada", "cleo", "ben"], both)
  ride.plan.first_stop = "ben's"
  trip = sample_trip(ride, [("red", :at("ben's")), ("blue", :at("cleo's"))])
  expect trip.is_ready()
  expect trip.child_in("red") == "ada" and trip.child_in("blue") == "ben"
  expect trip.route == ["ben's", "ada's", "cleo's", "ben's", "school"]
}

test "a booster is free from the moment that its last ride ends" {
  ride = sample_ride("tom", :from_school, ["ada"], both)
  ends = each("15:00", "15:01")
  position = Position { spot: :at("school"), since: day(1).at(clock(ends)) }
  expect Trip(ride, Map.of([0], _ => (Text("red"), position)), ["ada"]).is_ready()
    == (ends == "15:00")
}

test "each child sits in the booster that's going home with them" {
  seats = [take_to("red", "ben's"), take_to("blue", "ada's")]
  ride = sample_ride("tom", :from_school, ["ada", "ben"], seats)
  trip = sample_trip(ride, [("red", :at("school")), ("blue", :at("school"))])
  expect trip.child_in("red") == "ben" and trip.child_in("blue") == "ada"
}

test "a child leaves alone the booster that's going home with another" {
  ride = sample_ride("tom", :from_school, ["ben", "ada"], [take_to("red", "ada's")])
  trip = sample_trip(ride, [("red", :at("school")), ("blue", :in_car("tom"))])
  expect trip.child_in("red") == "ada" and trip.child_in("blue") == "ben"
}

import ./ride { sample_ride, SeatPlan }
import ./tracing { Schedule, World }
import ./trip { ending_spot, sample_trip, Spot, take_to }

test "a morning's list has each booster's pickup, and where it's left or kept" {
  seats = [take_to("red", "school"), SeatPlan { seat: "blue" }]
  ride = sample_ride("tom", :to_school, ["ben", "ada"], seats)
  itinerary = Itinerary(sample_trip(ride, [("red", :at("ada's")), ("blue", :in_car("tom"))]))
  expect itinerary.already_aboard == ["blue"] and itinerary.keep == ["blue"]
  expect itinerary.stops == [
    Stop { place: "ben's", get_in: ["ben"] },
    Stop { place: "ada's", collect: ["red"], get_in: ["ada"] },
    Stop { place: "school", get_out: ["ben", "ada"], leave: ["red"] },
  ]
}

test "the driver goes back with a booster that was still in use as they passed" {
  ride = sample_ride(
    "tom",
    :from_school,
    ["ada", "ben"],
    [take_to("red", "ada's"), take_to("blue", "ada's")],
  )
  stops = Itinerary(sample_trip(ride, [("red", :at("school")), ("blue", :at("school"))])).stops
  expect stops.map(stop => stop.place) == ["school", "ada's", "ben's", "ada's"]
  expect stops[1].leave == ["red"]
  expect stops[3] == Stop { place: "ada's", is_extra: true, leave: ["blue"] }
}

test "following the list never leaves a child without their booster" (world: World) {
  for trip in world.schedule().trips() { follow_list(trip) }
}

test "the list has the children get in and out in the order that the driver chose" (world: World) {
  for trip in world.schedule().trips() {
    (riders, stops) = (trip.ride.plan.riders, Itinerary(trip).stops)
    children = riders.map(rider => rider.child)

    // Children who share a home go with the first of them.
    home_by_home = riders
      .sorted_by(rider => riders.find_where(it => it.home == rider.home) else 0)
      .map(rider => rider.child)
    found = (stops.flat_map(stop => stop.get_in), stops.flat_map(stop => stop.get_out))
    if trip.ride.plan.direction is :to_school {
      expect found == (home_by_home, children)
    } else {
      expect found == (children, home_by_home)
    }
  }
}

test "a booster is on the road with a driver just if their list has it" (world: World) {
  schedule = world.schedule()
  for trip in schedule.trips() {
    list = Itinerary(trip)
    on_list = list.already_aboard + list.stops.flat_map(stop => stop.collect)
    up_to_it = schedule.rides.filter(it => {
      (it.plan.start(), it.id[..]) <= (trip.ride.plan.start(), trip.ride.id[..])
    })

    for seat, position in (Schedule { ..schedule, rides: up_to_it }).final_whereabouts() {
      expect (position != trip.before[seat]) == on_list.has(seat)
    }
  }
}

// Does as the list says, and checks the car as it pulls away from each stop.
fn follow_list(trip: Trip) {
  (itinerary, plan) = (Itinerary(trip), trip.ride.plan)
  var spots = Map.of(trip.before.keys(), seat => (copy seat, trip.before.get(seat)?.spot))
  var children = List<Text>()
  in_this_car = Spot.in_car(plan.car)
  for stop in itinerary.stops {
    for seat in stop.collect {
      expect spots.get(seat) == some(Spot.at(stop.place))
      spots[seat] = in_this_car
    }

    for seat in stop.leave {
      expect spots.get(seat) == some(in_this_car)
      spots[seat] = Spot.at(stop.place)
    }

    children = (children + stop.get_in).filter(child => not stop.get_out.has(child))
    for child in children {
      if trip.seating.get(child) is some(seat) { expect spots.get(seat) == some(in_this_car) }
    }
  }

  expect children.is_empty()
  for found in trip.found_seats {
    expect spots.get(found.seat) == some(ending_spot(plan, found.seat))
  }
}

// In these tests a child's home is named after them, as in "ada's".

pub fn day(number: Int) -> Date { Date.of(2027, 3, number) else panic("that's not in March") }
pub fn clock(text: Str) -> TimeOfDay { TimeOfDay.parse(text) else panic("that's not a time") }

// A half-hour ride on Monday, March 1, in a car that has its driver's name.
pub fn sample_ride(
  driver: Str,
  direction: Direction,
  children: [Str],
  seats: [SeatPlan] = [],
) -> Ride {
  leaves = clock(if direction is :to_school { "08:00" } else { "15:00" })
  riders = children.map(child => Rider { child, home: "{child}'s" })
  plan = Plan {
    date: day(1),
    direction,
    leaves,
    arrives: leaves.plus(30m),
    car: driver,
    riders,
    seats,
  }

  Ride { id: "{driver} {direction.name}", driver, plan }
}

pub fn leaving_at(take ride: Ride, text: Str) -> Ride {
  ride.plan.leaves = clock(text)
  ride.plan.arrives = clock(text).plus(30m)
  ride
}

test "a route visits each home once, in the riders' order" {
  var plan = sample_ride("tom", :to_school, ["ben", "ada"]).plan
  plan.riders.push(Rider { child: "bea", home: "ben's" })
  expect plan.route() == ["ben's", "ada's", "school"]
  expect plan.riders.map(rider => plan.boards_at(rider)) == [0, 1, 0]
  expect plan.riders.map(rider => plan.gets_out_at(rider)) == [2, 2, 2]

  plan.direction = :from_school
  expect plan.route() == ["school", "ben's", "ada's"]
  expect plan.riders.map(rider => plan.boards_at(rider)) == [0, 0, 0]
  expect plan.riders.map(rider => plan.gets_out_at(rider)) == [1, 2, 1]
}

test "a first stop at a drop-off is visited twice, and the child gets out the second time" {
  var plan = sample_ride("tom", :from_school, ["ada"]).plan
  plan.first_stop = "ada's"
  expect plan.route() == ["ada's", "school", "ada's"]
  expect (plan.boards_at(plan.riders[0]), plan.gets_out_at(plan.riders[0])) == (1, 2)
}

test "a driver or a car can start one ride as another ends, but no sooner" {
  first = sample_ride("tom", :to_school, ["ben"])
  var second = sample_ride("tom", :to_school, ["ada"])
  expect clash(first, leaving_at(second, "08:30")) is none
  expect clash(first, leaving_at(second, "08:29")) == :driver
  second.driver = "lena"
  expect clash(first, leaving_at(second, "07:31")) == :car
  second.plan.date = day(2)
  expect clash(first, second) is none
}

test "a child goes to school once a day, and can't come home before they've arrived" {
  first = sample_ride("tom", :to_school, ["ben", "ada"])
  expect clash(first, leaving_at(sample_ride("lena", :to_school, ["ada"]), "10:00"))
    == :child("ada")
  home_again = sample_ride("lena", :from_school, ["ada"])
  expect clash(first, leaving_at(home_again, "08:10")) == :child("ada")
  expect clash(first, home_again) is none
}

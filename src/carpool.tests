// The carpool that most scenes start from, and the helpers that they share. A scene begins on
// Monday, March 1, at 9:00.
import calls { Edit, Seen }
import time { Date }
import server/scenarios { Checkpoint, last_as_reply, TestClient, wait }
import ../share/handover { Errand }
import ../share/outlook { Flag }
import ../share/trip { Spot, take_to }
import ../share/ride { clock, day, Direction, Plan, Ride, Rider, SeatPlan }
import ../share/roster { Car, Child, find, Home, Name, Roster, School, Seat }
import ./account { signed_in }
import ./handovers
import ./lists
import ./seats
import ./sightings
import ./people { invited }
import ./rides
import ./plans

// One parent, with their car, their home and their child.
pub data Family { parent: TestClient, id: Text, car: Text, home: Text, child: Text }

// Priya's Ada and Tom's Ben need boosters, and Lena's Cleo doesn't. The red booster starts at
// Priya's home, and the blue one in Tom's van.
pub data Carpool {
  organizer: TestClient,
  priya: Family,
  tom: Family,
  lena: Family,
  red: Text,
  blue: Text,
}

pub fn set_up() -> Carpool {
  organizer = signed_in("admin")
  priya = add_family(organizer, "Priya", "Shah home", "Green Subaru", "Ada", needs_booster: true)
  tom = add_family(organizer, "Tom", "Okafor home", "White van", "Ben", needs_booster: true)
  lena = add_family(organizer, "Lena", "Berg home", "Gray Golf", "Cleo", needs_booster: false)
  (graco, britax) =
    (Seat { name: "Red Graco", color: :red }, Seat { name: "Blue Britax", color: :blue })
  red = organizer.send(Server.seats.add(day(1), :at(priya.home), graco))
  blue = organizer.send(Server.seats.add(day(1), :in_car(tom.car), britax))
  Carpool { organizer, priya, tom, lena, red, blue }
}

fn add_family(
  organizer: TestClient,
  name: Str,
  home_name: Str,
  car_name: Str,
  child_name: Str,
  needs_booster: Bool,
) -> Family {
  (parent, id) = invited(name)
  home = organizer.send(Server.lists.add_home(Home { name: home_name }))
  child = organizer.send(Server.lists.add_child(Child { name: child_name, home, needs_booster }))
  car = parent.send(Server.lists.add_car(Car { name: car_name, drivers: [id] }))
  Family { parent, id, car, home, child }
}

// That's by UTC, on a day in March.
pub fn wait_until(date: Int, at: Str) { wait(day(date).at(clock(at)) - Clock.now()) }

// ## What parents do

// A ride in this family's car, from 8:00 to 8:30 or from 15:00 to 15:30, on a day in March.
pub fn Family.plan(
  self,
  date: Int,
  direction: Direction,
  riders: [Family],
  seats: [SeatPlan] = [],
) -> Plan {
  leaves = clock(if direction is :to_school { "08:00" } else { "15:00" })
  Plan {
    date: day(date),
    direction,
    leaves,
    arrives: leaves.plus(30m),
    car: @car,
    riders: riders.map(family => Rider { child: family.child, home: family.home }),
    seats,
  }
}

// Saves such a ride, and returns it.
pub fn Family.drives(
  self,
  date: Int,
  direction: Direction,
  riders: [Family],
  seats: [SeatPlan] = [],
) -> Ride {
  plan = @plan(date, direction, riders, seats)
  Ride { id: @parent.send(Server.rides.add(plan)), driver: @id, plan }
}

// Priya takes Ada to school on that day, choosing Red Graco and leaving it there.
pub fn Carpool.take_ada_to_school(self, date: Int) -> Ride {
  @priya.drives(date, :to_school, [@priya], [take_to(@red, "school")])
}

pub fn Family.changes(self, ride: Ride, seats: [SeatPlan]) -> Ride {
  plan = @parent.send(Server.rides.update(ride.id, Edit.of(ride.plan, Plan { ..ride.plan, seats })))
  Ride { ..ride, plan }
}

// Anyone else is taken off its drivers.
pub fn Family.shares_car_with(self, others: [Family]) {
  car = find(@parent.send(Server.lists.all()).cars, @car) else never
  drivers = [copy @id] + others.map(other => other.id)
  _ = @parent.send(Server.lists.update_car(@car, Edit.of(car, Car { ..car, drivers })))
}

// It takes Red Graco from White van to Shah home.
pub fn Carpool.toms_errand(self, date: Int = 3, at: Str = "19:00") -> Errand {
  Errand {
    seat: @red,
    date: day(date),
    time: clock(at),
    from: :in_car(@tom.car),
    to: :at(@priya.home),
  }
}

// Returns the handover's id.
pub fn Family.hands_over(self, errand: Errand) -> Text {
  @parent.send(Server.handovers.add(errand))
}

pub fn Family.sees(self, seat: Str, spot: Spot) { @parent.send(Server.sightings.add(seat, spot)) }

// ## What the organizer does

pub fn Carpool.move_school_to(self, time_zone: Str) {
  school = @lists().school
  _ = @organizer.send(Server.lists.update_school(Edit.of(school, School { ..school, time_zone })))
}

// `by` is another organizer.
pub fn Carpool.change_child(self, family: Family, change: fn(edit Child), by: TestClient? = none) {
  child = find(@lists().children, family.child) else never
  var changed = copy child
  change(edit changed)
  _ = (by else @organizer).send(Server.lists.update_child(family.child, Edit.of(child, changed)))
}

// Gives the booster a start for the week of that Monday.
pub fn Carpool.set_start(self, seat: Str, monday: Date, spot: Spot?) {
  was = @organizer.send(Server.plans.outlook(monday)).schedule.start_of(seat, monday)
  @organizer.send(Server.seats.set_start(monday, seat, Seen.of(was), spot))
}

pub fn Carpool.start_red(self, monday: Int, spot: Spot?) { @set_start(@red, day(monday), spot) }

pub fn Carpool.remove_booster(self, id: Str) {
  entry = @lists().seats.first_where(seat => seat.id == id) else never
  @organizer.send(Server.seats.remove(Seen.of(entry)))
}

// ## Reading back

pub fn Carpool.rides(self) -> List<Ride> {
  @organizer.send(Server.plans.outlook(none)).schedule.rides
}

// Whether each ride is ready, in the order that they leave.
pub fn Carpool.readiness(self) -> List<Bool> {
  @organizer.send(Server.plans.outlook(none)).schedule.trips().map(trip => trip.is_ready())
}

pub fn Carpool.lists(self) -> Roster { @organizer.send(Server.lists.all()) }

pub fn Carpool.flags(self) -> List<Flag> { @organizer.send(Server.plans.outlook(none)).flags }

// Whether each handover misses, in order of time.
pub fn Carpool.misses(self) -> List<Bool> {
  @organizer.send(Server.plans.outlook(none)).schedule.attempts().map(attempt => attempt.misses())
}

// The lines of each email that they've been sent.
pub fn mail_to(name: Str, since: Checkpoint) -> List<List<Text>> {
  since.outgoing_calls("MAIL {name}@example.com").map(sent => {
    last_as_reply([copy sent]).body.lines().map(line => Text(line))
  })
}

// Turns a drawn number into one of the rides, with its driver's family.
pub fn pick_ride(families: [Family], rides: [Ride], which: Size) -> (Family, Ride)? {
  if rides.is_empty() { return none }
  ride = rides[which % rides.size]
  (try families.first_where(family => family.id == ride.driver), ride)
}

// ## Weeks that several features are tested on

// Ada rides with the red booster, which Priya takes to school on Tuesday morning, Lena brings home
// that afternoon, and Priya takes again on Wednesday. Returns those three rides.
pub fn Carpool.pass_red_along(self) -> List<Ride> {
  (to_school, to_home) = ([take_to(@red, "school")], [take_to(@red, @priya.home)])
  [
    @priya.drives(2, :to_school, [@priya], to_school),
    @lena.drives(2, :from_school, [@priya, @lena], to_home),
    @priya.drives(3, :to_school, [@priya], to_school),
  ]
}

// A whole week, for tests of layout and for pictures. On Wednesday afternoon Tom keeps the red
// booster in his van, which leaves Thursday's two rides short.
pub fn busy_week() -> Carpool {
  pool = set_up()
  (priya, tom, lena) = (pool.priya, pool.tom, pool.lena)
  (keep_red, keep_blue) = (SeatPlan { seat: pool.red }, SeatPlan { seat: pool.blue })
  to_school = [take_to(pool.red, "school"), take_to(pool.blue, "school")]
  to_homes = [take_to(pool.red, priya.home), take_to(pool.blue, tom.home)]
  _ = tom.drives(1, :to_school, [tom, priya, lena], to_school)
  _ = lena.drives(1, :from_school, [priya, tom, lena], to_homes)
  _ = priya.drives(2, :to_school, [priya, lena], [keep_red])
  _ = tom.drives(2, :to_school, [tom], [take_to(pool.blue, "school")])
  _ = priya.drives(2, :from_school, [tom, lena, priya], to_homes)
  _ = lena.drives(3, :to_school, [lena, priya, tom], to_school)
  wednesday = tom.drives(3, :from_school, [priya, lena, tom], [to_homes[0], keep_blue])
  _ = lena.drives(4, :to_school, [lena, priya], [to_school[0]])
  _ = priya.drives(4, :from_school, [lena, priya], [to_homes[0]])
  _ = tom.drives(5, :to_school, [tom, priya], to_school)
  _ = lena.drives(5, :from_school, [tom, priya, lena], to_homes)
  _ = tom.changes(wednesday, [keep_red, keep_blue])
  pool
}

// Red Graco is the only booster in use. On Wednesday, Priya takes Ada to school and leaves it
// there, and Tom takes her home and keeps it in his van. So Lena's ride on Thursday is short.
pub data Week { pool: Carpool, priyas: Ride, toms: Ride, lenas: Ride }

pub fn kept_in_the_van() -> Week {
  pool = set_up()
  pool.remove_booster(pool.blue)
  (ada, to_school) = ([copy pool.priya], [take_to(pool.red, "school")])
  priyas = pool.priya.drives(3, :to_school, ada, to_school)
  toms = pool.tom.drives(3, :from_school, ada, [SeatPlan { seat: pool.red }])
  lenas = pool.lena.drives(4, :to_school, ada, to_school)
  Week { pool, priyas, toms, lenas }
}

// Red Graco is to start next week at Shah home, for Priya's ride that Monday. On Friday, Tom says
// that it's missing. Returns her ride's id.
pub fn Carpool.lose_on_friday(self) -> Text {
  @start_red(8, :at(@priya.home))
  ride = @take_ada_to_school(8)
  wait_until(5, "09:00")
  @tom.sees(@red, :missing)
  ride.id
}

// ## An email of each kind

pub fn Carpool.rename_tom_and_red(self, tom: Name, red: Name) {
  _ = @tom.parent.send(Server.account.rename(Edit.of("Tom", tom)))
  seat = @lists().seats[0].details
  _ = @organizer.send(Server.seats.update(@red, Edit.of(seat, Seat { ..seat, name: red })))
}

// Tom cancels a ride, takes Lena off his van's drivers, and says that Red Graco is missing. She was
// to hand that over, and then to take Ada in it.
pub fn Carpool.cause_all_four_emails(self) {
  (tom, lena) = (@tom, @lena)
  tom.shares_car_with([lena])
  _ = lena.parent.send(Server.rides.add(Plan { ..lena.plan(5, :to_school, [lena]), car: tom.car }))
  _ = lena.hands_over(Errand { ..@toms_errand(), from: :at(@priya.home), to: :in_car(lena.car) })

  _ = lena.drives(4, :to_school, [@priya], [take_to(@red, "school")])
  tom.parent.send(Server.rides.cancel(Seen.of(tom.drives(2, :to_school, [tom]))))
  tom.shares_car_with([])
  tom.sees(@red, :missing)
}

// `tom` and `red` are what they have to call those two.
pub fn expect_all_four_emails(since: Checkpoint, tom: Str, red: Str) {
  wait(1m)
  sent = mail_to("admin", since) + mail_to("lena", since)
  said = sent.map(lines => lines.filter(line => line != "" and not line.starts_with("https:")))
  expect said.sorted() == [
    [
      "After a change by {tom}, a child would be without a booster when you drive on:",
      "Thursday, March 4 at 8:00 AM",
      "{red} won't be on the route. It's missing, as {tom} said on Monday, Mar 1 at 9:00 AM.",
    ],
    [
      "After a change by {tom}, a child's stop or the car may be wrong when you drive on:",
      "Friday, March 5 at 8:00 AM",
    ],
    [
      "After a change by {tom}, children may have no ride. Canceled:",
      "{tom}'s ride to school on Tuesday, March 2 at 8:00 AM",
    ],
    [
      "After a change by {tom}, you won't find the booster to hand over on:",
      "Wednesday, March 3 at 7:00 PM",
    ],
  ]
}

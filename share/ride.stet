// One ride as its driver planned it, and the route that follows from that.
import time { Date, TimeOfDay }
import ./roster { CarId, ChildId, HomeId, ParentId, PlaceId, school_id, SeatId }

// What the school's clock and calendar show. It's kept as the Moment at which UTC shows the same,
// so the plan never needs a time zone.
pub type SchoolTime = Moment

pub type Direction = to_school | from_school

// `home` is where the child is picked up on the way to school, or dropped off on the way back.
pub data Rider { key child: ChildId, home: HomeId }

// A booster that the driver will take. With no `leave_at`, it stays in the car.
pub data SeatPlan { key seat: SeatId, leave_at: PlaceId? = none }

pub data Plan {
  date: Date,
  direction: Direction,
  leaves: TimeOfDay,
  arrives: TimeOfDay,
  car: CarId,
  first_stop: PlaceId? = none,  // a stop before any pickup, to collect boosters
  riders: List<Rider> = [],     // in the order that their homes are visited
  seats: List<SeatPlan> = [],
}

pub data Ride { key id: Text, driver: ParentId, plan: Plan }

pub fn Plan.start(self) -> SchoolTime { @date.at(@leaves) }
pub fn Plan.end(self) -> SchoolTime { @date.at(@arrives) }

pub fn Plan.carries(self, child: Str) -> Bool { @riders.any(rider => rider.child == child) }
pub fn Plan.takes(self, seat: Str) -> Bool { @seats.any(chosen => chosen.seat == seat) }

// It's none for a booster that stays in the car, as one that wasn't chosen does.
pub fn Plan.destination(self, seat: Str) -> PlaceId? {
  (try @seats.first_where(chosen => chosen.seat == seat)).leave_at
}

pub fn Plan.is_well_formed(self) -> Bool {
  @leaves < @arrives
    and not @riders.is_empty()
    and Set.of(@riders.map(rider => rider.child)).size == @riders.size
    and Set.of(@seats.map(chosen => chosen.seat)).size == @seats.size
}

// Every home that it names, for a child or for a booster.
pub fn Plan.homes(self) -> List<HomeId> {
  claim every id: HomeId { result.has(id) == @names_home(id) }

  var places = @seats.filter_map(chosen => chosen.leave_at)
  if @first_stop is some(place) { places.push(place) }
  @riders.map(rider => rider.home) + places.filter(place => place != school_id)
}

pub spec fn Plan.names_home(self, id: HomeId) -> Bool {
  @riders.any(rider => rider.home == id)
    or (id != school_id and (@first_stop == id or @seats.any(chosen => chosen.leave_at == id)))
}

// The id of everything on the lists that it names.
pub fn Plan.ids(self) -> List<Text> {
  @riders.map(rider => rider.child) + @seats.map(chosen => chosen.seat) + @homes() + [copy @car]
}

// ## Weeks

pub fn this_monday(now: SchoolTime) -> Date { time.date(now).monday() }

// These stop at the ends of the calendar.
pub fn week_after(day: Date) -> Date { day.plus_days(7) else day }
pub fn week_before(day: Date) -> Date { day.plus_days(-7) else day }

pub fn last_day_to_plan(now: SchoolTime) -> Date { time.date(now + 24h * 7 * 26) }

// ## The route
// A ride makes any stop that's just for boosters, then all of its pickups, and then all of its
// drop-offs. A stop is known by its index, since the route may come to one place twice.

pub fn Plan.pickup_of(self, rider: Rider) -> PlaceId {
  if @direction is :to_school { rider.home } else { school_id }
}

pub fn Plan.drop_off_of(self, rider: Rider) -> PlaceId {
  if @direction is :to_school { school_id } else { rider.home }
}

pub spec fn Plan.picks_up_at(self, place: PlaceId) -> Bool {
  @first_stop == place or any rider in @riders {
    place == if @direction is :to_school { rider.home } else { school_id }
  }
}

fn Plan.pickups(self) -> List<PlaceId> {
  claim every place in result { @picks_up_at(place) }
  claim every rider in @riders { result.has(@pickup_of(rider)) }

  var places = List<PlaceId>()
  for rider in @riders { add_once(edit places, @pickup_of(rider)) }
  places
}

// The first stop, unless the ride begins there anyway.
fn Plan.detour(self) -> List<PlaceId> {
  place = @first_stop else return []
  if @riders.first() is some(rider) and @pickup_of(rider) == place { [] } else { [place] }
}

fn Plan.drop_offs(self) -> List<PlaceId> {
  var places = List<PlaceId>()
  for rider in @riders { add_once(edit places, @drop_off_of(rider)) }
  places
}

fn add_once(edit places: List<PlaceId>, place: Str) {
  if not places.has(place) { places.push(place) }
}

pub fn Plan.route(self) -> List<PlaceId> { @detour() + @pickups() + @drop_offs() }

pub fn Plan.boards_at(self, rider: Rider) -> Int {
  // The seating and its claims both call this, so only these would notice a mistake in it. A child
  // gets in at their own pickup, and before any drop-off.
  spec pickup = if @direction is :to_school { rider.home } else { school_id }
  claim @route().get(result) == pickup
  claim every stop in 0..=result { @picks_up_at(@route()[stop]) }

  turn = @pickups().find(@pickup_of(rider)) else panic("each rider's pickup is on the route")
  @detour().size + turn
}

pub fn Plan.gets_out_at(self, rider: Rider) -> Int {
  // The driver's list and its claim both call this, so only this claim would notice a mistake in
  // it.
  spec destination = if @direction is :to_school { school_id } else { rider.home }
  claim @route().get(result) == destination and not @route()[result + 1..].has(destination)

  @route().find_last_where(place => place == @drop_off_of(rider))
    else panic("each rider's drop-off is on the route")
}

// ## Rides that can't both happen

pub type Clash = child(ChildId) | driver | car

pub spec fn can_both_happen(a_driver: ParentId, a: Plan, b_driver: ParentId, b: Plan) -> Bool {
  at_once = a.date == b.date and a.start() < b.end() and b.start() < a.end()
  same_run = a.date == b.date and a.direction == b.direction
  share_a_child = any x in a.riders {
    any y in b.riders { x.child == y.child }
  }

  not (at_once and (a_driver == b_driver or a.car == b.car))
    and not (share_a_child and (at_once or same_run))
}

pub fn clash(a: Ride, b: Ride) -> Clash? {
  claim (result is none) == can_both_happen(a.driver, a.plan, b.driver, b.plan)

  if a.plan.date != b.plan.date { return none }
  overlaps = a.plan.start() < b.plan.end() and b.plan.start() < a.plan.end()
  if overlaps and a.driver == b.driver { return :driver }
  if overlaps and a.plan.car == b.plan.car { return :car }
  if not overlaps and a.plan.direction != b.plan.direction { return none }
  :child((try a.plan.riders.first_where(rider => b.plan.carries(rider.child))).child)
}

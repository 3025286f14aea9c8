// Plays a few weeks on the server and on a model, and compares the flags and the email after every
// step. The model keeps its own plan and drives it by the clock, so it shares no tracing with the
// server.
import calls { Edit, Seen }
import time { Date }
import server/scenarios { checkpoint, Checkpoint, last_as_reply, wait }
import ../share/ride { day, Direction, Plan, Ride, SeatPlan }
import ../share/roster { Child, find }
import ../share/tracing { drive_by_the_clock, Schedule, shortfalls_of, Start }
import ../share/trip { Spot }
import ./carpool { Carpool, Family, set_up }
import ./lists
import ./main { play }
import ./plans
import ./rides
import ./seats

table Zone | id: Str            | hours_ahead: Int {
  honolulu | "Pacific/Honolulu" | -10
  tokyo    | "Asia/Tokyo"       | 9
  utc      | "UTC"              | 0
}

table Pause | length: Duration {
  hours     | 7h
  a_night   | 17h
  days      | 50h
}

type Who = Int where 0 <= it <= 2
type Which = Int where 0 <= it <= 7
type DaysAhead = Int where 0 <= it <= 3
type Booster = red | blue
type Fate = drop_off | school | home(Who) | kept | not_taken

data Offer {
  days_ahead: DaysAhead,
  direction: Direction,
  rider: Who,
  second_rider: Who,
  first_stop: Who?,
  red: Fate,
  blue: Fate,
}

type Step =
  | plan(driver: Who, offer: Offer)
  | replan(Which, Offer)
  | change_fates(Which, red: Fate, blue: Fate)
  | cancel(Which)
  | start(Booster, is_next_week: Bool, home: Who?)
  | replace(Booster)
  | toggle_need(Who)
  | move_school(Zone)
  | pause(Pause)

// `shortfalls`, `blamed` and `seating` are by ride, and stay as they were once its week is over.
type Model {
  pool: Carpool,
  zone: Zone,
  whole: Schedule,
  shortfalls: Map<Text, Int> = Map(),
  blamed: Map<Text, Text> = Map(),
  seating: Map<Text, (Map<Text, Text>, List<Text>)> = Map(),
}

// Each round plans a ride as well as taking any step, so that there's plenty to leave short.
test "flags and email agree with a model as the weeks go by" (
  zone: Zone,
  rounds: [(Who, Offer, Step); 14],
) with scenarios {
  set_time_limit(5m)
  play(() => {
    var model = Model(set_up(), zone)
    wait(24h * 4)
    for (driver, offer, step) in rounds {
      model.take_step(:plan(driver, offer))
      model.take_step(step)
    }
  })
}

fn Model.new(take pool: Carpool, zone: Zone) -> Model {
  pool.move_school_to(zone.id)
  starts = [
    Start { monday: day(1), seat: pool.red, spot: :at(pool.priya.home) },
    Start { monday: day(1), seat: pool.blue, spot: :in_car(pool.tom.car) },
  ]

  whole = Schedule { starts, needs_booster: [pool.priya.child, pool.tom.child] }
  Model { pool, zone, whole }
}

fn Model.families(self) -> List<Family> { [@pool.priya, @pool.tom, @pool.lena] }
fn Model.now(self) -> Moment { Clock.now() + 1h * @zone.hours_ahead }
fn Model.today(self) -> Date { time.date(@now()) }

fn Model.open_rides(self) -> List<Ride> {
  @whole.rides.filter(ride => ride.plan.date >= @today().monday())
}

// ## Taking a step on both

fn Model.take_step(edit self, step: Step) {
  since = checkpoint()
  var by = @pool.organizer.send(Server.plans.outlook(none)).me
  match step {
    :plan(driver, offer) => by = @plan(@families()[driver], offer)
    :replan(which, offer) => if @pick(which) is some((family, ride)) {
      by = @replan(family, ride, @plan_for(family, offer))
    }
    :change_fates(which, red, blue) => if @pick(which) is some((family, ride)) {
      by = @replan(family, ride, Plan { ..ride.plan, seats: @seats_for(ride.plan, red, blue) })
    }
    :cancel(which) => if @pick(which) is some((family, ride)) {
      family.parent.send(Server.rides.cancel(Seen.of(ride)))
      @whole.rides.retain(other => other.id != ride.id)
      by = family.id
    }
    :start(booster, is_next_week, home) => @set_start(booster, is_next_week, home)
    :replace(booster) => @replace(booster)
    :toggle_need(who) => @toggle_need(@families()[who].child)
    :move_school(zone) => @move_school(zone)
    :pause(pause) => if @today() < day(20) { wait(pause.length) }
  }

  left_short = @retrace(by)
  @check_flags()
  @check_mail(since, left_short.filter(ride => ride.driver != by))
}

fn Model.pick(self, which: Which) -> (Family, Ride)? {
  open = @open_rides()
  if open.is_empty() { return none }
  ride = open[which % open.size]
  (try @families().first_where(family => family.id == ride.driver), ride)
}

fn Model.plan_for(self, family: Family, offer: Offer) -> Plan {
  var riders = [copy @families()[offer.rider]].list()
  if offer.second_rider != offer.rider { riders.push(@families()[offer.second_rider]) }
  var plan = family.plan(@today().day + offer.days_ahead, offer.direction, riders)
  plan.first_stop = offer.first_stop.map(who => copy @families()[who].home)
  plan.seats = @seats_for(plan, offer.red, offer.blue)
  plan
}

fn Model.seats_for(self, plan: Plan, red: Fate, blue: Fate) -> List<SeatPlan> {
  [(copy @pool.red, red), (copy @pool.blue, blue)].filter_map(((seat, fate)) => match fate {
    :drop_off => some(SeatPlan { seat, leave_at: plan.drop_off_of(plan.riders[0]) })
    :school => some(SeatPlan { seat, leave_at: "school" })
    :home(who) => some(SeatPlan { seat, leave_at: @families()[who].home })
    :kept => some(SeatPlan { seat })
    :not_taken => none
  })
}

// All the rides that go one way on a day are at the same time, and nobody shares a car.
fn Model.is_free(self, ride: Ride) -> Bool {
  @whole.rides.all(other => {
    (a, b) = (ride.plan, other.plan)
    share_a_child = a.riders.any(rider => b.riders.has(rider))
    other.id == ride.id
      or (a.date, a.direction) != (b.date, b.direction)
      or (other.driver != ride.driver and not share_a_child)
  })
}

// This and `replan` return the driver's id.
fn Model.plan(edit self, family: Family, offer: Offer) -> Text {
  plan = @plan_for(family, offer)
  adding = Server.rides.add(plan)
  if @is_free(Ride { id: "", driver: family.id, plan }) {
    @whole.rides.push(Ride { id: family.parent.send(adding), driver: family.id, plan })
  } else {
    expect family.parent.send(adding) fails e and e.kind is :invalid
  }

  family.id
}

fn Model.replan(edit self, family: Family, ride: Ride, plan: Plan) -> Text {
  changing = Server.rides.update(ride.id, Edit.of(ride.plan, plan))
  if @is_free(Ride { ..ride, plan }) {
    _ = family.parent.send(changing)
    for edit saved in @whole.rides {
      if saved.id == ride.id { saved.plan = plan }
    }
  } else {
    expect family.parent.send(changing) fails e and e.kind is :invalid
  }

  family.id
}

// With no home, a later week's start is taken away, and the first week's is at school.
fn Model.set_start(edit self, booster: Booster, is_next_week: Bool, home: Who?) {
  seat = copy (if booster is :red { @pool.red } else { @pool.blue })
  monday = day(@today().monday().day + if is_next_week { 7 } else { 0 })
  var spot = home.map(who => Spot.at(@families()[who].home))
  is_first_week = not @whole.starts.any(start => start.seat == seat and start.monday < monday)
  if spot is none and is_first_week { spot = Spot.at("school") }
  seen = Seen.of(@whole.start_of(seat, monday))
  @pool.organizer.send(Server.seats.set_start(monday, seat, seen, spot))
  @whole = @whole.starting(seat, monday, spot)
}

// The new booster waits at school, and no ride has chosen it yet.
fn Model.replace(edit self, booster: Booster) {
  edit id = if booster is :red { @pool.red } else { @pool.blue }
  entry = @pool.organizer.send(Server.lists.all()).seats.first_where(it => it.id == id) else never
  @pool.organizer.send(Server.seats.remove(Seen.of(entry)))
  @whole.removals[id] = Clock.now() + 1h * @zone.hours_ahead
  monday = time.date(@whole.removals[id]).monday()
  id = @pool.organizer.send(Server.seats.add(monday, :at("school"), entry.details))
  @whole.starts.push(Start { monday, seat: id, spot: :at("school") })
}

fn Model.toggle_need(edit self, id: Text) {
  child = find(@pool.lists().children, id) else never
  toggling = Edit.of(child, Child { ..child, needs_booster: not child.needs_booster })
  _ = @pool.organizer.send(Server.lists.update_child(id, toggling))
  @whole.needs_booster.retain(other => other != id)
  if not child.needs_booster { @whole.needs_booster.push(id) }
}

// That may reopen the week that has just ended.
fn Model.move_school(edit self, zone: Zone) {
  @pool.move_school_to(zone.id)
  @zone = zone
  now = @now()
  for _, edit at in @whole.removals { at = min(at, now) }
}

// ## Comparing them

// Returns the rides that have got shorter, and aren't over.
fn Model.retrace(edit self, by: Str) -> List<Ride> {
  driven = drive_by_the_clock(@whole)
  shorter =
    @open_rides().filter(ride => driven.shortfalls[ride.id] > (@shortfalls.get(ride.id) else 0))
  for ride in shorter { @blamed[ride.id] = by }
  for ride in @open_rides() { @shortfalls[ride.id] = driven.shortfalls[ride.id] }
  shorter.filter(ride => ride.plan.date.at(ride.plan.arrives) > @now())
}

fn Model.check_flags(edit self) {
  var flagged = Map<Text, Text>()
  for monday in [day(1), day(8), day(15), day(22)].filter(monday => monday <= @today()) {
    outlook = @pool.organizer.send(Server.plans.outlook(monday))
    for flag in outlook.flags { flagged[flag.ride] = flag.by }

    // The page draws each ride from these trips.
    trips = outlook.schedule.trips()
    shown = if outlook.is_over() {
      @whole.rides.filter(ride => ride.plan.date.monday() == monday)
    } else {
      @open_rides()
    }

    expect shortfalls_of(trips) == Map.of(shown, ride => (copy ride.id, @shortfalls[ride.id]))
    for trip in trips {
      seated = (copy trip.seating, copy trip.unseated)
      if outlook.is_over() {
        expect seated == @seating[trip.ride.id]
      } else {
        @seating[trip.ride.id] = seated
      }
    }
  }

  short = @whole.rides.filter(ride => @shortfalls[ride.id] > 0)
  expect flagged == Map.of(short, ride => (copy ride.id, copy @blamed[ride.id]))
}

fn Model.check_mail(self, since: Checkpoint, to_tell: [Ride]) {
  wait(20s)
  for i, name in ["priya", "tom", "lena"] {
    theirs = to_tell.filter(ride => ride.driver == @families()[i].id).map(ride => ride.id)
    sent = since.outgoing_calls("MAIL {name}@example.com")
    expect sent.size == min(theirs.size, 1)
    if sent.is_empty() { continue }
    lines = last_as_reply(sent).body.lines()
    linked = lines.filter_map(line => Text(try line.strip_prefix("https://app.example/rides/")))
    expect linked.sorted() == theirs.sorted()
  }
}

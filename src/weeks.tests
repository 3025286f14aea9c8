// Plays a few weeks on the server and on a model, and compares the flags and the email after every
// step. The model keeps its own plan and drives it by the clock, so it shares no tracing with the
// server.
import calls { Edit, Seen }
import format { Flat }
import test_tabs { css }
import time { Date }
import zone as calendar
import server/scenarios { checkpoint, Checkpoint, wait }
import ../share/handover { Errand, Handover }
import ../share/needs { Needs, NeedsBefore }
import ../share/ride { clock, day, Direction, Plan, Ride, SeatPlan }
import ../share/roster { find, Seat }
import ../share/sighting { Sighting }
import ../share/tracing { drive_by_the_clock, Schedule, shortfalls_of, Start }
import ../share/trip { Spot, Trip }
import ./carpool { Carpool, Family, mail_to, pick_ride, set_up }
import ./handovers
import ./main { play }
import ./plans
import ./rides
import ./seats

table Zone | id: Str            | hours_ahead: Int {
  honolulu | "Pacific/Honolulu" | -10
  tokyo    | "Asia/Tokyo"       | 9
  utc      | "UTC"              | 0
}

table Pause | length: Duration {
  hours     | 7h
  a_night   | 17h
  days      | 50h
}

type Who = Int where 0 <= it <= 2
type Which = Int where 0 <= it <= 7
type DaysAhead = Int where 0 <= it <= 3
type Booster = red | blue
type Fate = drop_off | school | home(Who) | kept | not_taken

data Offer {
  days_ahead: DaysAhead,
  direction: Direction,
  rider: Who,
  second_rider: Who,
  first_stop: Who?,
  red: Fate,
  blue: Fate,
}

type Where = school | home(Who) | car(Who)

// A handover's time, by what the rides are doing then.
table Hour | text: Str {
  leaving  | "08:00"
  arriving | "08:30"
  on_road  | "15:15"
  evening  | "19:00"
}

// With no `from`, it's where the model has the booster as that day begins.
data Carry {
  parent: Who,
  booster: Booster,
  days_ahead: DaysAhead,
  hour: Hour,
  from: Where?,
  to: Where,
}

type Step =
  | plan(driver: Who, offer: Offer)
  | replan(Which, Offer)
  | change_fates(Which, red: Fate, blue: Fate)
  | cancel(Which)
  | hand_over(Carry)
  | cancel_handover(Which, by: Who?)
  | see(Who, Booster, Where?)
  | start(Booster, is_next_week: Bool, home: Who?)
  | put_out_of_use(Booster, is_next_week: Bool)
  | replace(Booster)
  | toggle_need(Who)
  | move_school(Zone)
  | pause(Pause)
  | wait_for_a_ride

// `shortfalls`, `blamed` and `seating` are by ride, and stay as they were once its week is over.
// `misses` is by handover.
type Model {
  pool: Carpool,
  zone: Zone,
  whole: Schedule,
  shortfalls: Map<Text, Int> = Map(),
  blamed: Map<Text, Text> = Map(),
  seating: Map<Text, (Map<Text, Text>, List<Text>)> = Map(),
  misses: Map<Text, Bool> = Map(),
}

// Each round plans a ride and a handover as well as taking any step, so that there's plenty to
// leave short.
test "flags and email agree with a model as the weeks go by" (
  zone: Zone,
  rounds: [(Who, Offer, Carry, Step); 14],
) with scenarios, test_tabs {
  set_time_limit(5m)
  play(() => {
    var model = Model(set_up(), zone)
    wait(24h * 4)
    for (driver, offer, carry, step) in rounds {
      model.take_step(:plan(driver, offer))
      model.take_step(:hand_over(carry))
      model.take_step(step)
    }
  })
}

fn Model.new(take pool: Carpool, zone: Zone) -> Model {
  pool.move_school_to(zone.id)
  starts = [
    Start { monday: day(1), seat: pool.red, spot: :at(pool.priya.home) },
    Start { monday: day(1), seat: pool.blue, spot: :in_car(pool.tom.car) },
  ]

  whole = Schedule { starts, needs: Flat(Needs { current: [pool.priya.child, pool.tom.child] }) }
  Model { pool, zone, whole }
}

fn Model.families(self) -> List<Family> { [@pool.priya, @pool.tom, @pool.lena] }
fn Model.now(self) -> Moment { Clock.now() + 1h * @zone.hours_ahead }
fn Model.today(self) -> Date { time.date(@now()) }

fn Model.open_rides(self) -> List<Ride> {
  @whole.rides.filter(ride => ride.plan.date >= @today().monday())
}

// ## Taking a step on both

fn Model.take_step(edit self, step: Step) {
  (before, open) = (@pool.organizer.send(Server.plans.outlook(none)), @open_rides())
  var since = checkpoint(), by = copy before.me
  match step {
    :plan(driver, offer) => by = @plan(@families()[driver], offer)
    :replan(which, offer) => if pick_ride(@families(), open, which) is some((family, ride)) {
      by = @replan(family, ride, @plan_for(family, offer))
    }
    :change_fates(which, red, blue) => if pick_ride(@families(), open, which)
        is some((family, ride)) {
      by = @replan(family, ride, Plan { ..ride.plan, seats: @seats_for(ride.plan, red, blue) })
    }
    :cancel(which) => if pick_ride(@families(), open, which) is some((family, ride)) {
      family.parent.send(Server.rides.cancel(Seen.of(ride)))
      @whole.rides.retain(other => other.id != ride.id)
      by = family.id
    }
    :hand_over(carry) => by = @hand_over(carry)
    :cancel_handover(which, who) => by = @cancel_handover(which, who) else by
    :see(who, booster, place) => by = @see(@families()[who], booster, place)
    :start(booster, is_next_week, home) =>
      @set_start(booster, is_next_week, home.map(who => @spot(:home(who))))
    :put_out_of_use(booster, is_next_week) => @set_start(booster, is_next_week, :out_of_use)
    :replace(booster) => {
      // That's two changes, and an email's reason is from just after the first.
      details = @remove(booster)
      @compare(since, by)
      since = checkpoint()
      @add(booster, details)
    }
    :toggle_need(who) => @toggle_need(@families()[who])
    :move_school(zone) => @move_school(zone)
    :pause(pause) => if @today() < day(20) { wait(pause.length) }
    :wait_for_a_ride => if @today() < day(20) {
      on_the_road = @today().at(clock("15:10"))
      wait(on_the_road - @now() + if on_the_road > @now() { 0h } else { 17h })
    }
  }

  if step is :hand_over(_) | :cancel_handover(..) | :see(..) {
    after = @pool.organizer.send(Server.plans.outlook(none))
    expect begun(after.schedule, before.now) == begun(before.schedule, before.now)
  }

  @compare(since, by)
}

// Each week keeps the needs that it ends with, unless a time zone reopens it.
fn Model.close_weeks(edit self) {
  monday = @today().monday()
  @whole.needs.value.past.retain(row => row.monday <= monday)
  if @whole.needs.value.past.all(row => row.monday != monday) {
    @whole.needs.value.past.push(NeedsBefore { monday, children: @whole.needs.value.current })
  }
}

fn Model.compare(edit self, since: Checkpoint, by: Str) {
  @close_weeks()
  (left_short, missed) = @retrace(by)
  @check_flags()
  @check_mail(since, left_short.filter(it => it.driver != by), missed.filter(it => it.parent != by))
}

fn begun(schedule: Schedule, now: Moment) -> List<Trip> {
  schedule.trips().filter(trip => trip.ride.plan.start() <= now)
}

fn Model.plan_for(self, family: Family, offer: Offer) -> Plan {
  var riders = [copy @families()[offer.rider]].list()
  if offer.second_rider != offer.rider { riders.push(@families()[offer.second_rider]) }
  var plan = family.plan(@today().day + offer.days_ahead, offer.direction, riders)
  plan.first_stop = offer.first_stop.map(who => copy @families()[who].home)
  plan.seats = @seats_for(plan, offer.red, offer.blue)
  plan
}

fn Model.seats_for(self, plan: Plan, red: Fate, blue: Fate) -> List<SeatPlan> {
  [(copy @pool.red, red), (copy @pool.blue, blue)].filter_map(((seat, fate)) => match fate {
    :drop_off => some(SeatPlan { seat, leave_at: plan.drop_off_of(plan.riders[0]) })
    :school => some(SeatPlan { seat, leave_at: "school" })
    :home(who) => some(SeatPlan { seat, leave_at: @families()[who].home })
    :kept => some(SeatPlan { seat })
    :not_taken => none
  })
}

// All the rides that go one way on a day are at the same time, and nobody shares a car.
fn Model.is_free(self, ride: Ride) -> Bool {
  @whole.rides.all(other => {
    (a, b) = (ride.plan, other.plan)
    share_a_child = a.riders.any(rider => b.riders.has(rider))
    other.id == ride.id
      or (a.date, a.direction) != (b.date, b.direction)
      or (other.driver != ride.driver and not share_a_child)
  })
}

// This and `replan` return the driver's id.
fn Model.plan(edit self, family: Family, offer: Offer) -> Text {
  plan = @plan_for(family, offer)
  adding = Server.rides.add(plan)
  if @is_free(Ride { id: "", driver: family.id, plan }) {
    @whole.rides.push(Ride { id: family.parent.send(adding), driver: family.id, plan })
  } else {
    expect family.parent.send(adding) fails e and e.kind is :invalid
  }

  family.id
}

fn Model.replan(edit self, family: Family, ride: Ride, plan: Plan) -> Text {
  changing = Server.rides.update(ride.id, Edit.of(ride.plan, plan))
  if @is_free(Ride { ..ride, plan }) {
    _ = family.parent.send(changing)
    for edit saved in @whole.rides {
      if saved.id == ride.id { saved.plan = plan }
    }
  } else {
    expect family.parent.send(changing) fails e and e.kind is :invalid
  }

  family.id
}

fn Model.id_of(self, booster: Booster) -> Text {
  if booster is :red { @pool.red } else { @pool.blue }
}

fn Model.spot(self, place: Where) -> Spot {
  match place {
    :school => :at("school")
    :home(who) => :at(@families()[who].home)
    :car(who) => :in_car(@families()[who].car)
  }
}

// This and the next two return the id of whoever tried it.
fn Model.hand_over(edit self, carry: Carry) -> Text {
  family = @families()[carry.parent]
  (seat, date) = (@id_of(carry.booster), day(@today().day + carry.days_ahead))
  overnight = drive_by_the_clock(@whole, until: date).spots.get(seat) else :at("school")
  from = carry.from.map(place => @spot(place)) else overnight
  errand = Errand { seat, date, time: clock(carry.hour.text), from, to: @spot(carry.to) }
  if date.at(errand.time) > @now() and from != errand.to and from is not :missing | :out_of_use {
    @whole.handovers.push(Handover { id: family.hands_over(errand), parent: family.id, errand })
  } else {
    expect family.hands_over(errand) fails e and e.kind is :invalid
  }

  family.id
}

// With no `who`, its own parent tries.
fn Model.cancel_handover(edit self, which: Which, who: Who?) -> Text? {
  if @whole.handovers.is_empty() { return none }
  handover = @whole.handovers.reversed()[which % @whole.handovers.size]
  owner = try @families().find_where(family => family.id == handover.parent)
  (family, errand) = (@families()[who else owner], handover.errand)
  canceling = Server.handovers.cancel(handover.id)
  if family.id == handover.parent and errand.date.at(errand.time) > @now() {
    family.parent.send(canceling)
    @whole.handovers.retain(other => other.id != handover.id)
  } else {
    expect family.parent.send(canceling) fails e
      and e.kind == if family.id == handover.parent { :invalid } else { :forbidden }
  }

  family.id
}

fn Model.see(edit self, family: Family, booster: Booster, place: Where?) -> Text {
  (seat, spot) = (@id_of(booster), place.map(it => @spot(it)) else :missing)
  starts = @whole.starts.filter(start => start.seat == seat and start.monday <= @today())
  if starts.max_by(start => start.monday)?.spot == Spot.out_of_use {
    expect family.sees(seat, spot) fails e and e.kind is :invalid
  } else {
    family.sees(seat, spot)
    @whole.sightings.push(Sighting { id: "", parent: family.id, seat, spot, at: @now() })
  }

  family.id
}

// With none `chosen`, a later week's start is taken away, and the first week's is at school.
fn Model.set_start(edit self, booster: Booster, is_next_week: Bool, chosen: Spot?) {
  seat = @id_of(booster)
  monday = day(@today().monday().day + if is_next_week { 7 } else { 0 })
  var spot = copy chosen
  is_first_week = not @whole.starts.any(start => start.seat == seat and start.monday < monday)
  if spot is none and is_first_week { spot = Spot.at("school") }
  seen = Seen.of(@whole.start_of(seat, monday))
  @pool.organizer.send(Server.seats.set_start(monday, seat, seen, spot))
  @whole = @whole.starting(seat, monday, spot)
}

fn Model.remove(edit self, booster: Booster) -> Seat {
  id = @id_of(booster)
  @pool.remove_booster(id)
  @whole.removals[id] = @now()
  find(@pool.lists().seats, id) else never
}

// The new booster waits at school, and no ride has chosen it yet.
fn Model.add(edit self, booster: Booster, details: Seat) {
  monday = @today().monday()
  id = @pool.organizer.send(Server.seats.add(monday, :at("school"), details))
  @whole.starts.push(Start { monday, seat: id, spot: :at("school") })
  if booster is :red { @pool.red = id } else { @pool.blue = id }
}

fn Model.toggle_need(edit self, family: Family) {
  @pool.change_child(family, child => child.needs_booster = not child.needs_booster)
  edit in_need = @whole.needs.value.current
  if in_need.find(family.child) is some(at) {
    _ = in_need.remove(at)
  } else {
    in_need.push(family.child)
  }
}

// That may reopen the week that has just ended.
fn Model.move_school(edit self, zone: Zone) {
  @pool.move_school_to(zone.id)
  @zone = zone
  now = @now()
  for _, edit at in @whole.removals { at = min(at, now) }
  for edit sighting in @whole.sightings { sighting.at = min(sighting.at, now) }
}

// ## Comparing them

// Returns the rides that have got shorter and aren't over, and the handovers to come that have
// begun to miss.
fn Model.retrace(edit self, by: Str) -> (List<Ride>, List<Handover>) {
  driven = drive_by_the_clock(@whole)
  shorter =
    @open_rides().filter(ride => driven.shortfalls[ride.id] > (@shortfalls.get(ride.id) else 0))
  for ride in shorter { @blamed[ride.id] = by }
  for ride in @open_rides() { @shortfalls[ride.id] = driven.shortfalls[ride.id] }
  missed = @whole.handovers.filter(it => {
    driven.misses[it.id]
      and @misses.get(it.id) == false
      and it.errand.date.at(it.errand.time) > @now()
  })

  @misses = driven.misses
  (shorter.filter(ride => ride.plan.date.at(ride.plan.arrives) > @now()), missed)
}

fn Model.check_flags(edit self) {
  var flagged = Map<Text, Text>()
  for monday in [day(1), day(8), day(15), day(22)].filter(monday => monday <= @today()) {
    outlook = @pool.organizer.send(Server.plans.outlook(monday))
    for flag in outlook.flags { flagged[flag.ride] = flag.by }

    expect Map.of(outlook.attempts(), it => (copy it.handover.id, it.misses())) == Map.of(
      @whole.handovers.filter(it => it.errand.date.monday() == monday),
      it => (copy it.id, @misses[it.id]),
    )

    // The page draws each ride from these trips.
    trips = outlook.schedule.trips()
    shown = if outlook.is_over() {
      @whole.rides.filter(ride => ride.plan.date.monday() == monday)
    } else {
      @open_rides()
    }

    expect shortfalls_of(trips) == Map.of(shown, ride => (copy ride.id, @shortfalls[ride.id]))
    for trip in trips {
      seated = (copy trip.seating, copy trip.unseated)
      if outlook.is_over() {
        expect seated == @seating[trip.ride.id]
      } else {
        @seating[trip.ride.id] = seated
      }
    }
  }

  short = @whole.rides.filter(ride => @shortfalls[ride.id] > 0)
  expect flagged == Map.of(short, ride => (copy ride.id, copy @blamed[ride.id]))
}

fn Model.check_mail(self, since: Checkpoint, short: [Ride], missed: [Handover]) {
  wait(20s)
  for i, name in ["priya", "tom", "lena"] {
    id = @families()[i].id
    theirs = short.filter(ride => ride.driver == id).map(ride => ride.id)
    times =
      missed.filter(it => it.parent == id).map(it => it.errand.date.at(it.errand.time)).sorted()
    sent = mail_to(name, since)
    expect sent.size == min(theirs.size, 1) + min(times.size, 1)
    for lines in sent {
      if lines[0].contains("hand over") {
        expect lines.filter(line => line.contains("March"))
          == times.map(at => calendar.format("%A, %B %-d at %-I:%M %p", at))
      } else {
        linked = lines.filter_map(line => Text(try line.strip_prefix("https://app.example/rides/")))
        expect linked.sorted() == theirs.sorted()
        @check_reasons(lines)
      }
    }
  }
}

// Each ride's reason is what its page says, but for the names of places.
fn Model.check_reasons(self, lines: [Text]) {
  for part in lines[2..].join("\n").split_text("\n\n") {
    said = part.lines()
    tab = @pool.organizer.open_tab(
      said[said.size - 1].strip_prefix("https://app.example") else never
    )
    shown = tab.texts(css(".sheet .notice:not(.knock-on) .reasons li:not(.muted)"))
    tab.close()
    expect not shown.is_empty()
    expect said[1..said.size - 1].map(line => line.replace(" on your route", ""))
      == shown.map(line => {
        var plain = line.replace("School", "the school")
        for home in ["Shah home", "Okafor home", "Berg home"] {
          plain = plain.replace(home, "a home")
        }

        plain
      })
  }
}

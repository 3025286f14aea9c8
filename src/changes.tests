// Makes any changes to the lists and the rides. After each, it works out from the plan alone what
// the week has to show and who has to be emailed, whichever call made the change.
import calls { Edit, Seen }
import test_tabs { css }
import time { Date }
import server/scenarios { checkpoint, Checkpoint, wait }
import ../share/outlook { Outlook }
import ../share/ride { day, Direction, Plan, Ride }
import ../share/roster { Car, find, Roster }
import ./account { signed_in }
import ./carpool { Carpool, Family, mail_to, pick_ride, set_up }
import ./lists
import ./main { play }
import ./plans
import ./rides
import ./people

type Who = Int where 0 <= it <= 2
type Which = Int where 0 <= it <= 5
type DaysAhead = Int where 0 <= it <= 2

// With no `stop`, the child is fetched from where they live.
data Offer { days_ahead: DaysAhead, direction: Direction, child: Who, stop: Who?, in_van: Bool }

type Step =
  | plan(driver: Who, offer: Offer)
  | change_stop(Which, home: Who)
  | cancel(Which)
  | remove_and_let_back(is_lena: Bool)
  | copy_week(Who)
  | move(child: Who, home: Who, by_tom: Bool)
  | toggle_van_driver(Who, by_tom: Bool)
  | pause(is_overnight: Bool)

// Tom is an organizer too, and all three start as drivers of his van. No child needs a booster, so
// none of the email is about those. Everyone is named after a child.
data Scene { pool: Carpool, families: List<Family> }

test "after any change, the week and the email say what has gone wrong" (
  rounds: [(Who, Offer, Step); 8],
) with scenarios, test_tabs {
  set_time_limit(5m)
  play(() => {
    var scene = Scene(set_up())
    for (driver, offer, step) in rounds {
      scene.try_step(:plan(driver, offer))
      scene.try_step(step)
      scene.check_week()
    }
  })
}

fn Scene.new(take pool: Carpool) -> Scene {
  pool.organizer.send(Server.people.set_role(pool.tom.id, :organizer))
  pool.tom.shares_car_with([pool.priya, pool.lena])
  for family in [pool.priya, pool.tom] {
    pool.change_child(family, child => child.needs_booster = false)
  }

  for (client, name) in [
    (pool.priya.parent, "Ada's mom"),
    (pool.tom.parent, "Tom for Ben"),
    (pool.lena.parent, "Cleo's mom"),
    (pool.organizer, "Aunt of Cleo"),
  ] {
    _ = client.send(Server.account.rename(Edit.of(client.send(Server.account.me()).name, name)))
  }

  Scene { families: [pool.priya, pool.tom, pool.lena], pool }
}

fn Scene.outlook(self) -> Outlook { @pool.organizer.send(Server.plans.outlook(none)) }

fn Scene.try_step(edit self, step: Step) {
  (before, since) = (@outlook(), checkpoint())
  by = @take_step(before, step) catch refusal {
    expect refusal.kind is :invalid
    copy before.me
  }

  after = @outlook()
  if step is :move(..) | :toggle_van_driver(..) {
    expect after.schedule.rides == before.schedule.rides and after.flags.is_empty()
  }

  wait(20s)
  ids = @families.map(family => family.id) + [copy after.me]
  for i, name in ["priya", "tom", "lena", "admin"] {
    (id, is_organizer) = (ids[i], name is "tom" | "admin")
    sent = mail_to(name, since)
    expect sent.map(links_in)
      == if id == by { [] } else { owed_to(id, is_organizer, before, after) }
    for line in sent.flat_map(lines => lines) {
      expect not ["Ada", "Ben", "Cleo", "Shah", "Okafor", "Berg"].any(word => line.contains(word))
    }
  }
}

// Returns the id of whoever took it.
fn Scene.take_step(edit self, outlook: Outlook, step: Step) -> Text {
  (lists, rides) = (outlook.lists, outlook.schedule.rides)
  match step {
    :plan(driver, offer) => {
      (family, rider) = (@families[driver], @families[offer.child])
      var plan = family.plan(outlook.today().day + offer.days_ahead, offer.direction, [copy rider])
      lives_at = (find(lists.children, rider.child) else never).home
      plan.riders[0].home = offer.stop.map(who => copy @families[who].home) else lives_at
      if offer.in_van { plan.car = @pool.tom.car }
      _ = family.parent.send(Server.rides.add(plan))
      family.id
    }
    :change_stop(which, home) => {
      (family, ride) = pick_ride(@families, rides, which) else return outlook.me
      var plan = copy ride.plan
      plan.riders[0].home = @families[home].home
      _ = family.parent.send(Server.rides.update(ride.id, Edit.of(ride.plan, plan)))
      family.id
    }
    :cancel(which) => {
      (family, ride) = pick_ride(@families, rides, which) else return outlook.me
      family.parent.send(Server.rides.cancel(Seen.of(ride)))
      family.id
    }
    :remove_and_let_back(is_lena) => {
      (who, name) = if is_lena { (2, "lena") } else { (0, "priya") }
      @pool.organizer.send(Server.people.remove(@families[who].id))
      @pool.organizer.send(Server.people.let_in(@families[who].id))
      @families[who].parent = signed_in(name)
      outlook.me
    }
    :copy_week(who) => {
      _ = @families[who].parent.send(Server.rides.copy_last_week(day(outlook.monday.day + 7)))
      @families[who].id
    }
    :move(who, home, by_tom) => {
      client = if by_tom { @pool.tom.parent } else { @pool.organizer }
      @pool.change_child(@families[who], child => child.home = @families[home].home, by: client)
      if by_tom { @pool.tom.id } else { outlook.me }
    }
    :toggle_van_driver(who, by_tom) => {
      (van, id) = (find(lists.cars, @pool.tom.car) else never, @families[who].id)
      var drivers = van.drivers.filter(driver => driver != id)
      if not van.drivers.has(id) { drivers.push(id) }
      client = if by_tom { @pool.tom.parent } else { @pool.organizer }
      _ = client.send(Server.lists.update_car(@pool.tom.car, Edit.of(van, Car { ..van, drivers })))
      if by_tom { @pool.tom.id } else { outlook.me }
    }
    :pause(is_overnight) => {
      // From 9:00, the shorter one comes to the middle of the ride home.
      wait(if is_overnight { 17h } else { 6h + 5m })
      outlook.me
    }
  }
}

// ## What's right

// Each warning that the ride should have, with the id of the child or the car that it's about.
fn stale_parts(lists: Roster, ride: Ride, now: Moment) -> List<(Text, Text)> {
  var found = List<(Text, Text)>()
  if now >= ride.plan.date.at(ride.plan.arrives) { return found }
  for rider in ride.plan.riders {
    child = find(lists.children, rider.child) else never
    home = find(lists.homes, child.home) else never
    if child.home != rider.home {
      found.push((copy rider.child, "{child.name} lives at {home.name}"))
    }
  }

  car = find(lists.cars, ride.plan.car) else never
  if not car.drivers.has(ride.driver) {
    found.push((copy ride.plan.car, "{lists.parent_name(ride.driver)} no longer drives {car.name}"))
  }

  found
}

fn in_time_order(rides: [Ride]) -> List<Ride> {
  rides.sorted_by(ride => (ride.plan.date, ride.plan.leaves, ride.id[..]))
}

// The links in each email that they should get.
fn owed_to(id: Str, is_organizer: Bool, before: Outlook, after: Outlook) -> List<List<Text>> {
  stale = in_time_order(after.schedule.rides).filter(ride => {
    had = stale_parts(before.lists, ride, after.now).map(part => part.0)
    ride.driver == id and stale_parts(after.lists, ride, after.now).any(part => not had.has(part.0))
  })

  lost = in_time_order(before.schedule.rides).filter(ride => {
    is_gone = after.schedule.rides.all(other => other.id != ride.id)
    is_organizer and is_gone and after.now < ride.plan.date.at(ride.plan.leaves)
  })

  emails = [
    stale.map(ride => Text("/rides/{ride.id}")),
    lost.map(ride => Text("/?week={ride.plan.date.monday()}")),
  ]

  emails.filter(links => not links.is_empty())
}

fn links_in(lines: List<Text>) -> List<Text> {
  lines.filter_map(line => Text(try line.strip_prefix("https://app.example")))
}

fn Scene.check_week(self) {
  (outlook, tab) = (@outlook(), @pool.organizer.open_tab("/"))
  this_week = outlook.schedule.rides.filter(ride => ride.plan.date.monday() == outlook.monday)
  warnings =
    in_time_order(this_week).flat_map(ride => stale_parts(outlook.lists, ride, outlook.now))
  expect tab.texts(css(".ride-card .warnings li")) == warnings.map(part => part.1)
  days = outlook.days().filter(date => date >= outlook.today())
  expect tab.texts(css(".no-ride")) == days.flat_map(date => @without_rides(outlook, date))
  tab.close()
}

fn Scene.without_rides(self, outlook: Outlook, date: Date) -> List<Text> {
  [(Direction.to_school, "to school"), (Direction.from_school, "home")].filter_map(
    ((direction, way)) => {
      riding = outlook.schedule.rides
        .filter(ride => (ride.plan.date, ride.plan.direction) == (date, direction))
        .map(ride => ride.plan.riders[0].child)
      left = @families.map(family => family.child).filter(child => not riding.has(child))
      match left.map(child => outlook.lists.child_name(child))[..] {
        [] => none
        [one] => some(Text("No ride: {one}"))
        [one, two] => some(Text("No ride: {one} and {two}"))
        else => some(Text("Nobody has a ride {way}"))
      }
    }
  )
}

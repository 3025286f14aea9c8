// Why a ride can't be saved, in words for its driver. A ride that's short of a booster can be.
import calls
import time
import zone
import ../share/ride { clash, last_day_to_plan, Plan, Ride, SchoolTime }
import ../share/roster { Car, Child, Entry, Home, listed, Roster, Seat }
import ./state { State, Viewer }

// `previous` is the plan as it's saved, if this is an edit.
pub fn check_plan(db: State, viewer: Viewer, now: SchoolTime, ride: Ride, previous: Plan?) {
  // `State.rules` needs these.
  claim if succeeds {
    previous?.date == ride.plan.date or ride.plan.date >= time.date(now)
  }

  claim if succeeds {
    (previous?.car == ride.plan.car and previous?.date == ride.plan.date)
      or db.drives(viewer.id, ride.plan.car)
  }

  claim if succeeds {
    db.has_room_for(ride.id, ride.driver, ride.plan) and db.has_rows_for(ride.plan)
  }

  plan = ride.plan
  lists = db.roster(viewer)
  check_shape(plan)
  if previous?.date != plan.date { check_date(plan.date, now) }
  has_car_already = previous?.car == plan.car and previous?.date == plan.date
  if not has_car_already and not db.drives(viewer.id, plan.car) {
    fail calls.invalid("Choose a car that you drive.", field: "car")
  }

  check_plan_is_listed(lists, plan, previous)
  if db.clashing_ride(viewer, ride) is some(other) {
    fail calls.invalid(describe_clash(lists, ride, other))
  }
}

fn check_shape(plan: Plan) {
  claim succeeds == plan.is_well_formed()

  if plan.arrives <= plan.leaves {
    fail calls.invalid("A ride has to end after it leaves.", field: "arrives")
  }

  if plan.riders.is_empty() { fail calls.invalid("Choose at least one child.") }
  if not plan.is_well_formed() {
    fail calls.invalid("Choose each child and booster only once.")
  }
}

fn check_date(date: time.Date, now: SchoolTime) {
  if date < time.date(now) { fail calls.invalid("That day has passed.", field: "date") }
  if date > last_day_to_plan(now) {
    fail calls.invalid("Rides can be planned up to 26 weeks ahead.", field: "date")
  }
}

// A ride that's being corrected may keep what has been removed since it was planned.
fn check_plan_is_listed(lists: Roster, plan: Plan, previous: Plan?) {
  claim if succeeds {
    names_only(plan, lists.cars, lists.children, lists.homes, lists.seats)
  }

  // A ride that's new, or is moved to another day, names nothing that has been removed.
  claim if previous?.date != plan.date {
    succeeds == names_only(
      plan,
      listed(lists.cars),
      listed(lists.children),
      listed(lists.homes),
      listed(lists.seats),
    )
  }

  kept = if previous is some(earlier) and earlier.date == plan.date { earlier.ids() } else { [] }
  check_all_listed(lists.cars, [copy plan.car], kept, "That car")
  check_all_listed(lists.children, plan.riders.map(it => it.child), kept, "One of those children")
  check_all_listed(lists.homes, plan.homes(), kept, "One of those homes")
  check_all_listed(lists.seats, plan.seats.map(it => it.seat), kept, "One of those boosters")
}

spec fn names_only(
  plan: Plan,
  cars: [Entry<Car>],
  children: [Entry<Child>],
  homes: [Entry<Home>],
  seats: [Entry<Seat>],
) -> Bool {
  cars.any(car => car.id == plan.car)
    and plan.riders.all(rider => children.any(child => child.id == rider.child))
    and (every id: Text {
      if plan.names_home(id) { homes.any(home => home.id == id) }
    })
    and plan.seats.all(chosen => seats.any(seat => seat.id == chosen.seat))
}

fn check_all_listed<T>(entries: [Entry<T>], ids: [Text], kept: [Text], what: Str) {
  claim succeeds == every id in ids {
    any entry in entries { entry.id == id and (not entry.is_removed or kept.has(id)) }
  }

  for id in ids {
    if not entries.any(entry => entry.id == id and (not entry.is_removed or kept.has(id))) {
      fail calls.invalid("{what} is no longer on the list.")
    }
  }
}

fn describe_clash(lists: Roster, ride: Ride, other: Ride) -> Text {
  when = zone.format("%-I:%M %p on %A", other.plan.start())
  driver = lists.parent_name(other.driver)
  match clash(ride, other) {
    some(:child(child)) => "{lists.child_name(child)} is already riding with {driver} at {when}."
    some(:car) => "{driver} is driving {lists.car_name(other.plan.car)} at {when}."
    else => "You're already driving at {when}."
  }
}

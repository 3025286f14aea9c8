// Who may see and do what. Queries and mutations get their rows from these functions, and don't
// test the caller themselves.
part of state

// A caller who has been let in. Only this module can make one, so a query can't skip the check.
pub check Viewer { pub readonly id: Text, pub readonly is_organizer: Bool }

pub fn State.is_member(self, id: Str) -> Bool {
  // The rules and the code both call this, so only this claim would notice a mistake in it.
  claim result == (@people.row(id) is some(person) and person.standing is :member)

  @people.get(id)?.standing == :member
}

pub fn not_let_in() -> calls.CallError {
  calls.forbidden("The organizer hasn't let you in yet.").with_code("waiting")
}

fn State.admit(self, id: Str, role: Int) -> Viewer {
  claim succeeds == @is_member(id)
  claim if succeeds { result.id == id }

  if not @is_member(id) { fail not_let_in() }
  Viewer { id, is_organizer: role >= Role.organizer.rank() }
}

pub fn State.viewer(self, user: User) -> Viewer { @admit(user.id, user.role) }
pub fn State.organizer(self, staff: Staff) -> Viewer { @admit(staff.id, staff.role) }

// A mutation goes by its transaction, since that's who the rules are about.
pub fn State.editor(self, tx: saved_state.Tx) -> Viewer { @admit(tx.user_id, tx.role) }

// ## People

// This is all that someone may see while they wait to be let in.
pub fn State.own_person(self, user: User) -> Person {
  @people.get(user.id) else fail calls.not_found()
}

// It's 0 for all but an organizer.
pub fn State.count_newcomers(self, user: User) -> Int {
  if user.role < Role.organizer.rank() { return 0 }
  @people.all().values().count(person => person.standing is :waiting)
}

pub fn State.person(self, _organizer: Staff, id: Str) -> Person {
  @people.get(id) else fail calls.not_found("That person is no longer here.")
}

// ## The lists

pub fn State.roster(self, _viewer: Viewer) -> Roster { @lists() }

fn State.lists(self) -> Roster {
  Roster {
    school: @settings.school,
    parents: @parents(),
    homes: entries(@homes),
    children: entries(@children),
    cars: entries(@cars),
    seats: entries(@seats),
  }
}

// Leaves out those who are waiting.
fn State.parents(self) -> List<Entry<Parent>> {
  admitted = @people.all().to_list().filter(((_, person)) => person.standing != :waiting)
  admitted.map(((id, person)) => Entry {
    id,
    details: Parent { name: person.name },
    is_removed: person.standing == :left,
  })
}

fn entries<T: Copy + Owned>(rows: store.Table<Text, Listing<T>>) -> List<Entry<T>> {
  rows.all()
    .to_list()
    .map(((id, row)) => Entry { id, details: row.details, is_removed: row.is_removed })
}

pub fn Viewer.may_change(self, car: Car) -> Bool { @is_organizer or car.drivers.has(@id) }

pub fn State.own_car(self, viewer: Viewer, id: Str) -> Car {
  car = @cars.get(id) else fail calls.not_found("There's no such car.")
  if not viewer.may_change(car.details) {
    fail calls.forbidden("Only its drivers or the organizer can change a car.")
  }

  if car.is_removed { fail calls.not_found("That car is no longer on the list.") }
  car.details
}

pub fn State.drives(self, parent: Str, car: Str) -> Bool {
  claim result == (@cars.row(car) is some(row) and row.details.drivers.has(parent))

  @cars.get(car)?.details.drivers.has(parent) else false
}

// ## Rides
// Every parent may read every ride, but only its driver may change it.

pub fn State.schedule(self, _viewer: Viewer, monday: Date, until: Date? = none) -> Schedule {
  @schedule_from(monday, until)
}

pub fn State.flag(self, _viewer: Viewer, ride: Str) -> Flag? {
  saved = try @flags.get(ride)
  Flag { ride, by: saved.by, cause: saved.cause }
}

pub fn State.clashing_ride(self, _viewer: Viewer, ride: Ride) -> Ride? { @first_clash(ride) }

pub fn State.ride(self, _viewer: Viewer, id: Str) -> Ride {
  saved = @rides.get(id) else fail calls.not_found("That ride has been canceled.")
  saved.with_id(id)
}

// Anyone can call an export with any id, whatever the page shows them.
pub fn State.own_ride(self, viewer: Viewer, now: SchoolTime, id: Str) -> Ride {
  ride = @ride(viewer, id)
  if ride.driver != viewer.id { fail calls.forbidden("Only its driver can change a ride.") }
  if ride.plan.date < this_monday(now) {
    fail calls.forbidden("That week is over, so its rides can't be changed.")
  }

  ride
}

// ## Handovers

pub fn State.own_handover(self, viewer: Viewer, id: Str) -> Handover {
  saved = @handovers.get(id) else fail calls.not_found("That handover has been canceled.")
  if saved.parent != viewer.id {
    fail calls.forbidden("Only the parent who planned a handover can cancel it.")
  }

  saved.with_id(id)
}

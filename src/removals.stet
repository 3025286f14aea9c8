// Taking a child, a home or a car off the lists, once the plan no longer depends on it.
import calls { Seen }
import zone
import server/backend { Staff, Tx }
import ../share/ride { SchoolTime, this_monday }
import ../share/roster { Car, Child, Entry, Home, listed }
import ../share/trip { Spot }
import ./lists { unchanged }
import ./state { Listing, State, Viewer }

export mutation child(staff: Staff, edit db: State, edit tx: Tx, seen: Seen<Entry<Child>>) {
  (viewer, id) = (db.organizer(staff), seen.value.id)
  details = unchanged(db.roster(viewer).children, seen)
  check_in_no_ride(db, viewer, db.school_time(tx.now), id, details.name)
  db.put_child(id, Listing { details, is_removed: true })
}

export mutation home(staff: Staff, edit db: State, edit tx: Tx, seen: Seen<Entry<Home>>) {
  (viewer, id, now) = (db.organizer(staff), seen.value.id, db.school_time(tx.now))
  roster = db.roster(viewer)
  details = unchanged(roster.homes, seen)
  if listed(roster.children).first_where(it => it.details.home == id) is some(resident) {
    fail calls.invalid("{resident.details.name} still lives at {details.name}.")
  }

  check_in_no_ride(db, viewer, now, id, details.name)
  check_in_no_handover(db, viewer, now, :at(id), details.name)
  check_has_no_booster(db, viewer, now, :at(id))
  db.put_home(id, Listing { details, is_removed: true })
}

export mutation car(edit db: State, edit tx: Tx, seen: Seen<Entry<Car>>) {
  (viewer, id, now) = (db.editor(tx), seen.value.id, db.school_time(tx.now))
  details = db.own_car(viewer, id)
  seen.check_unchanged(Entry { id, details })
  check_in_no_ride(db, viewer, now, id, details.name)
  check_in_no_handover(db, viewer, now, :in_car(id), details.name)
  check_has_no_booster(db, viewer, now, :in_car(id))
  db.put_car(id, Listing { details, is_removed: true })
}

fn check_in_no_ride(db: State, viewer: Viewer, now: SchoolTime, id: Str, name: Str) {
  rides = db.schedule(viewer, this_monday(now)).rides
  still_on = rides.filter(ride => ride.plan.end() > now and ride.plan.ids().has(id))
  next = still_on.min_by(ride => ride.plan.start()) else return
  driver = db.roster(viewer).parent_name(next.driver)
  day = zone.format("%A, %B %-d", next.plan.start())
  fail calls.invalid("{name} is still part of {driver}'s ride on {day}.")
}

fn check_in_no_handover(db: State, viewer: Viewer, now: SchoolTime, spot: Spot, name: Str) {
  naming_it = db.schedule(viewer, this_monday(now)).handovers.filter(handover => {
    handover.errand.at() > now and (handover.errand.from == spot or handover.errand.to == spot)
  })

  next = naming_it.min_by(handover => handover.errand.at()) else return
  parent = db.roster(viewer).parent_name(next.parent)
  day = zone.format("%A, %B %-d", next.errand.at())
  fail calls.invalid("{name} is still part of {parent}'s handover on {day}.")
}

// A booster that's left at a home which isn't on the list could never be collected.
fn check_has_no_booster(db: State, viewer: Viewer, now: SchoolTime, spot: Spot) {
  schedule = db.schedule(viewer, this_monday(now))
  whereabouts = schedule.whereabouts_at(now)
  there_now = whereabouts.keys().first_where(seat => {
    whereabouts.get(seat)?.spot == spot and not schedule.removals.has(seat)
  })

  later_starts = schedule.starts.filter(start => start.monday > this_monday(now))
  roster = db.roster(viewer)
  if there_now is some(seat) {
    fail calls.invalid("{roster.seat_name(seat)} is still there.")
  }

  if later_starts.first_where(start => start.spot == spot) is some(start) {
    fail calls.invalid("{roster.seat_name(start.seat)} starts a later week there.")
  }
}

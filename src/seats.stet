// The organizer's list of boosters, and where each starts a week.
import calls { Edit, Seen }
import time { Date }
import server/backend { Staff, Tx }
import ../share/ride { last_day_to_plan, SchoolTime, this_monday }
import ../share/roster { Entry, Roster, Seat }
import ../share/tracing { Start }
import ../share/trip { Spot }
import ./lists { check_name_is_free, check_spot_is_listed, still_listed }
import ./state { Listing, State }

export mutation add(
  staff: Staff,
  edit db: State,
  edit tx: Tx,
  monday: Date,
  spot: Spot,
  seat: Seat,
) -> Text {
  (id, roster) = (tx.new_id(), db.roster(db.organizer(staff)))
  check_week(monday, db.school_time(tx.now))
  check_starting_spot(roster, spot)
  save(edit db, roster, id, seat)
  db.put_start(Start { monday, seat: id, spot })
  id
}

export mutation update(staff: Staff, edit db: State, id: Text, change: Edit<Seat>) -> Seat {
  roster = db.roster(db.organizer(staff))
  seat = change.over(still_listed(roster.seats, id))
  save(edit db, roster, id, seat)
  seat
}

fn save(edit db: State, roster: Roster, id: Str, seat: Seat) {
  check_name_is_free(roster.seats, id, seat.name, other => other.name)
  db.put_seat(id, Listing { details: seat })
}

// With no `spot`, the booster starts the week wherever the earlier ones left it. `seen` is the
// start that the organizer is replacing.
export mutation set_start(
  staff: Staff,
  edit db: State,
  edit tx: Tx,
  monday: Date,
  seat: Text,
  seen: Seen<Spot?>,
  spot: Spot?,
) {
  viewer = db.organizer(staff)
  (roster, schedule) = (db.roster(viewer), db.schedule(viewer, monday))
  _ = still_listed(roster.seats, seat)
  check_week(monday, db.school_time(tx.now))
  seen.check_unchanged(schedule.start_of(seat, monday))
  if spot is some(chosen) {
    check_starting_spot(roster, chosen)
    db.put_start(Start { monday, seat, spot: chosen })
  } else if schedule.opening.has(seat) {
    db.remove_start(monday, seat)
  } else {
    fail calls.invalid("This is its first week, so it has to start somewhere.")
  }
}

// It's out of use from this moment on. That's never refused, since it may be broken or lost.
export mutation remove(staff: Staff, edit db: State, edit tx: Tx, seen: Seen<Entry<Seat>>) {
  (viewer, id) = (db.organizer(staff), seen.value.id)
  details = lists.unchanged(db.roster(viewer).seats, seen)
  now = db.school_time(tx.now)
  db.remove_later_starts(this_monday(now), id)
  db.add_removal(id, now)
  db.put_seat(id, Listing { details, is_removed: true })
}

fn check_week(monday: Date, now: SchoolTime) {
  if monday.weekday() != 1 { fail calls.invalid("A week starts on a Monday.") }
  if monday < this_monday(now) { fail calls.invalid("That week is over.") }
  if monday > last_day_to_plan(now) { fail calls.invalid("You can plan up to 26 weeks ahead.") }
}

fn check_starting_spot(roster: Roster, spot: Spot) {
  if spot is :missing {
    fail calls.invalid("A booster can't start a week as missing.")
  }

  check_spot_is_listed(roster, spot)
}

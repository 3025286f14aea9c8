// Planning and canceling one's own handovers. One that will miss can be saved.
import calls
import server/backend { Tx }
import ../share/handover { Errand, Handover }
import ../share/ride { last_day_to_plan, SchoolTime }
import ./lists { check_seat_is_listed, check_spot_is_listed }
import ./state { State }

export mutation add(edit db: State, edit tx: Tx, errand: Errand) -> Text {
  viewer = db.editor(tx)
  roster = db.roster(viewer)
  check_seat_is_listed(roster, errand.seat)
  check_time(errand, db.school_time(tx.now))
  for spot in [errand.from, errand.to] {
    if not spot.is_somewhere() { fail calls.invalid("Choose the school, a home or a car.") }
    check_spot_is_listed(roster, spot)
  }

  if errand.from == errand.to { fail calls.invalid("Choose two different spots.") }
  handover = Handover { id: tx.new_id(), parent: viewer.id, errand }
  db.add_handover(handover)
  handover.id
}

// A handover can't be edited, so its id says all that its parent decided on.
export mutation cancel(edit db: State, edit tx: Tx, id: Text) {
  if db.own_handover(db.editor(tx), id).errand.at() <= db.school_time(tx.now) {
    fail calls.invalid("Its time has come, so it counts as done. Say where the booster is instead.")
  }

  db.remove_handover(id)
}

fn check_time(errand: Errand, now: SchoolTime) {
  // With seconds, it would come after the rides that leave in its minute.
  if errand.time.second != 0 or errand.time.ms != 0 {
    fail calls.invalid("Give the time in whole minutes.", field: "time")
  }

  if errand.at() <= now {
    fail calls.invalid("Choose a time that's still to come.", field: "time")
  }

  if errand.date > last_day_to_plan(now) {
    fail calls.invalid("Handovers can be planned up to 26 weeks ahead.", field: "date")
  }
}

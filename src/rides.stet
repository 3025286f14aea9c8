// Planning, changing and canceling one's own rides.
import calls { Edit, Seen }
import server/backend { Tx }
import ../share/ride { Plan, Ride }
import ./ride_checks { check_plan }
import ./state { State }

export mutation add(edit db: State, edit tx: Tx, plan: Plan) -> Text {
  viewer = db.editor(tx)
  ride = Ride { id: tx.new_id(), driver: viewer.id, plan }
  check_plan(db, viewer, db.school_time(tx.now), ride, previous: none)
  db.add_ride(ride)
  ride.id
}

export mutation update(edit db: State, edit tx: Tx, id: Text, change: Edit<Plan>) -> Plan {
  (viewer, now) = (db.editor(tx), db.school_time(tx.now))
  saved = db.own_ride(viewer, now, id)
  ride = Ride { ..saved, plan: change.over(saved.plan) }
  check_plan(db, viewer, now, ride, previous: saved.plan)
  db.put_ride(ride)
  ride.plan
}

export mutation cancel(edit db: State, edit tx: Tx, seen: Seen<Ride>) {
  saved = db.own_ride(db.editor(tx), db.school_time(tx.now), seen.value.id)
  seen.check_unchanged(saved)
  db.remove_ride(saved.id)
}

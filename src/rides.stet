// Planning, changing and canceling one's own rides.
import calls { Edit, Seen }
import time { Date }
import zone
import server/backend { Tx }
import ../share/ride { Plan, Ride, week_after, week_before }
import ./ride_checks { check_plan }
import ./state { State }

export mutation add(edit db: State, edit tx: Tx, plan: Plan) -> Text {
  viewer = db.editor(tx)
  ride = Ride { id: tx.new_id(), driver: viewer.id, plan }
  check_plan(db, viewer, db.school_time(tx.now), ride, previous: none)
  db.add_ride(ride)
  ride.id
}

export mutation update(edit db: State, edit tx: Tx, id: Text, change: Edit<Plan>) -> Plan {
  (viewer, now) = (db.editor(tx), db.school_time(tx.now))
  saved = db.own_ride(viewer, now, id)
  ride = Ride { ..saved, plan: change.over(saved.plan) }
  check_plan(db, viewer, now, ride, previous: saved.plan)
  db.put_ride(ride)
  ride.plan
}

export mutation cancel(edit db: State, edit tx: Tx, seen: Seen<Ride>) {
  saved = db.own_ride(db.editor(tx), db.school_time(tx.now), seen.value.id)
  seen.check_unchanged(saved)
  db.remove_ride(saved.id)
}

// `skipped` says why each ride that wasn't copied couldn't be.
pub data Copied { count: Int, skipped: List<Text> }

// Copies the caller's rides into the week that `day` is in, from the one before it.
export mutation copy_last_week(edit db: State, edit tx: Tx, day: Date) -> Copied {
  (viewer, now, monday) = (db.editor(tx), db.school_time(tx.now), day.monday())
  last_week = db.schedule(viewer, week_before(monday), until: monday).rides
  var count = 0, skipped = List<Text>()
  for original in last_week
      .filter(ride => ride.driver == viewer.id)
      .sorted_by(ride => ride.plan.start()) {
    invariant db.only_adds_rides_to(old db, viewer.id, time.date(now))

    plan = Plan { ..original.plan, date: week_after(original.plan.date) }
    ride = Ride { id: tx.new_id(), driver: viewer.id, plan }
    check_plan(db, viewer, now, ride, previous: none) catch refusal {
      skipped.push("{zone.format("%A at %-I:%M %p", plan.start())}: {refusal.message}")
      continue
    }

    db.add_ride(ride)
    count += 1
  }

  Copied { count, skipped }
}

// Proofs that someone who hasn't been let in gets the same refusal from each call about the plan,
// whatever the plan holds and whatever they send. Nothing calls these. The other calls about the
// plan take `Staff`, so the server refuses them before they run.
import calls { CallError, Edit, Seen }
import error
import time { Date }
import server/backend { Now, Tx, User }
import ../share/handover { Errand }
import ../share/ride { Plan, Ride }
import ../share/roster { Car, Entry }
import ../share/trip { Spot }
import ./handovers
import ./lists
import ./plans
import ./removals
import ./rides
import ./sightings
import ./state { not_let_in, State }

pub fn queries_tell_outsiders_nothing(user: User, db: State, now: Now, day: Date?, id: Text) -> Bool
    fails nothing {
  claim result

  if db.is_member(user.id) { return true }
  is_kept_out(() => lists.all(user, db))
    and is_kept_out(() => plans.outlook(user, db, now, day))
    and is_kept_out(() => plans.around_ride(user, db, now, id))
}

pub type MutationCall =
  | add_ride(Plan)
  | update_ride(Text, Edit<Plan>)
  | cancel_ride(Seen<Ride>)
  | copy_last_week(Date)
  | add_handover(Errand)
  | cancel_handover(Text)
  | add_sighting(Text, Spot)
  | add_car(Car)
  | update_car(Text, Edit<Car>)
  | remove_car(Seen<Entry<Car>>)

pub fn mutations_tell_outsiders_nothing(edit db: State, edit tx: Tx, attempt: MutationCall) -> Bool
    fails nothing {
  claim result

  if db.is_member(tx.user_id) { return true }
  is_kept_out(() => match attempt {
    :add_ride(plan) => _ = rides.add(edit db, edit tx, plan)
    :update_ride(id, change) => _ = rides.update(edit db, edit tx, id, change)
    :cancel_ride(seen) => rides.cancel(edit db, edit tx, seen)
    :copy_last_week(day) => _ = rides.copy_last_week(edit db, edit tx, day)
    :add_handover(errand) => _ = handovers.add(edit db, edit tx, errand)
    :cancel_handover(id) => handovers.cancel(edit db, edit tx, id)
    :add_sighting(seat, spot) => sightings.add(edit db, edit tx, seat, spot)
    :add_car(car) => _ = lists.add_car(edit db, edit tx, car)
    :update_car(id, change) => _ = lists.update_car(edit db, edit tx, id, change)
    :remove_car(seen) => removals.car(edit db, edit tx, seen)
  })
}

fn is_kept_out<T>(call: fn() -> T fails CallError | error.Error) -> Bool {
  _ = call() catch failure {
    return failure is CallError(refusal) and refusal == not_let_in()
  }

  false
}

// The rules that every change has to pass, whichever mutation made it. `State.rules` names them,
// and state.tests breaks each one on purpose.
part of state

fn is_by_organizer(tx: saved_state.Tx) -> Bool { tx.role >= Role.organizer.rank() }

// Anyone else may only add themselves, as waiting, or change their own name.
fn only_organizer_admits(before: State, after: State, tx: saved_state.Tx) -> Bool {
  is_by_organizer(tx) or after.people.all_changes(before.people, (id, old_person, new_person) => {
    id == tx.user_id and new_person?.standing == (old_person?.standing else :waiting)
  })
}

fn only_organizer_lists(before: State, after: State, tx: saved_state.Tx) -> Bool {
  is_by_organizer(tx)
    or (after.settings == before.settings
      and after.homes.all_changes(before.homes, (_, _, _) => false)
      and after.children.all_changes(before.children, (_, _, _) => false)
      and after.seats.all_changes(before.seats, (_, _, _) => false))
}

// A new car is judged by the drivers that it's given, and any other by those that it had.
fn only_drivers_change_cars(before: State, after: State, tx: saved_state.Tx) -> Bool {
  is_by_organizer(tx) or after.cars.all_changes(before.cars, (_, old_car, new_car) => {
    drivers = old_car?.details.drivers else new_car?.details.drivers else []
    before.is_member(tx.user_id) and drivers.has(tx.user_id)
  })
}

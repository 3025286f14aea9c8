// What the first start does to the data of an earlier release, or to an empty store.
part of state

// Like any change, this brings the flags up to date, and emails whoever it leaves short.
pub fn upgrade_once() {
  if database.state().sticky_spots is not :not_yet { return }
  database.change(no_caller(), (db, tx) => db.upgrade(edit tx))
}

fn State.upgrade(edit self, edit tx: saved_state.Tx) {
  if @sticky_spots is not :not_yet { return }
  alerts.withhold_names_in_waiting(edit tx, @lists())

  // A new carpool has no earlier weeks to keep, and its time zone may yet put it in the week
  // before.
  @sticky_spots = if @sightings.size() == 0 {
    :always
  } else {
    :from(this_monday(@school_time(tx.now)))
  }
}

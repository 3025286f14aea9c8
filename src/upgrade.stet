// What the first start does to the data of an earlier release, or to an empty store.
part of state

// Like any change, this brings the flags up to date, and emails whoever it leaves short.
pub fn upgrade_once() {
  if database.state().sticky_spots is not :not_yet { return }
  database.change(no_caller(), (db, tx) => db.upgrade(edit tx))
}

fn State.upgrade(edit self, edit tx: saved_state.Tx) {
  if @sticky_spots is not :not_yet { return }
  withhold_names_in_waiting(edit tx, @lists())

  // A new carpool has no earlier weeks to keep, and its time zone may yet put it in the week
  // before.
  @sticky_spots = if @sightings.size() == 0 {
    :always
  } else {
    :from(this_monday(@school_time(tx.now)))
  }
}

fn is_upgrade(before: State, after: State) -> Bool { before.sticky_spots != after.sticky_spots }

// ## The emails that an earlier release left waiting

// It withheld fewer names. A reason is saved in words, so one that has such a name is left out.
fn withhold_names_in_waiting(edit tx: saved_state.Tx, lists: Roster) {
  private = PrivateWords(lists)
  for parent in lists.parents {
    reword(alerts.Alerts {}, edit tx, parent.id, alert => {
      alert.changed_by = parent_called(alert.changed_by, private)
      for edit ride in alert.rides {
        if ride.reasons.any(reason => private.are_in(reason)) { ride.reasons.clear() }
      }
    })

    reword(alerts.Misses {}, edit tx, parent.id, miss => {
      miss.changed_by = parent_called(miss.changed_by, private)
    })

    reword(alerts.Cancellations {}, edit tx, parent.id, notice => {
      notice.changed_by = parent_called(notice.changed_by, private)
      for edit ride in notice.rides { ride.driver = parent_called(ride.driver, private) }
    })
  }
}

// A job can't be edited, so each is taken out and put back, in the same order.
fn reword<Q: jobs.Queue of Copy>(
  queue: Q,
  edit tx: saved_state.Tx,
  owner: Str,
  change: fn(edit Q.Value),
) {
  var waiting = List<Q.Value>()
  while queue.first_for(tx, owner) is some(job) {
    waiting.push(copy job.value)
    queue.cancel(edit tx, job)
  }

  for edit value in waiting { change(edit value) }
  for value in take waiting { queue.add(edit tx, owner, value) }
}

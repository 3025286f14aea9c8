// Planning a handover, and canceling one.
import time { Date, TimeOfDay }
import widgets/dialog { Dialog }
import ../../share/handover { Errand, Handover }
import ../../share/outlook { Outlook }
import ../../share/suggestions { handover_time, where_to_bring }
import ../../share/trip { Trip }
import ../../src/handovers
import ../../src/plans
import ./choices { key_of, SeatSelect, spot_with_key, SpotSelect }
import ./effects { Effects, new_id }
import ./layout { Field }
import ./parts { SaveOrCancel }
import ./words

// `monday` is the week that's on the screen, and `trip` a short ride that the handover is for.
pub view HandoverDialog(seat: Str, monday: Date, trip: Trip?, on.close) {
  // The screen may show a later week, and the handover may be in any from this one on.
  live outlook = Server.plans.outlook(none)

  if @outlook is some(loaded) {
    <Dialog aria-label="Plan a handover" on.close={on.close()}>
      <HandoverForm
        outlook={loaded}
        first_seat={seat}
        monday={monday}
        trip={trip}
        on.close={on.close()}
      />
    </Dialog>
  }
}

view HandoverForm(outlook: Outlook, first_seat: Str, monday: Date, trip: Trip?, on.close) {
  live suggested = handover_time(outlook, monday, trip?.ride)
  var seat = Text(first_seat)
  var date: Date? = time.date(@suggested)
  var clock: TimeOfDay? = time.time_of_day(@suggested)
  var from = key_at(outlook, first_seat, @suggested)
  var to = trip.map(short => key_of(where_to_bring(short, first_seat))) else ""

  live errand = errand_of(outlook, @seat, @date, @clock, @from, @to)

  <form
    on.submit={
      _ = await Server.handovers.add(@errand else panic("every field is required"))
      on.close()
    }
  >
    <h2>"Plan a handover"</h2>
    <SeatSelect lists={outlook.lists} seat={edit @seat}/>
    <div class="when">
      <Field label="Day" name="date" type="date" value={edit @date} required/>
      <Field label="Time" name="time" type="time" value={edit @clock} required/>
      <SpotSelect label="From" lists={outlook.lists} chosen={edit @from}/>
      <SpotSelect label="To" lists={outlook.lists} chosen={edit @to}/>
    </div>
    if @errand is some(errand) and errand.at() > outlook.now and errand.from != errand.to {
      <HandoverPreview outlook={outlook} errand={errand}/>
    }
    <SaveOrCancel on.cancel={on.close()}/>
  </form>
}

// It's blank if the booster won't be anywhere that it could be fetched from.
fn key_at(outlook: Outlook, seat: Str, at: Moment) -> Text {
  spot = outlook.schedule.whereabouts_at(at).get(seat)?.spot else return ""
  if spot.is_somewhere() { key_of(spot) } else { "" }
}

fn errand_of(
  outlook: Outlook,
  seat: Str,
  date: Date?,
  clock: TimeOfDay?,
  from: Str,
  to: Str,
) -> Errand? {
  Errand {
    seat,
    date: try date,
    time: try clock,
    from: try spot_with_key(outlook.lists, from),
    to: try spot_with_key(outlook.lists, to),
  }
}

view HandoverPreview(outlook: Outlook, errand: Errand) {
  live changed = outlook.schedule.with_handover(Handover { id: new_id, parent: outlook.me, errand })

  for attempt in @changed.attempts()
      if attempt.handover.id == new_id and attempt.misses()
      key new_id {
    <p class="notice short" role="status">{words.miss(outlook.lists, attempt)}</p>
  }
  <Effects outlook={outlook} changed={@changed}/>
}

// It's only there for the handover's parent, until its time.
pub view CancelHandover(outlook: Outlook, handover: Handover) {
  var is_asking = false
  live errand = handover.errand
  live title: Text = "{outlook.lists.seat_name(@errand.seat)} {words.way(outlook.lists, @errand)} on {words.day_and_time(@errand.at())}"

  if handover.parent == outlook.me and not outlook.is_done(handover) {
    <button
      class="ghost small cancel-handover"
      aria-label="Cancel the handover on {words.day_and_time(@errand.at())}"
      on.click={@is_asking = true}
    >
      "Cancel handover"
    </button>
    if @is_asking {
      <Dialog aria-label="Cancel this handover?" on.close={@is_asking = false}>
        <form on.submit={await Server.handovers.cancel(handover.id)}>
          <h2>"Cancel this handover?"</h2>
          <p>"You were to take {@title}."</p>
          <Effects outlook={outlook} changed={outlook.schedule.without_handover(handover.id)}/>
          <footer class="row">
            <button type="button" class="end" on.click={@is_asking = false}>"Keep it"</button>
            <button class="danger">"Cancel handover"</button>
          </footer>
        </form>
      </Dialog>
    }
  }
}

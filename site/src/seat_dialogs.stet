// The organizer's forms on the Boosters screen.
import calls
import editing { Draft }
import widgets/dialog { Dialog }
import ../../share/outlook { Outlook }
import ../../share/roster { Entry, listed, Roster, school_id, Seat, SeatColor }
import ../../share/tracing { left_short }
import ../../share/trip { Spot }
import ../../src/seats
import ./choices { key_of, spot_with_key, SpotOptions }
import ./effects { LeftShort }
import ./layout { Field }
import ./parts { RemoveButton, SaveOrCancel, SeatIcon }
import ./words

pub view AddSeatDialog(outlook: Outlook, on.close) {
  var draft = Draft<Seat>.blank().preset((edit new) => new.color.set(unused_color(outlook.lists)))
  var start: Text = school_id

  <Dialog aria-label="Add a booster" on.close={on.close()}>
    <form
      edits={edit @draft}
      key={1}
      on.submit={
        spot = spot_with_key(outlook.lists, @start) else panic("every option here is a spot")
        _ = await Server.seats.add(outlook.monday, spot, form)
        on.close()
      }
    >
      <h2>"Add a booster"</h2>
      <SeatFields draft={edit @draft}/>
      <label>
        "Where it starts the week of {words.month_and_day(outlook.monday)}"
        <select value={edit @start}>
          <SpotOptions lists={outlook.lists} chosen={@start} nowhere={:out_of_use}/>
        </select>
      </label>
      <SaveOrCancel on.cancel={on.close()}/>
    </form>
  </Dialog>
}

pub view EditSeatDialog(seat: Entry<Seat>, on.close) {
  var draft = Draft.of(seat.details)
  live decision = calls.deciding_on(seat)

  <Dialog aria-label="Edit booster" on.close={on.close()}>
    <form
      edits={edit @draft}
      key={seat.id}
      on.submit={
        await Server.seats.update(seat.id, form)
        on.close()
      }
    >
      <h2>"Edit booster"</h2>
      <SeatFields draft={edit @draft}/>
      <SaveOrCancel on.cancel={on.close()}>
        <RemoveButton
          name={seat.details.name}
          detail="It's out of use from now on. Rides that have begun keep it, and any later one that needs it is flagged."
          on.remove={
            await Server.seats.remove(@decision.seen)
            on.close()
          }
        />
      </SaveOrCancel>
    </form>
  </Dialog>
}

view SeatFields(edit draft: Draft<Seat>) {
  <Field label="Name" value={edit @draft.name} placeholder="Red Graco" required/>
  <fieldset class="swatches">
    <legend>"Color"</legend>
    for color in SeatColor.all {
      <label>
        <input
          type="radio"
          class="sr-only"
          aria-label={color.name}
          value={color.name}
          checked={edit @draft.color}
        />
        <SeatIcon color={color}/>
      </label>
    }
  </fieldset>
}

fn unused_color(lists: Roster) -> SeatColor {
  in_use = listed(lists.seats).map(seat => seat.details.color)
  SeatColor.all.first_where(color => not in_use.has(color)) else :gray
}

pub view StartDialog(outlook: Outlook, seat: Entry<Seat>, on.close) {
  live schedule = outlook.schedule
  live saved = @schedule.start_of(seat.id, outlook.monday)
  live decision = calls.deciding_on(@saved)
  var choice = @saved.map(key_of) else ""
  live spot = spot_with_key(outlook.lists, @choice)
  live harmed =
    left_short(@schedule.trips(), @schedule.starting(seat.id, outlook.monday, @spot).trips())

  <Dialog aria-label="Where it starts" on.close={on.close()}>
    <form
      on.submit={
        await Server.seats.set_start(outlook.monday, seat.id, @decision.seen, @spot)
        on.close()
      }
    >
      <h2>{seat.details.name}</h2>
      <label>
        "Where it starts the week of {words.month_and_day(outlook.monday)}"
        <select value={edit @choice}>
          if @schedule.opening.get(seat.id) is some(left) {
            <option value="">
              "As the week before ends ({words.spot(outlook.lists, left.spot)})"
            </option>
          } else if @saved is none {
            <option value="">"Choose a place"</option>
          }
          <SpotOptions lists={outlook.lists} chosen={@choice} nowhere={:out_of_use}/>
        </select>
      </label>
      <StillMissing outlook={outlook} seat={seat}/>
      <LeftShort outlook={outlook} trips={@harmed} role="status"/>
      <SaveOrCancel on.cancel={on.close()}/>
    </form>
  </Dialog>
}

// In this week that goes by where the booster is now, and in a later one by where it will begin.
view StillMissing(outlook: Outlook, seat: Entry<Seat>) {
  live is_later = outlook.monday > outlook.today()
  live whereabouts = if @is_later {
    outlook.schedule.opening
  } else {
    outlook.schedule.whereabouts_at(outlook.now)
  }

  if @whereabouts.get(seat.id)?.spot == Spot.missing {
    <p class="notice" role="status">
      "{seat.details.name} is missing, and stays missing until someone says where it is. "
      if @is_later {
        "This start is kept, and counts if it's found before {words.full_day(outlook.monday)}. "
      }
      "“Out of use” counts either way."
    </p>
  }
}

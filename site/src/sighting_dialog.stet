// Saying where a booster is right now.
import widgets/dialog { Dialog }
import ../../share/outlook { Outlook }
import ../../share/sighting { Sighting }
import ../../src/plans
import ../../src/sightings
import ./choices { SeatSelect, spot_with_key, SpotOptions }
import ./effects { Effects, new_id }
import ./parts { SaveOrCancel }
import ./words

pub view SightingDialog(seat: Str, on.close) {
  // The screen may show a later week, and a sighting counts from now.
  live outlook = Server.plans.outlook(none)

  if @outlook is some(loaded) {
    <Dialog aria-label="Say where it is" on.close={on.close()}>
      <SightingForm outlook={loaded} first_seat={seat} on.close={on.close()}/>
    </Dialog>
  }
}

view SightingForm(outlook: Outlook, first_seat: Str, on.close) {
  var seat = Text(first_seat)
  var choice = ""
  live spot = spot_with_key(outlook.lists, @choice)
  live planned = outlook.schedule.whereabouts_at(outlook.now).get(@seat)

  <form
    on.submit={
      await Server.sightings.add(@seat, @spot else panic("it's a required field"))
      on.close()
    }
  >
    <h2>"Say where it is"</h2>
    <SeatSelect lists={outlook.lists} seat={edit @seat}/>
    <p class="muted">
      "By the plan, it's {words.whereabouts(outlook.lists, @planned, outlook.now)}."
      if @planned is some(position) and position.since > outlook.now {
        " That ride keeps it, and what you say counts from its end."
      }
    </p>
    <label>
      "Where it is right now"
      <select value={edit @choice} required>
        <option value="">"Choose a place"</option>
        <SpotOptions lists={outlook.lists} chosen={@choice} nowhere={:missing}/>
      </select>
    </label>
    if @spot is some(spot) {
      sighting = Sighting { id: new_id, parent: outlook.me, seat: @seat, spot, at: outlook.now }
      <Effects outlook={outlook} changed={outlook.schedule.with_sighting(sighting)}/>
    }
    <small class="muted">"This can't be withdrawn, but anyone can say something newer."</small>
    <SaveOrCancel on.cancel={on.close()}/>
  </form>
}

// The ways to move a booster without a ride, as its card and a short ride offer them.
import icons { Icon }
import ../../share/outlook { Outlook }
import ../../share/trip { Trip }
import ./handover_dialogs { HandoverDialog }
import ./sighting_dialog { SightingDialog }

type Form = handover | sighting

// The forms start with `seat`. `trip` is the short ride that they're offered on, if any.
pub view MoveButtons(outlook: Outlook, seat: Str, trip: Trip? = none) {
  var open: Form? = none
  live name = outlook.lists.seat_name(seat)

  <div class="row move-buttons">
    <button class="small" aria-label="Plan a handover of {@name}" on.click={@open = :handover}>
      <Icon name={icons.hand_helping}/>
      "Plan a handover"
    </button>
    <button class="small" aria-label="Say where {@name} is" on.click={@open = :sighting}>
      <Icon name={icons.eye}/>
      "Say where it is"
    </button>
  </div>
  if @open is :handover {
    <HandoverDialog seat={seat} monday={outlook.monday} trip={trip} on.close={@open = none}/>
  } else if @open is :sighting {
    <SightingDialog seat={seat} on.close={@open = none}/>
  }
}

// Small pieces that several screens draw.
import icons { Icon }
import widgets/dialog
import ../../share/outlook { Outlook }
import ../../share/ride { week_after, week_before }
import ../../share/roster { find, Roster, school_id, SeatColor }
import ../../share/trip { Spot, Trip }
import ./words

pub view EditButton(name: Str, on.click) {
  <button class="ghost icon small" aria-label="Edit {name}" on.click={on.click()}>
    <Icon name={icons.pencil}/>
  </button>
}

// Asks first, and says `detail`.
pub view RemoveButton(name: Str, detail: Str, on.remove) {
  <button
    type="button"
    class="ghost"
    aria-label="Remove {name}"
    on.click={
      if await dialog.confirm("Remove {name}?", detail, accept: "Remove", is_destructive: true) {
        await on.remove()
      }
    }
  >
    <Icon name={icons.trash_2}/>
    "Remove"
  </button>
}

// The end of a dialog's form. Any children come first, away from Save.
pub view SaveOrCancel(on.cancel, children: view()) {
  <footer class="row">
    children()
    <button type="button" class="end" on.click={on.cancel()}>"Cancel"</button>
    <button class="primary">"Save"</button>
  </footer>
}

pub fn color_of(lists: Roster, seat: Str) -> SeatColor { find(lists.seats, seat)?.color else :gray }

pub view SeatIcon(color: SeatColor) {
  <span class="seat-icon seat-{color.name}"><Icon name={icons.armchair}/></span>
}

pub view SeatTag(lists: Roster, seat: Str) {
  <span class="seat-tag"><SeatIcon color={color_of(lists, seat)}/>{lists.seat_name(seat)}</span>
}

pub view SpotIcon(spot: Spot) {
  match spot {
    :at(place) => <Icon name={if place == school_id { icons.school } else { icons.house }}/>
    :in_car(_) => <Icon name={icons.car}/>
    :out_of_use | :missing => <Icon name={icons.search}/>
  }
}

pub view Address(lists: Roster, place: Str) {
  live address = if place == school_id {
    lists.school.address
  } else {
    find(lists.homes, place)?.address else ""
  }

  if not @address.is_empty() { <small>{@address}</small> }
}

pub view Readiness(trip: Trip, has_ended: Bool) {
  if has_ended {
    <span class="badge">
      if trip.is_ready() { "Done" } else { "Was short" }
    </span>
  } else if trip.is_ready() {
    <span class="badge success"><Icon name={icons.check}/>"Ready"</span>
  } else {
    <span class="badge danger"><Icon name={icons.triangle_alert}/>"Short"</span>
  }
}

// The top of a screen that shows one week. Its links keep to that screen, and its children are the
// screen's buttons.
pub view WeekHeader(title: Str, outlook: Outlook, children: view()) {
  live days = outlook.days()

  <title>{title}</title>
  <header class="week-header">
    <hgroup>
      <h1>{title}</h1>
      <p>
        "{words.month_and_day(outlook.monday)} – {words.month_and_day(@days.last() else outlook.monday)}"
      </p>
    </hgroup>
    <nav class="weeks" aria-label="Weeks">
      <a class="button icon" href="?week={week_before(outlook.monday)}" aria-label="Previous week">
        <Icon name={icons.chevron_left}/>
      </a>
      <a class="button" href="?week={outlook.today().monday()}">"Today"</a>
      <a class="button icon" href="?week={week_after(outlook.monday)}" aria-label="Next week">
        <Icon name={icons.chevron_right}/>
      </a>
    </nav>
    children()
  </header>
}

pub view PlanButton(outlook: Outlook) {
  live address: Href = if outlook.monday > outlook.today() {
    "/plan?date={outlook.monday}"
  } else {
    "/plan"
  }

  <a class="button primary" href={@address}><Icon name={icons.plus}/>"Plan a ride"</a>
}

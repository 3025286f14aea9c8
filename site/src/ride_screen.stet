// One ride, which every parent can look at and its driver can change or cancel.
import calls
import icons { Icon }
import router
import widgets/dialog
import widgets/toasts
import ../../share/outlook { Outlook }
import ../../share/ride { Ride }
import ../../share/suggestions { seat_to_fetch }
import ../../share/tracing { left_short }
import ../../share/trip { Trip }
import ../../src/plans
import ../../src/rides
import ./driver_list { DriverList }
import ./layout { Shell }
import ./move_buttons { MoveButtons }
import ./parts { Readiness }
import ./trouble { RideLines, Trouble, Warnings }
import ./words

view RideScreen(id: Text) at "/rides/{id}" in Shell {
  live outlook = await Server.plans.around_ride(id)

  <main class="flow narrow">
    <a class="back" href="/?week={@outlook.monday}">
      <Icon name={icons.arrow_left}/>
      {words.week_title(@outlook)}
    </a>
    for trip in @outlook.trips() if trip.ride.id == id key trip.ride.id {
      <title>{words.ride_title(trip.ride.plan)}</title>
      <h1>"{@outlook.lists.parent_name(trip.ride.driver)}'s ride"</h1>
      <RideSheet outlook={@outlook} trip={trip}/>
    }
  </main>
}

pub view RideSheet(outlook: Outlook, trip: Trip) {
  live plan = trip.ride.plan

  <article class="card sheet">
    <header>
      <div>
        <h2>{words.full_day(@plan.date)}</h2>
        <p>"{words.heading(@plan.direction)}, in {outlook.lists.car_name(@plan.car)}"</p>
        <p class="muted">{words.hours(@plan)}</p>
      </div>
      <Readiness trip={trip} has_ended={outlook.has_ended(trip.ride)}/>
    </header>
    if not trip.is_ready() or not trip.chosen_but_not_found().is_empty() {
      <div class="notice" class.short={not trip.is_ready()}>
        <Trouble outlook={outlook} trip={trip}/>
      </div>
    }
    if not trip.is_ready() and not outlook.has_ended(trip.ride) {
      if seat_to_fetch(outlook.lists, trip) is some(seat) {
        <MoveButtons outlook={outlook} seat={seat} trip={copy trip}/>
      }
    }
    <Warnings outlook={outlook} ride={trip.ride}/>
    <DriverList lists={outlook.lists} trip={trip}/>
    <KnockOn outlook={outlook} id={trip.ride.id}/>
    if outlook.may_edit(trip.ride) { <DriverButtons outlook={outlook} ride={trip.ride}/> }
  </article>
}

// The other rides that were flagged by a change to this one. A flag keeps its cause, so they may
// be short for another reason by now.
view KnockOn(outlook: Outlook, id: Str) {
  live flagged = outlook.schedule.rides.filter(ride => {
    is_caused = outlook.flag_on(ride.id)?.cause is some(:ride(change)) and change.id == id
    is_caused and ride.id != id and not outlook.has_ended(ride)
  })

  if not @flagged.is_empty() {
    <div class="notice short knock-on">
      <strong>
        "{@flagged.size.with_noun("other ride was", "other rides were")} flagged when this one was saved"
      </strong>
      <RideLines outlook={outlook} rides={@flagged.sorted_by(ride => ride.plan.start())}/>
    </div>
  }
}

view DriverButtons(outlook: Outlook, ride: Ride) {
  live decision = calls.deciding_on(ride)
  live title = words.ride_title(ride.plan)

  <footer class="row">
    <a class="button" href="/rides/{ride.id}/edit" aria-label="Change {@title}">
      <Icon name={icons.pencil}/>
      "Change"
    </a>
    <button
      class="ghost end"
      aria-label="Cancel {@title}"
      on.click={
        detail = cost_of_canceling(outlook, ride)
        if await dialog.confirm(
          "Cancel this ride?",
          detail,
          accept: "Cancel ride",
          decline: "Keep it",
          is_destructive: true,
        ) {
          week = outlook.monday
          await Server.rides.cancel(@decision.seen)
          toasts.show("The ride has been canceled.")
          router.replace("/driving?week={week}")
        }
      }
    >
      "Cancel ride"
    </button>
  </footer>
}

fn cost_of_canceling(outlook: Outlook, ride: Ride) -> Text {
  schedule = outlook.schedule
  harmed = left_short(schedule.trips(), schedule.without(ride.id).trips())
  first = harmed.first() else return "No other ride depends on it for a booster."
  "That leaves {harmed.size.with_noun("ride", "rides")} short of a booster, starting with {outlook.lists.parent_name(first.ride.driver)}'s on {words.full_day(first.ride.plan.date)}."
}

// Where each booster is, and where it goes during a week.
import icons { Icon }
import time { Date }
import ../../share/handover { Attempt }
import ../../share/outlook { Outlook }
import ../../share/roster { Entry, Seat }
import ../../share/sighting { Sighting }
import ../../share/tracing { Move }
import ../../share/trip { ending_spot, Trip }
import ../../src/plans
import ./handover_dialogs { CancelHandover }
import ./layout { Shell }
import ./move_buttons { MoveButtons }
import ./parts { EditButton, SeatIcon, SeatTag, WeekHeader }
import ./seat_dialogs { AddSeatDialog, EditSeatDialog, StartDialog }
import ./seat_map { SeatMap }
import ./words

// Which of the organizer's dialogs is open.
type Editing = new_seat | seat(id: Text) | start(id: Text)

view SeatsScreen(week: Date? = none) at "/boosters" in Shell {
  live outlook = await Server.plans.outlook(week)
  live moves = @outlook.moves()

  // One that has been removed still shows in the weeks when it was used, and in its last.
  live opening = @outlook.opening()
  live seats = @outlook.lists.seats.filter(seat => {
    is_last_week = @outlook.removal_in_week(seat.id) is not none and @opening.has(seat.id)
    not seat.is_removed or is_last_week or @moves.any(move => move.shifts(seat.id))
  })

  var chosen: Text? = none
  var editing: Editing? = none

  <main class="flow">
    <WeekHeader title="Boosters" outlook={@outlook}>
      if @outlook.may_set_starts() {
        <button class="primary" on.click={@editing = :new_seat}>
          <Icon name={icons.plus}/>"Add a booster"
        </button>
      }
    </WeekHeader>
    if @seats.is_empty() {
      <p class="empty">
        "The organizer lists each booster here, and says where it starts the week."
      </p>
    } else if not @moves.is_empty() {
      <div class="card stack">
        <div class="row legend">
          for seat in @seats {
            <button
              class="ghost small"
              aria-pressed={@chosen == seat.id}
              on.click={@chosen = if @chosen == seat.id { none } else { seat.id }}
            >
              <SeatTag lists={@outlook.lists} seat={seat.id}/>
            </button>
          }
          <small class="end muted">
            "Ovals are rides, hands are handovers and eyes are sightings. Red ones are short or miss."
          </small>
        </div>
        <SeatMap outlook={@outlook} moves={@moves} chosen={@chosen}/>
      </div>
    }
    <div class="sheets">
      for seat in @seats {
        <Journey outlook={@outlook} moves={@moves} seat={seat} on.open={@editing = value}/>
      }
    </div>
  </main>

  if @editing is :new_seat {
    <AddSeatDialog outlook={@outlook} on.close={@editing = none}/>
  }
  for seat in @outlook.lists.seats {
    if @editing == Editing.seat(seat.id) {
      <EditSeatDialog seat={seat} on.close={@editing = none}/>
    }
    if @editing == Editing.start(seat.id) {
      <StartDialog outlook={@outlook} seat={seat} on.close={@editing = none}/>
    }
  }
}

// The same as the booster's line on the map, in words.
view Journey(outlook: Outlook, moves: List<Move>, seat: Entry<Seat>, on.open: Editing) {
  live lists = outlook.lists
  live start = outlook.opening().get(seat.id)?.spot else :out_of_use
  live set = outlook.schedule.start_of(seat.id, outlook.monday)
  live removal = outlook.removal_in_week(seat.id)
  live until_removal = moves.filter(move => @removal.map(at => move.at() <= at) else true)

  <article class="card journey">
    <header>
      <SeatIcon color={seat.details.color}/>
      <div>
        <h2>{seat.details.name}</h2>
        if outlook.has_day(outlook.today()) {
          position = outlook.schedule.whereabouts_at(outlook.now).get(seat.id)
          <small>"Now {words.whereabouts(@lists, position, outlook.now)}"</small>
        }
      </div>
      if outlook.is_organizer and not seat.is_removed {
        <EditButton name={seat.details.name} on.click={on.open(:seat(seat.id))}/>
      }
    </header>
    <ul class="list">
      <li class="start">
        <div>
          "Starts the week {words.spot(@lists, @start)}"
          if @set is some(kept) and @start is :missing {
            <small>
              "Its start {words.spot(@lists, kept)} only counts if it's found before Monday"
            </small>
          } else if @set is not none {
            <small>"Set by the organizer"</small>
          } else if outlook.schedule.opening.has(seat.id) {
            <small>"Carried over from the week before"</small>
          }
        </div>
        if outlook.may_set_starts() and not seat.is_removed {
          <button
            class="small"
            aria-label="Change where {seat.details.name} starts"
            on.click={on.open(:start(seat.id))}
          >
            "Change"
          </button>
        }
      </li>
      for move in @until_removal key move.id() {
        match move {
          :ride(trip) if trip.has_aboard(seat.id) or trip.ride.plan.takes(seat.id) => <Leg
            outlook={outlook}
            trip={trip}
            seat={seat.id}
          />
          :handover(attempt) if attempt.handover.errand.seat == seat.id => <HandoverLeg
            outlook={outlook}
            attempt={attempt}
          />
          :sighting(sighting, counts) if sighting.seat == seat.id => <SightingLeg
            outlook={outlook}
            moves={moves}
            sighting={sighting}
            counts={counts}
          />
          else => {}
        }
      }
      if @removal is some(at) {
        <li>"Removed on {words.weekday(time.date(at))} at {words.clock(at)}"</li>
      }
    </ul>
    if not seat.is_removed and not outlook.is_over() {
      <MoveButtons outlook={outlook} seat={seat.id}/>
    }
  </article>
}

view Leg(outlook: Outlook, trip: Trip, seat: Str) {
  live plan = trip.ride.plan
  live driver = outlook.lists.parent_name(trip.ride.driver)
  live ending = ending_spot(@plan, seat)

  <li>
    <a href="/rides/{trip.ride.id}" aria-label={words.ride_title(@plan)}>
      <Icon name={if @plan.direction is :to_school { icons.sunrise } else { icons.sunset }}/>
      {words.weekday(@plan.date, short: true)}
    </a>
    if trip.has_aboard(seat) {
      <div>
        "{@driver} {if @ending is :in_car(_) { "keeps" } else { "leaves" }} it {words.spot(outlook.lists, @ending)}"
      </div>
    } else if trip.finds(seat) {
      <div>"{@driver} doesn't pick it up, so it stays {words.spot(outlook.lists, @ending)}"</div>
    } else {
      <div class="danger">"{@driver} wants it, but won't find it"</div>
    }
  </li>
}

view HandoverLeg(outlook: Outlook, attempt: Attempt) {
  live errand = attempt.handover.errand
  live parent = outlook.lists.parent_name(attempt.handover.parent)

  <li>
    <span class="leg-day">
      <Icon name={icons.hand_helping}/>
      {words.weekday(@errand.date, short: true)}
    </span>
    <div>
      "{@parent} takes it {words.way(outlook.lists, @errand)} at {words.clock(@errand.at())}"
      if attempt.misses() {
        <small class="danger">{words.miss(outlook.lists, attempt)}</small>
      }
      <CancelHandover outlook={outlook} handover={attempt.handover}/>
    </div>
  </li>
}

view SightingLeg(outlook: Outlook, moves: List<Move>, sighting: Sighting, counts: Bool) {
  live lists = outlook.lists
  live keeper = moves.first_where(move => {
    move is :ride(trip)
      and trip.has_aboard(sighting.seat)
      and trip.ride.plan.start() <= sighting.at < trip.ride.plan.end()
  })

  <li>
    <span class="leg-day">
      <Icon name={icons.eye}/>{words.weekday(sighting.date(), short: true)}
    </span>
    <div>
      "{@lists.parent_name(sighting.parent)} said at {words.clock(sighting.at)} that it was {words.spot(@lists, sighting.spot)}"
      if not counts {
        <small>"That doesn't count, since the organizer has put it out of use"</small>
      } else if @keeper is some(ride) {
        <small>"That counts from the end of {@lists.parent_name(ride.parent())}'s ride"</small>
      }
    </div>
  </li>
}

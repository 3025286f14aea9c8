// Which boosters a ride takes, and what becomes of each.
import ../../share/outlook { Outlook }
import ../../share/ride { SeatPlan }
import ../../share/roster { PlaceId, Roster, school_id }
import ../../share/suggestions { taking }
import ../../share/trip { Trip }
import ./parts { SeatTag }
import ./words

pub view SeatPicker(
  outlook: Outlook,
  trip: Trip,
  on.change: List<SeatPlan>,
  on.stop_first: PlaceId?,
) {
  live plan = trip.ride.plan
  live seats = outlook.lists.seats.filter(seat => not seat.is_removed or @plan.takes(seat.id))

  fn replace_choice(seat: Text, choice: SeatPlan?) {
    var changed = @plan.seats.filter(chosen => chosen.seat != seat)
    if choice is some(chosen) { changed.push(chosen) }
    on.change(changed)
  }

  if @seats.is_empty() { <p class="muted">"The organizer hasn't listed any yet."</p> }
  <ul class="seat-choices">
    for seat in @seats {
      <SeatChoice
        outlook={outlook}
        trip={trip}
        seat={seat.id}
        on.change={replace_choice(seat.id, value)}
        on.stop_first={on.stop_first(value)}
      />
    }
  </ul>
}

view SeatChoice(
  outlook: Outlook,
  trip: Trip,
  seat: Str,
  on.change: SeatPlan?,
  on.stop_first: PlaceId?,
) {
  live plan = trip.ride.plan
  live name = outlook.lists.seat_name(seat)
  live position = trip.before.get(seat)
  live is_in_car = trip.found_seats.any(found => found.seat == seat and found.at_stop is none)
  live is_not_found = trip.chosen_but_not_found().has(seat)

  <li>
    <label>
      <input
        type="checkbox"
        aria-label="Take {@name}"
        checked={@is_in_car or @plan.takes(seat)}
        disabled={@is_in_car}
        on.change={on.change(
          if checked { taking(trip, seat, outlook.schedule.needs.value.current) } else { none }
        )}
      />
      <SeatTag lists={outlook.lists} seat={seat}/>
    </label>
    if @is_in_car or @plan.takes(seat) {
      <select
        aria-label="What becomes of {@name}"
        value={@plan.destination(seat) else ""}
        on.change={on.change(SeatPlan {
          seat,
          leave_at: if value.is_empty() { none } else { value },
        })}
      >
        <option value="">"Stays in the car"</option>
        <PlaceOptions lists={outlook.lists} chosen={@plan.destination(seat)} prefix="Leave at "/>
      </select>
    }
    <small class.danger={@is_not_found}>
      if @is_in_car {
        "It'll already be in your car."
      } else {
        "It'll be {words.whereabouts(outlook.lists, @position, @plan.start())}."
      }
      if @is_not_found and @plan.first_stop is none and @position is some(known) {
        if known.spot is :at(place) and known.since <= @plan.start() {
          <button type="button" class="link" on.click={on.stop_first(place)}>
            "Stop there first"
          </button>
        }
      }
    </small>
  </li>
}

// A home that has been removed is only offered while it's the one that's chosen.
pub view PlaceOptions(lists: Roster, chosen: PlaceId?, prefix: Str) {
  <option value={school_id}>"{prefix}{lists.school.name}"</option>
  for home in lists.homes if not home.is_removed or chosen == home.id {
    <option value={home.id}>"{prefix}{home.details.name}"</option>
  }
}

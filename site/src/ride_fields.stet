// The inside of the ride editor's form. The draft is traced as it's typed, by the same code that
// the server flags rides with.
import editing { Draft }
import ../../share/outlook { Outlook }
import ../../share/ride { Direction, Plan, Ride }
import ../../share/suggestions { cars_of, usual_hours }
import ./child_picker { ChildPicker }
import ./layout { Field }
import ./parts { SaveOrCancel }
import ./preview { Preview }
import ./seat_picker { PlaceOptions, SeatPicker }
import ./words

pub view RideFields(outlook: Outlook, id: Str, edit draft: Draft<Plan>, on.cancel) {
  live trips = match @draft.value() {
    some(plan) => outlook.schedule.including(Ride { id, driver: outlook.me, plan }).trips()
    none => []
  }

  live this_trip = @trips.first_where(trip => trip.ride.id == id)

  <div class="stack">
    <When outlook={outlook} draft={edit @draft}/>
    if @this_trip is some(trip) {
      <ChildPicker outlook={outlook} ride={trip.ride} on.change={@draft.riders.set(value)}/>
      <div class="card stack">
        <h2>"Boosters"</h2>
        <SeatPicker
          outlook={outlook}
          trip={trip}
          on.change={@draft.seats.set(value)}
          on.stop_first={@draft.first_stop.set(value)}
        />
        <label>
          "Stop somewhere first to collect one"
          <select value={edit @draft.first_stop}>
            <option value="">"No extra stop"</option>
            <PlaceOptions lists={outlook.lists} chosen={trip.ride.plan.first_stop} prefix=""/>
          </select>
        </label>
      </div>
    }
  </div>
  <aside class="card sheet">
    if @this_trip is some(trip) and not trip.ride.plan.riders.is_empty() {
      <Preview outlook={outlook} trip={trip} trips={@trips}/>
    } else {
      <p class="muted">
        "Choose a day, the times and the children, and your list will appear here."
      </p>
    }
    <SaveOrCancel on.cancel={on.cancel()}/>
  </aside>
}

view When(outlook: Outlook, edit draft: Draft<Plan>) {
  live cars =
    outlook.lists.cars.filter(car => cars_of(outlook).has(car) or car.id == @draft.car.text())

  fn use_usual_hours(direction: Direction) {
    (leaves, arrives) = usual_hours(outlook, direction)
    @draft.leaves.set(leaves)
    @draft.arrives.set(arrives)
  }

  <div class="card when">
    <fieldset class="chips" aria-label="Direction">
      for direction in Direction.all {
        <label>
          <input
            type="radio"
            value={direction.name}
            checked={edit @draft.direction}
            on.change={use_usual_hours(direction)}
          />
          {words.heading(direction)}
        </label>
      }
    </fieldset>
    <Field label="Day" type="date" value={edit @draft.date} required/>
    <div>
      <label>
        "Car"
        <select value={edit @draft.car}>
          for car in @cars { <option value={car.id}>{car.details.name}</option> }
        </select>
      </label>
    </div>
    <Field label="Starts" type="time" value={edit @draft.leaves} required/>
    <Field label="Ends" type="time" value={edit @draft.arrives} required/>
  </div>
}

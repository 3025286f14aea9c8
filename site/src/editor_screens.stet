// Planning a ride, and changing one. Both draw the same fields beside a preview.
import editing { Draft }
import router
import time { Date }
import ../../share/outlook { Outlook }
import ../../share/ride { Direction, Plan, Ride }
import ../../share/suggestions { cars_of, first_plan }
import ../../src/plans
import ../../src/rides
import ./effects { new_id }
import ./layout { Shell }
import ./ride_fields { RideFields }

view PlanScreen(date: Date? = none, direction: Direction = :to_school) at "/plan" in Shell {
  live outlook = await Server.plans.outlook(none)

  <title>"Plan a ride"</title>
  <main class="flow">
    <h1>"Plan a ride"</h1>
    if cars_of(@outlook).is_empty() {
      <div class="empty">
        <p>"Boosters are followed from car to car, so add the one that you drive first."</p>
        <a class="button primary" href="/roster">"Go to the cars"</a>
      </div>
    } else {
      <NewRideForm outlook={@outlook} date={date} direction={direction}/>
    }
  </main>
}

view NewRideForm(outlook: Outlook, date: Date?, direction: Direction) {
  var draft =
    Draft<Plan>.blank().preset((edit new) => new.set(first_plan(outlook, date, direction)))

  <form
    class="editor"
    edits={edit @draft}
    key="{date else outlook.today()} {direction.name}"
    on.submit={
      id = await Server.rides.add(form)
      router.replace("/rides/{id}")
    }
  >
    <RideFields
      outlook={outlook}
      id={new_id}
      draft={edit @draft}
      on.cancel={router.push("/?week={date else outlook.today()}")}
    />
  </form>
}

view EditScreen(id: Text) at "/rides/{id}/edit" in Shell {
  live outlook = await Server.plans.outlook(none)
  live found = @outlook.schedule.rides.first_where(ride => ride.id == id)

  <title>"Change your ride"</title>
  <main class="flow">
    <h1>"Change your ride"</h1>
    if @found is some(ride) and @outlook.may_edit(ride) {
      <EditForm outlook={@outlook} ride={ride}/>
    } else {
      <p class="empty">"You can only change a ride of your own, until the end of its week."</p>
    }
  </main>
}

view EditForm(outlook: Outlook, ride: Ride) {
  var draft = Draft.of(ride.plan)

  <form
    class="editor"
    edits={edit @draft}
    key={ride.id}
    on.submit={
      await Server.rides.update(ride.id, form)
      router.return_to("/rides/{ride.id}")
    }
  >
    <RideFields
      outlook={outlook}
      id={ride.id}
      draft={edit @draft}
      on.cancel={router.return_to("/rides/{ride.id}")}
    />
  </form>
}

// A driver's own lists for a week, to follow on a phone or to print.
import icons { Icon }
import time { Date }
import ../../src/plans
import ../../src/rides { Copied }
import ./layout { Shell }
import ./parts { PlanButton, WeekHeader }
import ./ride_screen { RideSheet }

view DrivingScreen(week: Date? = none) at "/driving" in Shell {
  live outlook = await Server.plans.outlook(week)
  live mine = @outlook.trips().filter(trip => trip.ride.driver == @outlook.me)
  live to_come = @mine.filter(trip => not @outlook.has_ended(trip.ride))
  live driven = @mine.filter(trip => @outlook.has_ended(trip.ride))

  <main class="flow">
    <WeekHeader title="My rides" outlook={@outlook}>
      <button class="wide-only" on.click={Window.print()}>
        <Icon name={icons.printer}/>"Print"
      </button>
      <PlanButton outlook={@outlook}/>
    </WeekHeader>
    if @outlook.may_plan_on(@outlook.days().last() else @outlook.monday) {
      <CopyLastWeek monday={@outlook.monday} key={@outlook.monday}/>
    }
    if @mine.is_empty() {
      <p class="empty">"You aren't driving this week. Each ride that you plan gets a list here."</p>
    }
    <div class="sheets">
      for trip in @to_come key trip.ride.id { <RideSheet outlook={@outlook} trip={trip}/> }
    </div>
    if not @driven.is_empty() {
      <section class="driven">
        <h2>"Already driven"</h2>
        <div class="sheets">
          for trip in @driven key trip.ride.id { <RideSheet outlook={@outlook} trip={trip}/> }
        </div>
      </section>
    }
  </main>
}

view CopyLastWeek(monday: Date) {
  var copied: Copied? = none

  <div class="copy-week">
    <button class="link" on.click={@copied = await Server.rides.copy_last_week(monday)}>
      "Copy my rides from the week before"
    </button>
    <div role="status">
      if @copied is some(result) {
        <div class="notice" class.ready={result.count > 0 and result.skipped.is_empty()}>
          <strong>{outcome(result)}</strong>
          <ul class="reasons">
            for i, reason in result.skipped key i { <li>{reason}</li> }
          </ul>
        </div>
      }
    </div>
  </div>
}

fn outcome(copied: Copied) -> Text {
  rides = copied.count.with_noun("ride", "rides")
  if not copied.skipped.is_empty() { return "Copied {rides}, and left out {copied.skipped.size}." }
  if copied.count == 0 { "You had no rides in the week before." } else { "Copied {rides}." }
}

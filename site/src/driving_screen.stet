// A driver's own lists and handovers for a week, to follow on a phone or to print.
import icons { Icon }
import time { Date }
import ../../share/outlook { Outlook }
import ../../share/tracing { Move }
import ../../src/plans
import ../../src/rides { Copied }
import ./handover_cards { HandoverSheet }
import ./layout { Shell }
import ./parts { PlanButton, WeekHeader }
import ./ride_screen { RideSheet }

view DrivingScreen(week: Date? = none) at "/driving" in Shell {
  live outlook = await Server.plans.outlook(week)
  live mine = @outlook.moves().filter(move => is_mine(@outlook, move))
  live to_come = @mine.filter(move => not is_over(@outlook, move))
  live driven = @mine.filter(move => is_over(@outlook, move))

  <main class="flow">
    <WeekHeader title="My rides" outlook={@outlook}>
      <button class="wide-only" on.click={Window.print()}>
        <Icon name={icons.printer}/>"Print"
      </button>
      <PlanButton outlook={@outlook}/>
    </WeekHeader>
    if @outlook.may_plan_on(@outlook.days().last() else @outlook.monday) {
      <CopyLastWeek monday={@outlook.monday} key={@outlook.monday}/>
    }
    if @mine.is_empty() {
      <p class="empty">"You aren't driving this week. Each ride that you plan gets a list here."</p>
    }
    <Sheets outlook={@outlook} moves={@to_come}/>
    if not @driven.is_empty() {
      <section class="driven">
        <h2>"Already driven"</h2>
        <Sheets outlook={@outlook} moves={@driven}/>
      </section>
    }
  </main>
}

fn is_mine(outlook: Outlook, move: Move) -> Bool {
  move is not :sighting(..) and move.parent() == outlook.me
}

fn is_over(outlook: Outlook, move: Move) -> Bool {
  if move is :ride(trip) { outlook.has_ended(trip.ride) } else { move.at() <= outlook.now }
}

view Sheets(outlook: Outlook, moves: List<Move>) {
  <div class="sheets">
    for move in moves key move.id() {
      match move {
        :ride(trip) => <RideSheet outlook={outlook} trip={trip}/>
        :handover(attempt) => <HandoverSheet outlook={outlook} attempt={attempt}/>
        :sighting(..) => {}
      }
    }
  </div>
}

view CopyLastWeek(monday: Date) {
  var copied: Copied? = none

  <div class="copy-week">
    <button class="link" on.click={@copied = await Server.rides.copy_last_week(monday)}>
      "Copy my rides from the week before"
    </button>
    <div role="status">
      if @copied is some(result) {
        <div class="notice" class.ready={result.count > 0 and result.skipped.is_empty()}>
          <strong>{outcome(result)}</strong>
          <ul class="reasons">
            for i, reason in result.skipped key i { <li>{reason}</li> }
          </ul>
        </div>
      }
    </div>
  </div>
}

fn outcome(copied: Copied) -> Text {
  rides = copied.count.with_noun("ride", "rides")
  if not copied.skipped.is_empty() { return "Copied {rides}, and left out {copied.skipped.size}." }
  if copied.count == 0 { "You had no rides in the week before." } else { "Copied {rides}." }
}

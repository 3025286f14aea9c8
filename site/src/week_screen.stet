// The first screen: everyone's rides for a week, with those that are short at the top.
import icons { Icon }
import locale
import time { Date }
import ../../share/handover { Attempt }
import ../../share/outlook { Outlook }
import ../../share/ride { Direction }
import ../../share/roster { listed }
import ../../share/trip { Trip }
import ../../src/plans
import ./first_steps { FirstSteps }
import ./handover_cards { HandoverCard }
import ./layout { Shell }
import ./parts { color_of, PlanButton, Readiness, SeatIcon, WeekHeader }
import ./trouble { Trouble, Warnings }
import ./words

view WeekScreen(week: Date? = none) at "/" in Shell {
  live outlook = await Server.plans.outlook(week)
  live trips = @outlook.trips()
  live attempts = @outlook.attempts()

  <main class="flow">
    <WeekHeader title={words.week_title(@outlook)} outlook={@outlook}>
      <PlanButton outlook={@outlook}/>
    </WeekHeader>
    <FirstSteps outlook={@outlook}/>
    <Summary outlook={@outlook} trips={@trips}/>
    <div class="board">
      for day in @outlook.days() key day {
        <Day
          outlook={@outlook}
          day={day}
          trips={@trips.filter(trip => trip.ride.plan.date == day)}
          attempts={@attempts.filter(attempt => attempt.handover.errand.date == day)}
        />
      }
    </div>
  </main>
}

view Summary(outlook: Outlook, trips: List<Trip>) {
  live to_come = trips.filter(trip => not outlook.has_ended(trip.ride))
  live short = @to_come.filter(trip => not trip.is_ready())
  live later = outlook.schedule.trips().filter(trip => {
    not trip.is_ready() and not outlook.has_day(trip.ride.plan.date)
  })

  if not @short.is_empty() {
    <div class="shortfalls">
      <h2>
        <Icon name={icons.triangle_alert}/>
        "{@short.size.with_noun("ride is", "rides are")} short of a booster"
      </h2>
      <ul>
        for trip in @short key trip.ride.id { <Shortfall outlook={outlook} trip={trip}/> }
      </ul>
    </div>
  } else if not @to_come.is_empty() {
    <p class="all-ready">
      <Icon name={icons.circle_check}/>
      "Every child who needs a booster has one, with {@to_come.size.with_noun("ride", "rides")} to go."
    </p>
  }
  if @later.first() is some(next) {
    <a class="later" href="/?week={next.ride.plan.date.monday()}">
      "{@later.size.with_noun("ride", "rides")} after this week will be short, starting on {words.full_day(next.ride.plan.date)}"
      <Icon name={icons.arrow_right}/>
    </a>
  }
}

view Shortfall(outlook: Outlook, trip: Trip) {
  live ride = trip.ride

  <li>
    <div>
      <strong>{words.without_booster(outlook.lists, trip.unseated)}</strong>
      <a href="/rides/{@ride.id}">
        "{words.ride_title(@ride.plan)}, with {outlook.lists.parent_name(@ride.driver)}"
      </a>
    </div>
    <Trouble outlook={outlook} trip={trip}/>
  </li>
}

view Day(outlook: Outlook, day: Date, trips: List<Trip>, attempts: List<Attempt>) {
  <div class="day" class.today={day == outlook.today()}>
    <h2>{words.weekday(day)} <small>{words.month_and_day(day)}</small></h2>
    for direction in Direction.all {
      <Run
        outlook={outlook}
        day={day}
        direction={direction}
        trips={trips.filter(trip => trip.ride.plan.direction == direction)}
        expects_rides={day.weekday() <= 5 or not trips.is_empty()}
      />
    }
    if not attempts.is_empty() {
      <div class="run handovers">
        <h3><Icon name={icons.hand_helping}/>"Handovers"</h3>
        for attempt in attempts key attempt.handover.id {
          <HandoverCard outlook={outlook} attempt={attempt}/>
        }
      </div>
    }
  </div>
}

// One day's rides in one direction. A weekend day that shows only for a handover expects none.
view Run(
  outlook: Outlook,
  day: Date,
  direction: Direction,
  trips: List<Trip>,
  expects_rides: Bool,
) {
  live without_ride = listed(outlook.lists.children)
    .map(child => child.id)
    .filter(child => not trips.any(trip => trip.ride.plan.carries(child)))

  <div class="run">
    <h3>
      <Icon name={if direction is :to_school { icons.sunrise } else { icons.sunset }}/>
      {words.heading(direction)}
    </h3>
    for trip in trips key trip.ride.id { <RideCard outlook={outlook} trip={trip}/> }
    if expects_rides and day >= outlook.today() {
      if trips.is_empty() {
        <p class="no-ride">
          "Nobody has a ride {if direction is :to_school { "to school" } else { "home" }}"
        </p>
      } else if not @without_ride.is_empty() {
        <p class="no-ride">"No ride: {words.children(outlook.lists, @without_ride)}"</p>
      }
    }
    if outlook.may_plan_on(day) and not @without_ride.is_empty() {
      <a
        class="offer"
        href="/plan?date={day}&direction={direction.name}"
        aria-label="Drive {words.heading(direction).lower_ascii()} on {words.weekday(day)}"
      >
        <Icon name={icons.plus}/>
        "I'll drive"
      </a>
    }
  </div>
}

view RideCard(outlook: Outlook, trip: Trip) {
  live ride = trip.ride
  live lists = outlook.lists
  live has_ended = outlook.has_ended(@ride)

  <a
    class="ride-card"
    class.short={not trip.is_ready()}
    class.ended={@has_ended}
    href="/rides/{@ride.id}"
  >
    <span class="top">
      <strong>{locale.time(@ride.plan.leaves)}</strong>
      <Readiness trip={trip} has_ended={@has_ended}/>
    </span>
    <span class="driver" class.me={@ride.driver == outlook.me}>
      <Icon name={icons.car}/>
      if @ride.driver == outlook.me { "You" } else { {@lists.parent_name(@ride.driver)} }
    </span>
    <ul>
      for rider in @ride.plan.riders {
        <li>
          {@lists.child_name(rider.child)}
          if trip.seating.get(rider.child) is some(seat) {
            <small>{@lists.seat_name(seat)}</small>
            <SeatIcon color={color_of(@lists, seat)}/>
          } else if trip.unseated.has(rider.child) {
            <small class="danger">"No booster"</small>
            <span class="seat-icon absent"></span>
          }
        </li>
      }
    </ul>
    <Warnings outlook={outlook} ride={@ride}/>
  </a>
}

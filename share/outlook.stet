// All that a screen needs to know about one week.
import time { Date }
import ./handover { Attempt, Handover }
import ./ride { Direction, last_day_to_plan, Ride, SchoolTime, this_monday }
import ./roster { ParentId, Roster, SeatId }
import ./tracing { Move, Schedule }
import ./trip { Trip, Whereabouts }
import ./warnings { Warning, warnings_on }

pub type Verb = planned | changed | canceled
pub data RideChange { verb: Verb, id: Text, date: Date, direction: Direction }

// The kind of change that left a ride short. `boosters` is a change to their starts,
// `rides_and_handovers` is the removal of a parent who had both to come, and `time_zone` is one
// that has moved a sighting back. An `upgrade` is nobody's change.
pub type Cause =
  | ride(RideChange)
  | boosters
  | children
  | several_rides(Verb)
  | booster_removed
  | handover(Verb)
  | rides_and_handovers
  | sighting(SeatId)
  | time_zone
  | upgrade

pub data Flag { ride: Text, by: ParentId, cause: Cause }

// Unless the week is over, the schedule goes on through every later week, since a change can leave
// a ride in any of them short.
pub data Outlook {
  me: ParentId,
  is_organizer: Bool,
  now: SchoolTime,
  monday: Date,
  lists: Roster,
  schedule: Schedule,
  flags: List<Flag>,
}

pub fn Outlook.today(self) -> Date { time.date(@now) }
pub fn Outlook.is_over(self) -> Bool { @monday < this_monday(@now) }
pub fn Outlook.has_day(self, day: Date) -> Bool { day.monday() == @monday }
pub fn Outlook.has_ended(self, ride: Ride) -> Bool { ride.plan.end() <= @now }
pub fn Outlook.is_done(self, handover: Handover) -> Bool { handover.errand.at() <= @now }
pub fn Outlook.may_edit(self, ride: Ride) -> Bool { ride.driver == @me and not @is_over() }
pub fn Outlook.may_plan_on(self, day: Date) -> Bool { @today() <= day <= last_day_to_plan(@now) }

pub fn Outlook.may_set_starts(self) -> Bool {
  @is_organizer and not @is_over() and @monday <= last_day_to_plan(@now)
}

pub fn Outlook.flag_on(self, ride: Str) -> Flag? { @flags.first_where(flag => flag.ride == ride) }

pub fn Outlook.warnings(self, ride: Ride) -> List<Warning> {
  warnings_on(ride, @lists.children, @lists.cars, @now)
}

// Where the boosters start the week, before even a handover or a sighting at midnight.
pub fn Outlook.opening(self) -> Whereabouts {
  Schedule { ..@schedule, handovers: [], sightings: [] }.whereabouts_at(@monday.start_of_day())
}

// When the booster was removed, if that was in this week.
pub fn Outlook.removal_in_week(self, seat: Str) -> SchoolTime? {
  at = try @schedule.removals.get(seat)
  if @has_day(time.date(at)) { at } else { none }
}

// Leaves out the later weeks.
fn Outlook.week(self) -> Schedule {
  Schedule {
    ..@schedule,
    rides: @schedule.rides.filter(ride => @has_day(ride.plan.date)),
    handovers: @schedule.handovers.filter(handover => @has_day(handover.errand.date)),
    sightings: @schedule.sightings.filter(sighting => @has_day(sighting.date())),
  }
}

pub fn Outlook.trips(self) -> List<Trip> { @week().trips() }
pub fn Outlook.attempts(self) -> List<Attempt> { @week().attempts() }
pub fn Outlook.moves(self) -> List<Move> { @week().moves() }

// Monday to Friday, and any day of the weekend that has a ride or a handover.
pub fn Outlook.days(self) -> List<Date> {
  @monday.through(@monday.plus_days(6) else @monday).filter(day => {
    day.weekday() <= 5
      or @schedule.rides.any(ride => ride.plan.date == day)
      or @schedule.handovers.any(handover => handover.errand.date == day)
  })
}

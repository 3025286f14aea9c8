// How the screens put days, places and changes into words.
import locale
import time { Date }
import ../../share/handover { Attempt, Errand }
import ../../share/outlook { Flag, Outlook }
import ../../share/reasons { Wording }
import ../../share/ride { Direction, Plan, Ride, SchoolTime }
import ../../share/roster { ChildId, find, Roster }
import ../../share/trip { Position, Spot, Trip }
import ../../share/warnings { Warning }

pub fn weekday(day: Date, short: Bool = false) -> Text { locale.weekday_name(day.weekday(), short) }
pub fn month_and_day(day: Date) -> Text { locale.date(day, :month_and_day) }

// As in "Tuesday, Mar 2".
pub fn full_day(day: Date) -> Text { "{weekday(day)}, {month_and_day(day)}" }

pub fn clock(at: SchoolTime) -> Text { locale.time(time.time_of_day(at)) }
pub fn day_and_time(at: SchoolTime) -> Text { "{full_day(time.date(at))} at {clock(at)}" }

pub fn hours(plan: Plan) -> Text { "{locale.time(plan.leaves)} – {locale.time(plan.arrives)}" }

pub table heading(direction: Direction) -> Str {
  :to_school   => "To school"
  :from_school => "From school"
}

pub fn ride_title(plan: Plan) -> Text {
  "{full_day(plan.date)}, {heading(plan.direction).lower_ascii()}"
}

pub fn week_title(outlook: Outlook) -> Text {
  match time.days_between(outlook.today().monday(), outlook.monday) {
    -7 => "Last week"
    0 => "This week"
    7 => "Next week"
    else => "Week of {month_and_day(outlook.monday)}"
  }
}

// For text that begins with an English word.
pub fn capitalized(text: Str) -> Text { "{text[..1].upper_ascii()}{text[1..]}" }

pub fn children(lists: Roster, ids: [ChildId]) -> Text {
  locale.list(ids.map(id => lists.child_name(id)))
}

pub fn without_booster(lists: Roster, unseated: [ChildId]) -> Text {
  "{children(lists, unseated)} {if unseated.size == 1 { "has" } else { "have" }} no booster"
}

pub fn warning(lists: Roster, ride: Ride, about: Warning) -> Text {
  match about {
    :child(id) =>
      "{lists.child_name(id)} lives at {lists.place_name(find(lists.children, id)?.home else "")}"
    :car(id) => "{lists.parent_name(ride.driver)} no longer drives {lists.car_name(id)}"
  }
}

// The page gives every name, and writes days and times as its reader's browser does.
data OnPage { lists: read Roster }

OnPage is Wording {
  fn seat(self, id: Str) -> Text { @lists.seat_name(id) }
  fn place(self, id: Str) -> Text { @lists.place_name(id) }
  fn car(self, id: Str) -> Text { @lists.car_name(id) }
  fn parent(self, id: Str) -> Text { @lists.parent_name(id) }
  fn day(self, date: Date) -> Text { full_day(date) }
  fn clock(self, at: SchoolTime) -> Text { clock(at) }
}

pub fn problems(lists: Roster, trip: Trip) -> List<Text> {
  reasons.for_trip(OnPage { lists }, trip)
}

pub fn spot(lists: Roster, place: Spot) -> Text { reasons.spot(OnPage { lists }, place) }

pub fn spot_name(lists: Roster, place: Spot) -> Text {
  match place {
    :at(id) => lists.place_name(id)
    :in_car(id) => lists.car_name(id)
    :out_of_use | :missing => capitalized(spot(lists, place))
  }
}

pub fn whereabouts(lists: Roster, position: Position?, moment: SchoolTime) -> Text {
  reasons.whereabouts(OnPage { lists }, position, moment)
}

// How a booster comes to be where a ride finds it, if that's by a handover or a sighting.
pub fn placement(lists: Roster, trip: Trip, seat: Str) -> Text? {
  position = try trip.before.get(seat)
  placed = try position.placed
  (who, name, day) = (lists.parent_name(placed.by), lists.seat_name(seat), time.date(placed.at))
  is_same_week = day.monday() == trip.ride.plan.date.monday()
  when: Text = "{if is_same_week { weekday(day) } else { full_day(day) }} at {clock(placed.at)}"
  match placed.how {
    :handover => "{who} brings {name} to {spot_name(lists, position.spot)} on {when}"
    :sighting => "{who} saw {name} {spot(lists, position.spot)} on {when}"
  }
}

pub fn way(lists: Roster, errand: Errand) -> Text {
  "from {spot_name(lists, errand.from)} to {spot_name(lists, errand.to)}"
}

pub fn miss(lists: Roster, attempt: Attempt) -> Text {
  errand = attempt.handover.errand
  "Won't find {lists.seat_name(errand.seat)}. It's {whereabouts(lists, attempt.before, errand.at())}."
}

// As in "Flagged when Priya changed a ride to school on Tuesday, Mar 2."
pub fn cause(outlook: Outlook, flag: Flag) -> Text {
  who = if flag.by == outlook.me { "you" } else { outlook.lists.parent_name(flag.by) }
  deed: Text = match flag.cause {
    :ride(change) if change.id == flag.ride => "{change.verb.name} this ride"
    :ride(change) => "{change.verb.name} a ride {heading(change.direction).lower_ascii()} on {full_day(change.date)}"
    :several_rides(verb) => "{verb.name} several rides at once"
    :boosters => "changed where a booster starts the week"
    :booster_removed => "removed a booster"
    :children => "changed who needs a booster"
    :handover(verb) => "{verb.name} a handover"
    :rides_and_handovers => "canceled a parent's rides and handovers"
    :sighting(seat) => "reported a sighting of {outlook.lists.seat_name(seat)}"
    :time_zone => "changed the time zone"
    :upgrade => return "Flagged when the app was upgraded."
  }

  "Flagged when {who} {deed}."
}

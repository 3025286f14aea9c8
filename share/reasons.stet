// Says why a ride is short, and where a booster is. The page and the email both use these
// sentences, so they can only differ in what they call things.
import time { Date }
import ./ride { SchoolTime }
import ./roster { SeatId }
import ./trip { Position, Spot, Trip }

// What to call things. A booster begins a sentence, and the rest come within one.
pub trait Wording {
  seat(self, id: Str) -> Text
  place(self, id: Str) -> Text
  car(self, id: Str) -> Text
  parent(self, id: Str) -> Text
  day(self, date: Date) -> Text
  clock(self, at: SchoolTime) -> Text
}

pub fn for_trip(say: any Wording, trip: Trip) -> List<Text> {
  var found = trip.missing().map(seat => missing_seat(say, trip, seat))
  if trip.is_ready() { return found }

  // On a ride that's short, a booster only goes empty if it comes aboard too late.
  for load in trip.loads {
    stop = load.collected_at else continue
    if trip.child_in(load.seat) is not none { continue }
    found.push("{say.seat(load.seat)} is collected too late, at {say.place(trip.route[stop])}.")
  }

  for seat in trip.seats_that_would_help() {
    place = spot(say, trip.before.get(seat)?.spot else continue)
    found.push("{say.seat(seat)} is waiting {place}, and could be taken along.")
  }

  if found.is_empty() { none_at_hand(say, trip) } else { found }
}

fn none_at_hand(say: any Wording, trip: Trip) -> List<Text> {
  other = if trip.loads.is_empty() { "" } else { " other" }
  var lines: List<Text> = ["No{other} booster is in the car or waiting at the pickup."]
  for seat, position in trip.before {
    if trip.finds(seat) or position.spot is :out_of_use { continue }
    lines.push("{say.seat(seat)} is {whereabouts(say, position, trip.ride.plan.start())}.")
  }

  lines
}

fn missing_seat(say: any Wording, trip: Trip, seat: SeatId) -> Text {
  place = whereabouts(say, trip.before.get(seat), trip.ride.plan.start())
  "{say.seat(seat)} won't be on the route. It's {place}."
}

pub fn spot(say: any Wording, place: Spot) -> Text {
  match place {
    :at(id) => "at {say.place(id)}"
    :in_car(id) => "in {say.car(id)}"
    :out_of_use => "out of use"
    :missing => "missing"
  }
}

// Where a booster is at `moment`. It has no position before its first week.
pub fn whereabouts(say: any Wording, position: Position?, moment: SchoolTime) -> Text {
  known = position else return spot(say, :out_of_use)
  place = spot(say, known.spot)
  if known.left_by is some(driver) and known.since > moment {
    "on the road with {say.parent(driver)} until {say.clock(known.since)}"
  } else if known.placed is some(placed) {
    who = say.parent(placed.by)
    when: Text = "{say.day(time.date(placed.at))} at {say.clock(placed.at)}"
    match placed.how {
      :handover => "{place}, after {who}'s handover on {when}"
      :sighting => "{place}, as {who} said on {when}"
    }
  } else if known.left_by is some(driver) {
    "{place}, after {say.parent(driver)}'s ride on {say.day(time.date(known.since))}"
  } else {
    place
  }
}

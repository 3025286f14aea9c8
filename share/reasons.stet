// Says why a ride is short, and where a booster is. The page and the email both use these
// sentences, so they can only differ in what they call things.
import time { Date }
import ./ride { SchoolTime }
import ./roster { PlaceId, SeatId }
import ./trip { Position, Spot, Trip }

// What to call things. A booster begins a sentence, and the rest come within one.
pub trait Wording {
  seat(self, id: Str) -> Text
  place(self, id: Str) -> Text
  car(self, id: Str) -> Text
  parent(self, id: Str) -> Text
  day(self, date: Date) -> Text
  clock(self, at: SchoolTime) -> Text
}

// One sentence of a ride's reason.
type Reason =
  | not_found(SeatId)
  | too_late(SeatId, PlaceId)
  | would_help(SeatId, Spot)
  | none_at_hand
  | elsewhere(SeatId)

fn reasons_of(trip: Trip) -> List<Reason> {
  var reasons = trip.chosen_but_not_found().map(seat => Reason.not_found(seat))
  if trip.is_ready() { return reasons }

  // On a ride that's short, a booster only goes empty if it's found too late.
  for found in trip.found_seats {
    stop = found.at_stop else continue
    if trip.child_in(found.seat) is none { reasons.push(:too_late(found.seat, trip.route[stop])) }
  }

  for seat in trip.seats_that_would_help() {
    reasons.push(:would_help(seat, trip.before.get(seat)?.spot else continue))
  }

  if not reasons.is_empty() { return reasons }
  reasons.push(:none_at_hand)
  for seat, position in trip.before {
    if not trip.finds(seat) and position.spot is not :out_of_use { reasons.push(:elsewhere(seat)) }
  }

  reasons
}

// In the order that the sentences name them.
pub fn seats_named(trip: Trip) -> List<SeatId> {
  reasons_of(trip).filter_map(reason => match reason {
    :not_found(seat) | :too_late(seat, _) | :would_help(seat, _) | :elsewhere(seat) =>
      some(copy seat)
    :none_at_hand => none
  })
}

pub fn for_trip(say: any Wording, trip: Trip) -> List<Text> {
  reasons_of(trip).map(reason => sentence(say, trip, reason))
}

fn sentence(say: any Wording, trip: Trip, reason: Reason) -> Text {
  start = trip.ride.plan.start()
  match reason {
    :not_found(seat) => "{say.seat(seat)} won't be on the route. It's {whereabouts(say, trip.before.get(seat), start)}."
    :too_late(seat, place) => "{say.seat(seat)} is collected too late, at {say.place(place)}."
    :would_help(seat, place) =>
      "{say.seat(seat)} is waiting {spot(say, place)}, and could be taken along."
    :none_at_hand => {
      other = if trip.found_seats.is_empty() { "" } else { " other" }
      "No{other} booster is in the car or waiting at the pickup."
    }
    :elsewhere(seat) => "{say.seat(seat)} is {whereabouts(say, trip.before.get(seat), start)}."
  }
}

pub fn spot(say: any Wording, place: Spot) -> Text {
  match place {
    :at(id) => "at {say.place(id)}"
    :in_car(id) => "in {say.car(id)}"
    :out_of_use => "out of use"
    :missing => "missing"
  }
}

// Where a booster is at `moment`. It has no position before its first week.
pub fn whereabouts(say: any Wording, position: Position?, moment: SchoolTime) -> Text {
  known = position else return spot(say, :out_of_use)
  place = spot(say, known.spot)
  if known.left_by is some(driver) and known.since > moment {
    "on the road with {say.parent(driver)} until {say.clock(known.since)}"
  } else if known.placed is some(placed) {
    who = say.parent(placed.by)
    when: Text = "{say.day(time.date(placed.at))} at {say.clock(placed.at)}"
    match placed.how {
      :handover => "{place}, after {who}'s handover on {when}"
      :sighting => "{place}, as {who} said on {when}"
    }
  } else if known.left_by is some(driver) {
    "{place}, after {say.parent(driver)}'s ride on {say.day(time.date(known.since))}"
  } else {
    place
  }
}

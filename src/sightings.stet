// Saying where a booster is right now. That can't be withdrawn, only overruled by another.
import calls
import server/backend { Tx }
import ../share/ride { this_monday }
import ../share/sighting { Sighting }
import ../share/trip { Spot }
import ./lists { check_seat_is_listed, check_spot_is_listed }
import ./state { State }

export mutation add(edit db: State, edit tx: Tx, seat: Text, spot: Spot) {
  (viewer, now) = (db.editor(tx), db.school_time(tx.now))
  roster = db.roster(viewer)
  check_seat_is_listed(roster, seat)
  check_spot_is_listed(roster, spot)
  if spot is :out_of_use {
    fail calls.invalid("Only the organizer takes a booster out of use.")
  }

  planned = db.schedule(viewer, this_monday(now)).whereabouts_at(now)
  if planned.get(seat)?.spot == Spot.out_of_use {
    name = roster.seat_name(seat)
    fail calls.invalid("{name} is out of use, and only the organizer can bring it back.")
  }

  // The school's clock also goes back when daylight saving ends, and this has to be the last word.
  db.move_sightings_back_to(now)
  db.add_sighting(Sighting { id: tx.new_id(), parent: viewer.id, seat, spot, at: now })
}

// A parent's word on where a booster really is, whatever the plan said.
import time { Date }
import ./ride { SchoolTime }
import ./roster { ParentId, SeatId }
import ./trip { Placement, Position, Spot }

pub data Sighting { key id: Text, parent: ParentId, seat: SeatId, spot: Spot, at: SchoolTime }

pub fn Sighting.date(self) -> Date { time.date(@at) }

// A ride that's out with the booster keeps it, and the sighting counts from that ride's end.
pub fn Sighting.overrule(self, planned: Position?) -> Position {
  claim result == as_sighted(planned, self)

  placed = Placement { how: :sighting, by: @parent, at: @at }
  if planned is some(position) and position.since > @at {
    return Position { ..position, spot: @spot, placed }
  }

  Position { spot: @spot, since: @at, placed }
}

pub spec fn as_sighted(planned: Position?, sighting: Sighting) -> Position {
  free_from = max(planned?.since else sighting.at, sighting.at)
  Position {
    spot: sighting.spot,
    since: free_from,
    left_by: if free_from > sighting.at { planned?.left_by } else { none },
    placed: Placement { how: :sighting, by: sighting.parent, at: sighting.at },
  }
}

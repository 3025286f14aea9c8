// A parent carries one booster from one spot to another, between rides.
import time { Date, TimeOfDay }
import ./ride { SchoolTime }
import ./roster { ParentId, SeatId }
import ./trip { Placement, Position, Spot, Whereabouts }

// A handover as its parent planned it. It takes no time.
pub data Errand { seat: SeatId, date: Date, time: TimeOfDay, from: Spot, to: Spot }

pub data Handover { key id: Text, parent: ParentId, errand: Errand }

pub fn Errand.at(self) -> SchoolTime { @date.at(@time) }

fn Errand.finds(self, position: Position) -> Bool {
  position.spot == @from and position.since <= @at()
}

// A handover, and where its booster is at that time. It has no position before its first week.
pub data Attempt { handover: Handover, before: Position? }

pub fn Attempt.misses(self) -> Bool {
  claim result == not is_waiting(@before, @handover.errand)

  not @handover.errand.finds(@before else return true)
}

pub fn hand_over(edit whereabouts: Whereabouts, handover: Handover) {
  spec errand = handover.errand

  // No booster moves, appears or vanishes, unless it's this one and is waiting at the first spot.
  claim every seat: SeatId {
    whereabouts.get(seat) == (old whereabouts).get(seat)
      or (seat == errand.seat and is_waiting((old whereabouts).get(seat), errand))
  }

  claim if is_waiting((old whereabouts).get(errand.seat), errand) {
    whereabouts.get(errand.seat) == handed_over(handover)
  }

  (seat, at) = (handover.errand.seat, handover.errand.at())
  if whereabouts.get(seat) is some(position) and handover.errand.finds(position) {
    placed = Placement { how: :handover, by: handover.parent, at }
    whereabouts[seat] = Position { spot: handover.errand.to, since: at, placed }
  }
}

// The handovers that are still to come, and found their booster in `before` but miss it in `after`.
pub fn made_to_miss(before: [Attempt], after: [Attempt], now: SchoolTime) -> List<Handover> {
  claim every handover: Handover {
    result.has(handover)
      == (handover.errand.at() > now
        and (any was in before { was.handover.id == handover.id and not was.misses() })
        and any attempt in after { attempt.handover == handover and attempt.misses() })
  }

  found = Set.of(before.filter(was => not was.misses()).map(was => was.handover.id))
  missed = after.filter(attempt => attempt.misses()).map(attempt => attempt.handover)
  missed.filter(handover => handover.errand.at() > now and found.has(handover.id))
}

// ## The rule, as the claims state it

// The booster is at the first spot, and any ride that brought it there has ended.
pub spec fn is_waiting(position: Position?, errand: Errand) -> Bool {
  position is some(it) and it.spot == errand.from and it.since <= errand.date.at(errand.time)
}

pub spec fn handed_over(handover: Handover) -> Position {
  at = handover.errand.date.at(handover.errand.time)
  Position {
    spot: handover.errand.to,
    since: at,
    placed: Placement { how: :handover, by: handover.parent, at },
  }
}

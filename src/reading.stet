// Reads the plan out of the tables, for the rules and for access.stet.
part of state

fn SavedRide.with_id(self, id: Str) -> Ride { Ride { id, driver: @driver, plan: @plan } }

fn State.rides_on(self, date: Date) -> List<Ride> {
  @rides.all_with_key(it => it.date, date).to_list().map(((id, saved)) => saved.with_id(id))
}

fn State.first_clash(self, ride: Ride) -> Ride? {
  @rides_on(ride.plan.date)
    .first_where(other => other.id != ride.id and clash(ride, other) is not none)
}

// The plan from one Monday until another, or else to its end.
fn State.schedule_from(self, monday: Date, until: Date?) -> Schedule {
  var earlier = Schedule {}, wanted = Schedule {}
  for row in @starts.all() {
    (week, seat) = row.key()
    start = Start { monday: week, seat, spot: row.value().spot }
    if week < monday {
      earlier.starts.push(start)
    } else if is_before(week, until) {
      wanted.starts.push(start)
    }
  }

  for row in @rides.all() {
    ride = row.value().with_id(row.key())
    date = ride.plan.date
    if date < monday {
      earlier.rides.push(ride)
    } else if is_before(date, until) {
      wanted.rides.push(ride)
    }
  }

  wanted.opening = earlier.final_whereabouts()
  wanted.needs_booster = entries(@children).filter(it => it.details.needs_booster).map(it => it.id)
  wanted
}

fn is_before(date: Date, end: Date?) -> Bool { end.map(it => date < it) else true }

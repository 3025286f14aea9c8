// What the screens are drawn from.
import time { Date }
import server/backend { Now, User }
import ../share/outlook { Outlook }
import ../share/ride { week_after }
import ./state { State, Viewer }

// Starts from the week that `day` is in, or else from this week.
export query outlook(user: User, db: State, now: Now, day: Date?) -> Outlook {
  outlook_from(db, db.viewer(user), now, day)
}

export query around_ride(user: User, db: State, now: Now, id: Text) -> Outlook {
  viewer = db.viewer(user)
  outlook_from(db, viewer, now, db.ride(viewer, id).plan.date)
}

fn outlook_from(db: State, viewer: Viewer, moment: Moment, day: Date?) -> Outlook {
  now = db.school_time(moment)
  monday = (day else time.date(now)).monday()

  // Nothing in a week that's over can be changed, so there's no call for the weeks that follow it.
  until: Date? = if monday < time.date(now).monday() { week_after(monday) } else { none }
  schedule = db.schedule(viewer, monday, until)
  flags = schedule.rides.filter_map(ride => db.flag(viewer, ride.id))
  Outlook {
    me: viewer.id,
    is_organizer: viewer.is_organizer,
    now,
    monday,
    lists: db.roster(viewer),
    schedule,
    flags,
  }
}

// The organizer's lists.
import server/backend { Staff, Tx, User }
import ../share/roster { Home, Roster }
import ./state { Listing, State }

export query all(user: User, db: State) -> Roster { db.roster(db.viewer(user)) }

export mutation add_home(_: Staff, edit db: State, edit tx: Tx, details: Home) -> Text {
  id = tx.new_id()
  db.put_home(id, Listing { details })
  id
}

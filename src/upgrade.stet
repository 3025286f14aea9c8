// What the first start does to the data of an earlier release, or to an empty store.
import server/rules
import ./state { database }

// Like any change, this brings the flags up to date, and emails whoever it leaves short.
pub fn apply_once() {
  if database.state().is_upgraded() { return }
  database.change(rules.no_caller(), (db, tx) => db.upgrade(db.school_time(tx.now)))
}

// What organizers do to other people's accounts. They can also demote or remove each other. Nobody
// can change their own, so an organizer is always left.
//
// Nothing here sets a password or an address, since whoever can do that can sign in as anyone.
// People choose their own passwords, by a link that's mailed to them.
import calls
import fields
import server/backend { After, Staff, Tx }
import server/members
import server/password_reset
import ../share/roster { Name }
import ./account_mail
import ./roles { Role }
import ./state { database, Person, Standing, State }

// If the role went to whoever joined first, a stranger could take over a new server. If no
// organizer can sign in, a new ADMIN_EMAIL adds another, who can then remove the old ones.
pub fn add_first_organizer() {
  members.add_admin_from_env_with(
    "ADMIN_EMAIL",
    "ADMIN_PASSWORD",
    database,
    Role.organizer.rank(),
    (draft, admin) => {
      if draft.tx.role < Role.organizer.rank() { panic("this change is the new organizer's own") }
      draft.state.add_person(admin.id, Person { name: "Organizer", standing: :member })
    },
  )
}

pub data Account {
  key id: Text,
  name: Text,
  email: Text,
  role: Role,
  standing: Standing,
  is_invited: Bool,
  is_me: Bool,
}

pub Account is fields.Fields

export query list(staff: Staff) -> List<Account> {
  database.members().list().items.map(member => {
    person = database.state().person(staff, member.id)
    Account {
      id: member.id,
      name: person.name,
      email: member.name,
      role: roles.with_rank(member.role),
      standing: person.standing,
      is_invited: member.invited,
      is_me: member.id == staff.id,
    }
  })
}

// Adds a parent, and mails them a link. Until they've used it, inviting them again sends a new one.
// Checking the mail settings needs a port, which a transaction can't use. So this returns `After`,
// and Invitation's `save` is the transaction.
export mutation invite(_: Staff, name: Name, email: Text) -> After<Invitation, ()> {
  account_mail.check_can_send()
  After(Invitation { name, email })
}

data Invitation { name: Name, email: Text }

Invitation is backend.Change {
  fn save(self, staff: Staff, edit db: State, edit tx: Tx) {
    member = password_reset.invite(edit tx, @email, members.as_staff(staff), database)
    db.put_person(member.id, Person { name: @name, standing: :member })
  }
}

// For someone who is waiting, or who was removed.
export mutation let_in(staff: Staff, edit db: State, edit tx: Tx, id: Text) {
  person = db.person(staff, id)
  members.enable(edit tx, id, members.as_staff(staff), database)
  db.put_person(id, Person { ..person, standing: :member })
}

// Deletes the account of someone who was never let in.
export mutation turn_away(staff: Staff, edit db: State, edit tx: Tx, id: Text) {
  if db.person(staff, id).standing != :waiting {
    fail calls.invalid("They've been let in meanwhile. You can remove them from the list instead.")
  }

  members.remove_account(edit tx, id, members.as_staff(staff), database)
  db.remove_person(id)
}

// They're signed out and can't sign in. Nobody else may edit their rides, so those that they
// haven't begun are canceled, which frees the children for other drivers. So are their handovers
// that are still to come.
export mutation remove(staff: Staff, edit db: State, edit tx: Tx, id: Text) {
  person = member_named(db, staff, id)
  members.disable(edit tx, id, members.as_staff(staff), database)
  db.put_person(id, Person { ..person, standing: :left })
  now = db.school_time(tx.now)
  db.remove_rides_to_come(id, now)
  db.remove_handovers_to_come(id, now)
}

export mutation set_role(staff: Staff, edit db: State, edit tx: Tx, id: Text, role: Role) {
  _ = member_named(db, staff, id)
  members.set_role(edit tx, id, role.rank(), members.as_staff(staff), database)
}

fn member_named(db: State, staff: Staff, id: Str) -> Person {
  person = db.person(staff, id)
  if person.standing != :member { fail calls.invalid("{person.name} isn't in the carpool.") }
  person
}

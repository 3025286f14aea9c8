// Joining, signing in, and a user's own account.
import calls { Edit }
import server/backend { Password, Session, Tx, User }
import ../share/joining { anyone_may_join }
import ../share/roster { Name }
import ./account_mail
import ./roles { Role }
import ./state { database, Person, State }

// `newcomers` is how many people are waiting for this user to let them in.
pub data Me { id: Text, name: Name, role: Role, newcomers: Int }

export query me(user: User, db: State) -> Me {
  Me {
    id: user.id,
    name: db.own_person(user).name,
    role: roles.with_rank(user.role),
    newcomers: db.count_newcomers(user),
  }
}

export mutation rename(user: User, edit db: State, edit tx: Tx, name: Edit<Name>) -> Name {
  person = db.own_person(user)
  new_name = name.over(person.name)
  db.put_person(tx.user_id, Person { ..person, name: new_name })
  new_name
}

// The page calls this twice: the first call mails a code, and the second brings it. Without that, a
// stranger could take a parent's address, and be let in by an organizer who goes by it. The
// function that's passed last runs in the transaction that adds the user.
export mutation join(
  edit session: Session,
  name: Name,
  email: Text,
  password: Password,
  code: Text?,
) by anyone {
  safe to repeat

  if not anyone_may_join { fail calls.forbidden("You need an invitation to join.") }
  account_mail.check_can_send()
  backend.sign_up_with_code(edit session, email, password, code, database, (draft, _) => {
    draft.state.add_person(draft.tx.user_id, Person { name, standing: :waiting })
  })
}

export mutation sign_in(edit session: Session, email: Text, password: Password) by anyone {
  safe to repeat

  backend.sign_in(edit session, email, password, database)
}

export mutation change_password(
  edit session: Session,
  user: User,
  old_password: Password,
  new_password: Password,
) {
  backend.change_password(edit session, user, old_password, new_password, database, (_, _) => {})
}

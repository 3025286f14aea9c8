// Who may see and do what. Queries and mutations get their rows from these functions, and don't
// test the caller themselves.
part of state

// A caller who has been let in. Only this module can make one, so a query can't skip the check.
pub check Viewer { pub readonly id: Text, pub readonly is_organizer: Bool }

pub fn State.viewer(self, user: User) -> Viewer {
  claim succeeds == (@people.row(user.id)?.standing == :member)
  claim if succeeds { result.id == user.id }

  if @people.get(user.id)?.standing != :member {
    fail calls.forbidden("The organizer hasn't let you in yet.").with_code("waiting")
  }

  Viewer { id: user.id, is_organizer: user.role >= Role.organizer.rank() }
}

// ## People

// This is all that someone may see while they wait to be let in.
pub fn State.own_person(self, user: User) -> Person {
  @people.get(user.id) else fail calls.not_found()
}

pub fn State.person(self, _organizer: Staff, id: Str) -> Person {
  @people.get(id) else fail calls.not_found("That person is no longer here.")
}

// ## The lists

pub fn State.roster(self, _viewer: Viewer) -> Roster { Roster { homes: entries(@homes) } }

fn entries<T: Copy + Owned>(rows: store.Table<Text, Listing<T>>) -> List<Entry<T>> {
  rows.all()
    .to_list()
    .map(((id, row)) => Entry { id, details: row.details, is_removed: row.is_removed })
}

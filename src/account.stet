// Signing in, and a user's own account.
import calls
import server/backend { Password, Session, User }
import ./roles { Role }
import ./state { database, State }

pub type UserName = state.UserName

// An invitee may be issued a book, and their name goes if the invitation is then withdrawn.
pub fn name_of(db: State, user_id: Str) -> Text { db.names.get(user_id) else "A former invitee" }

export query my_name(user: User, db: State) -> Text { name_of(db, user.id) }

export query is_surveyor(user: User) -> Bool { user.role >= Role.surveyor.rank() }
export query is_admin(user: User) -> Bool { user.role >= Role.admin.rank() }

// A second account would show a trainee the heights, so everyone is invited (people.stet). This
// answers a page that's still open from when anyone could join.
export mutation join(name: Text, email: Text, password: Password, code: Text?) by anyone {
  _ = (name, email, password, code)
  fail calls.forbidden("You need an invitation to join.")
}

export mutation sign_in(edit session: Session, email: Text, password: Password) by anyone {
  safe to repeat

  backend.sign_in(edit session, email, password, database)
}

export mutation change_password(
  edit session: Session,
  user: User,
  old_password: Password,
  new_password: Password,
) {
  backend.change_password(edit session, user, old_password, new_password, database, (_, _) => {})
}

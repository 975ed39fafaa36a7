// Signing in, and a user's own account.
import calls
import server/backend { Password, Session, User }
import ./access
import ./roles { Role }
import ./state { database, State }

pub type UserName = state.UserName

pub fn name_of(db: State, user_id: Str) -> Text { db.names.get(user_id) else "" }

export query my_name(user: User, db: State) -> Text { name_of(db, user.id) }

export query is_staff(user: User) -> Bool { access.is_staff(user) }
export query is_admin(user: User) -> Bool { user.role >= Role.admin.rank() }

// Accounts come only from people.invite. This tells a page from when anyone could join why it
// can't, so it takes what that page sends.
// allow(unread): a call is read by these names, so they have to stay.
export mutation join(
  edit session: Session,
  name: UserName,
  email: Text,
  password: Password,
  code: Text?,
) by anyone {
  safe to repeat

  // Strangers could fill the server, and then nobody could withdraw.
  claim fails and backend.sign_up_with_code never called

  fail calls.forbidden("You need an invitation to join.")
}

export mutation sign_in(edit session: Session, email: Text, password: Password) by anyone {
  safe to repeat

  backend.sign_in(edit session, email, password, database)
}

export mutation change_password(
  edit session: Session,
  user: User,
  old_password: Password,
  new_password: Password,
) {
  backend.change_password(edit session, user, old_password, new_password, database, (_, _) => {})
}

// Signing in, and a user's own account.
import calls
import server/backend { Password, Session, User }
import ./access
import ./state { database, State }

pub type UserName = state.UserName

pub fn name_of(db: State, user_id: Str) -> Text { db.names.get(user_id) else "" }

export query my_name(user: User, db: State) -> Text { name_of(db, user.id) }

// "Staff" is the mate or a skipper, and an "admin" is a skipper. Pages that are already open ask by
// these names, so renaming them would break those.
export query is_staff(user: User) -> Bool { access.is_mate(user.role) }
export query is_admin(user: User) -> Bool { access.is_skipper(user.role) }

// Every account is one of the crew, so people only join by the invitations in people.stet. No page
// calls this. It's here so that anyone who does is told why they can't join.
// allow(unread): A call that has these arguments has to reach the refusal.
export mutation join(
  edit session: Session,
  name: UserName,
  email: Text,
  password: Password,
  code: Text?,
) by anyone {
  safe to repeat

  fail calls.forbidden("You need an invitation to join.")
}

export mutation sign_in(edit session: Session, email: Text, password: Password) by anyone {
  safe to repeat

  backend.sign_in(edit session, email, password, database)
}

export mutation change_password(
  edit session: Session,
  user: User,
  old_password: Password,
  new_password: Password,
) {
  backend.change_password(edit session, user, old_password, new_password, database, (_, _) => {})
}

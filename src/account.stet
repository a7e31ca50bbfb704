// Signing in, and a user's own account.
import calls
import server/backend { Password, Session, User }
import server/members { Members }
import ../share/roles { Role }
import ./state { database, State }

pub type UserName = state.UserName

pub fn name_of(db: State, user_id: Str) -> Text { db.names.get(user_id) else "" }

// Only staff may be shown this.
pub fn email_in(accounts: Members, user_id: Str) -> Text { accounts.get(user_id)?.name else "" }

export query my_name(user: User, db: State) -> Text { name_of(db, user.id) }

export query is_staff(user: User) -> Bool { user.role >= Role.instructor.rank() }
export query is_admin(user: User) -> Bool { user.role >= Role.admin.rank() }

// Nobody makes their own account, since a trainee with a second one could read a scenario's demand
// before their real run. The page never calls this, but anyone who does is told what they need.
export mutation join(
  edit _: Session,
  name: UserName,
  email: Text,
  password: Password,
  code: Text?,
) by anyone {
  safe to repeat

  _ = (name, email, password, code)  // The call's arguments go by these names.
  fail calls.forbidden("You need an invitation to join.")
}

export mutation sign_in(edit session: Session, email: Text, password: Password) by anyone {
  safe to repeat

  backend.sign_in(edit session, email, password, database)
}

export mutation change_password(
  edit session: Session,
  user: User,
  old_password: Password,
  new_password: Password,
) {
  backend.change_password(edit session, user, old_password, new_password, database, (_, _) => {})
}

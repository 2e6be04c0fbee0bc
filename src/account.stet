// Signing in, and a user's own account.
import calls
import server/backend { Password, Session, User }
import ./roles { Role }
import ./state { database, State }

pub type UserName = state.UserName

pub fn name_of(db: State, user_id: Str) -> Text { db.names.get(user_id) else "" }

// The page goes by these answers, and doesn't compare roles itself.
pub data Me { name: Text, role: Role, is_toolroom: Bool, is_lead: Bool }

export query me(user: User, db: State) -> Me {
  role = roles.with_rank(user.role)
  Me {
    name: name_of(db, user.id),
    role,
    is_toolroom: roles.is_toolroom(user.role),
    is_lead: role is :lead,
  }
}

// A factory's register isn't for the public, so the toolroom invites everyone. The page never sends
// this, and it's only here to tell anyone who does.
export mutation join(
  edit _session: Session,
  name: UserName,
  email: Text,
  password: Password,
  code: Text?,
) by anyone {
  safe to repeat

  _ = (name, email, password, code)  // A request names these, so they stay.
  fail calls.forbidden("You need an invitation to join.")
}

export mutation sign_in(edit session: Session, email: Text, password: Password) by anyone {
  safe to repeat

  backend.sign_in(edit session, email, password, database)
}

export mutation change_password(
  edit session: Session,
  user: User,
  old_password: Password,
  new_password: Password,
) {
  backend.change_password(edit session, user, old_password, new_password, database, (_, _) => {})
}

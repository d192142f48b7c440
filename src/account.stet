// Signing in, and a user's own account. Nobody can sign up: an account begins with an account
// invitation (people.stet), or is the admin's that ADMIN_EMAIL names.
import calls { Edit }
import server/backend { Password, Session, User }
import ./roles { Role }
import ./rows { Profile }
import ./state { database, State }

pub type UserName = rows.UserName

pub fn name_of(db: State, user_id: Str) -> Text { db.profiles.get(user_id)?.name else "" }

export query my_name(user: User, db: State) -> UserName { own_profile(db, user).name }

export mutation rename(user: User, edit db: State, change: Edit<UserName>) -> UserName {
  profile = own_profile(db, user)
  name = change.over(profile.name)
  db.profiles.put(user.id, Profile { ..profile, name })
  name
}

fn own_profile(db: State, user: User) -> Profile {
  db.profiles.get(user.id) else panic("an account is saved with its profile")
}

export query is_coordinator(user: User) -> Bool { user.role >= Role.coordinator.rank() }
export query is_admin(user: User) -> Bool { user.role >= Role.admin.rank() }

// A stranger could read the medians and bend them, so this refuses everyone. The page doesn't call
// it, and it's only here to tell any other caller why.
export mutation join(
  edit _session: Session,
  name: UserName,
  email: Text,
  password: Password,
  code: Text?,
) by anyone {
  safe to repeat

  _ = (name, email, password, code)  // A call is still checked against these types.
  fail calls.forbidden("You need an invitation to join.")
}

export mutation sign_in(edit session: Session, email: Text, password: Password) by anyone {
  safe to repeat

  backend.sign_in(edit session, email, password, database)
}

export mutation change_password(
  edit session: Session,
  user: User,
  old_password: Password,
  new_password: Password,
) {
  backend.change_password(edit session, user, old_password, new_password, database, (_, _) => {})
}

// Signing in, and a user's own account.
import calls { Edit }
import server/backend { Password, Session, Tx, User }
import ./naming
import ./roles
import ./state { database, State }

pub type UserName = state.UserName

pub data Me { id: Text, name: UserName, is_owner: Bool }

// An older release kept no name for someone whose invitation was withdrawn.
pub fn name_of(db: State, user_id: Str) -> UserName {
  db.names.get(user_id) else db.former_names.get(user_id) else "Someone"
}

// Someone as their colleagues see them.
pub data Barber { id: Text, name: Text }

pub fn Barber.new(db: State, id: Str) -> Barber { Barber { id, name: name_of(db, id) } }

// Someone who has since been disabled passes.
pub fn check_has_joined(db: State, tx: Tx, id: Str) {
  if tx.members.get(id)?.invited != false {
    fail calls.invalid("{name_of(db, id)} hasn't accepted their invitation.")
  }
}

// The first owner comes from the server's settings, and nobody can sign in until there is one.
export query has_owner(_: User?, db: State) -> Bool by anyone { db.names.size() > 0 }

export query me(user: User, db: State) -> Me {
  Me { id: user.id, name: name_of(db, user.id), is_owner: roles.is_owner(user.role) }
}

export mutation rename(user: User, edit db: State, name: Edit<UserName>) -> UserName {
  new_name = name.over(name_of(db, user.id))
  set_name(edit db, user.id, new_name)
  new_name
}

pub fn set_name(edit db: State, id: Str, name: UserName) {
  if why_not_name(db, id, name) is some(why) { fail calls.invalid(why, field: "name") }
  db.names.put(id, name)
}

pub fn why_not_name(db: State, id: Str, name: Str) -> Text? {
  naming.why_not(db.names, it => it, id, name, "Someone else already has that name.")
}

export mutation sign_in(edit session: Session, email: Text, password: Password) by anyone {
  safe to repeat

  backend.sign_in(edit session, email, password, database)
}

export mutation change_password(
  edit session: Session,
  user: User,
  old_password: Password,
  new_password: Password,
) {
  backend.change_password(edit session, user, old_password, new_password, database, (_, _) => {})
}

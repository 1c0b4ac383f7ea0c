// Joining, signing in, and a user's own account.
import calls
import error
import server/backend { Password, Session, User }
import ../share/joining { anyone_may_join }
import ./access
import ./account_mail
import ./records
import ./state { database, State }

pub type UserName = records.UserName

pub fn name_of(db: State, user_id: Str) -> UserName {
  claim if db.names.row(user_id) is some(name) { result == name }

  db.names.get(user_id) else "A former member"
}

// Call this before saving a name, since signatures are shown by name. An account can always keep
// the one that it has.
pub fn check_name(db: State, user_id: Str, name: UserName) {
  claim succeeds == (db.names.row(user_id) == name or not db.is_name_taken(name, user_id))

  if db.names.get(user_id) != name and db.is_name_taken(name, user_id) {
    fail error.with_field(error.bad_request("That name is taken. Try adding an initial."), "name")
  }
}

pub data Me { name: Text, is_leader: Bool }

export query me(user: User, db: State) -> Me {
  Me { name: name_of(db, user.id), is_leader: access.is_leader(user) }
}

// The page calls this twice: the first call mails a code, and the second brings it. Without that, a
// stranger could take someone's address, and be qualified by a leader who goes by it. The function
// that's passed last runs in the transaction that adds the user, so only someone with the right
// code can learn that a name is taken.
export mutation join(
  edit session: Session,
  name: UserName,
  email: Text,
  password: Password,
  code: Text?,
) by anyone {
  safe to repeat

  if not anyone_may_join { fail calls.forbidden("You need an invitation to join.") }
  account_mail.check_can_send()
  backend.sign_up_with_code(edit session, email, password, code, database, (draft, user) => {
    check_name(draft.state, user.id, name)
    draft.state.names.insert(user.id, name)
  })
}

export mutation sign_in(edit session: Session, email: Text, password: Password) by anyone {
  safe to repeat

  backend.sign_in(edit session, email, password, database)
}

export mutation change_password(
  edit session: Session,
  user: User,
  old_password: Password,
  new_password: Password,
) {
  backend.change_password(edit session, user, old_password, new_password, database, (_, _) => {})
}

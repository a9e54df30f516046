// Joining, signing in, and a user's own account.
import calls
import server/backend { Password, Session, User }
import ./access
import ./account_mail
import ./roles { Action, Role }
import ./state { database, State }

pub type UserName = state.UserName

pub fn name_of(db: State, user_id: Str) -> Text { db.names.get(user_id) else "" }

// `actions` is what they may do, so that the page needn't test roles itself.
pub data Me { name: Text, role: Role, actions: List<Action> }

export query me(user: User, db: State) -> Me {
  Me {
    name: name_of(db, user.id),
    role: roles.with_rank(user.role),
    actions: Action.all.filter(action => access.may(user, action)),
  }
}

// The page calls this twice: the first call mails a code, and the second brings it. Without that, a
// stranger could take someone's address, and be admitted in their place.
export mutation join(
  edit session: Session,
  name: UserName,
  email: Text,
  password: Password,
  code: Text?,
) by anyone {
  safe to repeat

  account_mail.check_can_send()
  backend.sign_up_with_code(edit session, email, password, code, database, (draft, user) => {
    draft.state.names.insert(user.id, name)
  }) catch calls.CallError(refusal) {
    // The library's own words send an invitee to a link that may have lapsed.
    if refusal.code != "invited" { fail refusal }
    fail calls.CallError { ..refusal, message: already_invited }
  }
}

const already_invited =
  "You've already been invited. For a new link, go back and press “Forgot your password?”."

export mutation sign_in(edit session: Session, email: Text, password: Password) by anyone {
  safe to repeat

  backend.sign_in(edit session, email, password, database)
}

export mutation change_password(
  edit session: Session,
  user: User,
  old_password: Password,
  new_password: Password,
) {
  backend.change_password(edit session, user, old_password, new_password, database, (_, _) => {})
}

// Joining, signing in, and a user's own account. Each export that a visitor can call claims that it
// never fetches the State, and so can't read the board outside its own transaction.
import calls
import server/backend { Password, Session, User }
import server/saved_state
import ../share/joining { anyone_may_join }
import ./account_mail
import ./roles { Role }
import ./state { database, State }
import ./visible_text { check_visible }

pub type UserName = state.UserName

pub fn name_of(db: State, user_id: Str) -> Text { db.names.get(user_id) else "" }

export query my_name(user: User, db: State) -> Text { name_of(db, user.id) }

export query is_moderator(user: User) -> Bool { roles.is_moderator(user.role) }
export query is_admin(user: User) -> Bool { user.role >= Role.admin.rank() }

// The page calls this twice: the first call mails a code, and the second brings it. Without that, a
// stranger could take someone's address, and pass for a coworker. The
// function that's passed last runs in the transaction that adds the user. It can refuse them or
// save rows.
export mutation join(
  edit session: Session,
  name: UserName,
  email: Text,
  password: Password,
  code: Text?,
) by anyone {
  safe to repeat

  claim never uses saved_state.Database.state

  if not anyone_may_join { fail calls.forbidden("You need an invitation to join.") }
  check_visible(:user_name, name)
  check_is_plain(email)
  check_is_coworker(email)
  account_mail.check_can_send()
  backend.sign_up_with_code(edit session, email, password, code, database, (draft, user) => {
    draft.state.names.insert(user.id, name)
  })
}

// Otherwise one mailbox could make any number of coworkers.
fn check_is_plain(email: Str) {
  if email.cut_last('@').0.has('+') {
    message = "Use your plain address, with no + in it, or ask a moderator to invite you."
    fail calls.invalid(message, field: "email")
  }
}

// If WORK_DOMAIN is set, people from any other domain need an invitation.
fn check_is_coworker(email: Str) {
  work_domain = Env.get("WORK_DOMAIN") else return
  domain = email.trim().cut_last('@').1 else ""
  if not domain.equals_no_case_ascii(work_domain) {
    fail calls.invalid("Use your work address, or ask a moderator to invite you.", field: "email")
  }
}

export mutation sign_in(edit session: Session, email: Text, password: Password) by anyone {
  safe to repeat

  claim never uses saved_state.Database.state

  backend.sign_in(edit session, email, password, database)
}

export mutation change_password(
  edit session: Session,
  user: User,
  old_password: Password,
  new_password: Password,
) {
  backend.change_password(edit session, user, old_password, new_password, database, (_, _) => {})
}

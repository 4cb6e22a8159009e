// Joining, signing in, and a user's own account.
import calls { Edit }
import error
import server/backend { Password, Session, User }
import ../share/joining { anyone_may_join }
import ./account_mail
import ./names
import ./roles { Role }
import ./rows
import ./state { database, State }

pub type UserName = rows.UserName

pub fn name_of(db: State, user_id: Str) -> Text { db.people.get(user_id)?.name else "" }

// Someone may always keep or respell their own name, even if they have a namesake from earlier.
pub fn check_name_is_free(db: State, user_id: Str, name: Str) {
  is_their_own =
    db.people.get(user_id) is some(person) and names.key(person.name) == names.key(name)
  if db.has_person_named(name) and not is_their_own {
    refusal =
      error.bad_request("Someone else in the office has that name. Add a surname or an initial.")
    fail error.with_field(refusal, "name")
  }
}

export query my_name(user: User, db: State) -> UserName {
  db.people.get(user.id)?.name else fail calls.not_found()
}

export mutation rename(user: User, edit db: State, name: Edit<UserName>) -> UserName {
  var person = db.people.get(user.id) else fail calls.not_found()
  person.name = name.over(person.name)
  check_name_is_free(db, user.id, person.name)
  db.people.put(user.id, person)
  person.name
}

export query is_organizer(user: User) -> Bool { user.role >= Role.organizer.rank() }
export query is_admin(user: User) -> Bool { user.role >= Role.admin.rank() }

// The page calls this twice: the first call mails a code, and the second brings it. Without that, a
// stranger could take someone's address, and be given their records by staff who go by it. The
// function that's passed last runs in the transaction that adds the user. It can refuse them or
// save rows.
export mutation join(
  edit session: Session,
  name: UserName,
  email: Text,
  password: Password,
  code: Text?,
) by anyone {
  safe to repeat

  if not anyone_may_join { fail calls.forbidden("You need an invitation to join.") }
  account_mail.check_can_send()
  backend.sign_up_with_code(edit session, email, password, code, database, (draft, user) => {
    check_name_is_free(draft.state, user.id, name)
    draft.state.people.insert(user.id, rows.Person { name })
  })
}

export mutation sign_in(edit session: Session, email: Text, password: Password) by anyone {
  safe to repeat

  backend.sign_in(edit session, email, password, database)
}

export mutation change_password(
  edit session: Session,
  user: User,
  old_password: Password,
  new_password: Password,
) {
  backend.change_password(edit session, user, old_password, new_password, database, (_, _) => {})
}

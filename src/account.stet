// Joining, signing in, and a user's own account.
import calls
import calls { Edit }
import unicode
import server/backend { Password, Session, User }
import ./names
import ./state { database, State }

pub type UserName = state.UserName

pub fn name_of(db: State, user_id: Str) -> Text {
  db.names.get(user_id) else panic("joining saves a name")
}

export query my_name(user: User, db: State) -> UserName { name_of(db, user.id) }

// The library decides which usernames it accepts, and counts their bytes.
const username_rule = "A username is 1 to 64 letters, digits, spaces or symbols, and fewer if "
  + "some are accented or aren't Latin. It can't have a slash or an invisible mark, or be just "
  + "spaces, “.” or “..”."

// The function that's passed last runs in the transaction that adds the user.
export mutation join(
  edit session: Session,
  name: UserName,
  username: Text,
  password: Password,
) by anyone {
  names.check_legible(name)
  backend.sign_up(edit session, unicode.trim(username), password, database, (draft, user) => {
    draft.state.names.insert(user.id, name)
  }) catch calls.CallError(refusal) {
    if refusal.code == "bad-name" { fail calls.invalid(username_rule, field: "username") }
    if refusal.code != "taken" { fail refusal }
    fail calls.invalid("That username is taken. If it's yours, sign in.", field: "username")
  }
}

// A phone's keyboard often puts a space after a word, so the username is trimmed.
export mutation sign_in(edit session: Session, username: Text, password: Password) by anyone {
  safe to repeat

  backend.sign_in(edit session, unicode.trim(username), password, database)
}

export mutation rename(user: User, edit db: State, name: Edit<UserName>) -> UserName {
  claim if succeeds {
    db.names.row(user.id) == result and names.has_no_new_namesakes(db, old db)
  }

  new_name = name.over(name_of(db, user.id))
  names.change(edit db, user.id, new_name)
  new_name
}

export mutation change_password(
  edit session: Session,
  user: User,
  old_password: Password,
  new_password: Password,
) {
  backend.change_password(edit session, user, old_password, new_password, database, (_, _) => {})
}

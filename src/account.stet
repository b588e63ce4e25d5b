// Joining, signing in, and a user's own account.
import calls { Edit }
import server/backend { Password, Session, Tx, User }
import ./access
import ./account_mail
import ./legible { check_legible }
import ./names
import ./state { database, State }

pub type UserName = state.UserName

pub fn name_of(db: State, user_id: Str) -> Text { db.names.get(user_id) else "" }

export query my_name(user: User, db: State) -> UserName {
  db.names.get(user.id) else panic("joining saves a name")
}

// Credit goes by account, so it all moves to the new name.
export mutation rename(edit db: State, edit tx: Tx, change: Edit<UserName>) -> UserName {
  saved = db.names.get(tx.user_id) else panic("joining saves a name")
  name = change.over(saved)
  check_legible(name, "name")
  names.give(edit db, tx.user_id, name)
  name
}

export query is_host(user: User) -> Bool { access.is_host(user) }
export query is_admin(user: User) -> Bool { access.is_admin(user) }

// The page calls this twice: the first call mails a code, and the second brings it. Without that, a
// stranger could take someone's address, and be given their records by staff who go by it. The
// function that's passed last runs in the transaction that adds the user. Only that says
// whether the name is taken, so a visitor who has no code can't look for names. If it refuses them,
// their code still works.
export mutation join(
  edit session: Session,
  name: UserName,
  email: Text,
  password: Password,
  code: Text?,
) by anyone {
  safe to repeat

  check_legible(name, "name")
  account_mail.check_can_send()
  backend.sign_up_with_code(edit session, email, password, code, database, (draft, user) => {
    names.give(edit draft.state, user.id, name)
  })
}

export mutation sign_in(edit session: Session, email: Text, password: Password) by anyone {
  safe to repeat

  backend.sign_in(edit session, email, password, database)
}

export mutation change_password(
  edit session: Session,
  user: User,
  old_password: Password,
  new_password: Password,
) {
  backend.change_password(edit session, user, old_password, new_password, database, (_, _) => {})
}

// Joining, signing in, and a user's own account.
import calls { Edit }
import server/backend { Password, Session, Tx, User }
import ./account_mail
import ./addresses
import ./membership
import ./roles
import ./roles { Role }
import ./state { database, State }

pub type UserName = state.UserName

pub data Me { name: UserName, role: Role }

export query me(user: User, db: State) -> Me {
  Me { name: db.own_name(user), role: roles.with_rank(user.role) }
}

export mutation rename(user: User, edit db: State, edit tx: Tx, name: Edit<UserName>) -> UserName {
  // This asks their account, since they may have been let in while the request was on its way.
  if roles.with_rank(tx.role) is not :foreman and membership.has_role(tx.members, tx.user_id) {
    fail calls.forbidden("Only a foreman can change your name.")
  }

  new_name = name.over(db.own_name(user))
  db.put_name(tx.members, tx.user_id, new_name)
  new_name
}

// The page calls this twice: the first call mails a code, and the second brings it. Without that, a
// stranger could take someone's address, and be given their records by a foreman who goes by it.
export mutation join(
  edit session: Session,
  name: UserName,
  email: Text,
  password: Password,
  code: Text?,
) by anyone {
  safe to repeat

  account_mail.check_can_send()
  addresses.check_new(email)
  address = addresses.spelling(database.members(), email)
  backend.sign_up_with_code(edit session, address, password, code, database, (draft, user) => {
    if membership.has_role(draft.tx.members, user.id) { panic("everyone joins as a newcomer") }
    draft.state.add_name(user.id, name)
  })
}

export mutation sign_in(edit session: Session, email: Text, password: Password) by anyone {
  safe to repeat

  accounts = database.members()
  backend.sign_in(edit session, addresses.spelling(accounts, email), password, database) catch e {
    // The password may be that of a second account, which an earlier release gave this address.
    second = copy addresses.saved_spellings(accounts, email).get(1) else fail e
    backend.sign_in(edit session, second, password, database)
  }
}

export mutation change_password(
  edit session: Session,
  user: User,
  old_password: Password,
  new_password: Password,
) {
  backend.change_password(edit session, user, old_password, new_password, database, (_, _) => {})
}

// The foreman whom ADMIN_EMAIL and ADMIN_PASSWORD add as the server starts. If the role went to
// whoever joined first, a stranger could take over a new server. If no foreman can sign in, a new
// ADMIN_EMAIL adds another, who can then disable the old ones.
//
// This is a part of people.stet so that package.stet needn't let one more module look up addresses.
part of people

import logging
import settings
import system

const admin_setting = "ADMIN_EMAIL"

// Returns none if it isn't set, and fails if a new account couldn't have it. This needs no store,
// so a bad address stops the server before it upgrades the data.
pub fn admin_address() -> system.Setting? {
  address = try settings.text(admin_setting)
  if addresses.refusal(address) is some(reason) { fail settings.invalid(admin_setting, "{reason}") }
  address
}

// `address` is from `admin_address`. The sign-in library takes only the setting's name.
pub fn add_first_foreman(address: Str) {
  if has_account_spelled_otherwise(address) {
    logging.warn("ADMIN_EMAIL adds nobody, since it has an account under another spelling")
    return
  }

  members.add_admin_from_env_with(
    admin_setting,
    "ADMIN_PASSWORD",
    database,
    Role.foreman.rank(),
    (draft, foreman) => {
      name = free_foreman_name(draft.state, draft.tx, foreman.id)
      draft.state.add_name(foreman.id, name)
    },
  )
}

// The sign-in library only finds an account that's spelled the same way, apart from its case. So it
// would give chef@müller-optik.de a second one, beside chef@xn--mller-optik-thb.de.
fn has_account_spelled_otherwise(address: Str) -> Bool {
  saved = addresses.saved_spellings(database.members(), address)
  not saved.is_empty() and not saved.any(it => unicode.equals_no_case(it, address))
}

fn free_foreman_name(db: State, tx: Tx, id: Str) -> UserName {
  var name: Text = "Foreman", number = 1
  while db.is_name_taken(tx.members, id, name) {
    number += 1
    name = "Foreman {number}"
  }

  UserName.of(name) else panic("that's short enough")
}

// Accounts that an earlier release could save, and that the rules now refuse.
import calls { Edit }
import server/members
import server/password_reset
import server/rules
import server/saved_state
import server/scenarios

import server/scenarios { anonymous, checkpoint, wait }
import server/store
import ./account { mailed_code, signed_in }
import ./careers { set_career }
import ./main
import ./main { play_with }
import ./people { change_disabled, change_name, change_role, listed, uninvite }
import ./roles { Role }
import ./skills { add_skill }
import ./state { UserName }
import ./workshop
import ./reset

with scenarios

type OldState { names: store.Table<Text, UserName> = store.Table() }

OldState is store.Tables

OldState is saved_state.Stored {
  keeps_members = true
  keeps_jobs = true

  fn rules(_before: OldState, _after: OldState, edit _tx: saved_state.Tx) {}
}

const old_database = saved_state.Database<OldState>.new()

// Each is the start of an address, a name, a role, and whether they've chosen a password.
const old_accounts: List<(Text, UserName, Role, Bool)> = [
  ("berg", "Otto", :veteran, true),
  ("kruger", "otto", :apprentice, true),
  ("lang", "Otto", :veteran, false),
  ("fritz", "Fritz", :foreman, false),
]

fn save_old_accounts() {
  with saved_state.Store = old_database.open(state.store_options) {
    password = members.hash_password("a-password", old_database)
    old_database.change(rules.no_caller(), (db, tx) => {
      for (who, name, role, has_joined) in old_accounts {
        hash = if has_joined { copy password } else { members.no_password() }
        id = members.add_account(edit tx, "{who}@example.com", hash, old_database).id
        members.confirm_address(
          edit tx,
          id,
          "{who}@example.com",
          members.allowed_by_app(),
          old_database,
        )
        members.set_role(edit tx, id, role.rank(), members.allowed_by_app(), old_database)
        if not has_joined { password_reset.queue_code(edit tx, id, old_database) }
        db.names.put(id, name)
      }
    })
  }
}

fn play_on_old_records(scene: fn()) {
  play_with(() => {
    save_old_accounts()
    main.main()
  }, scene)
}

test "people who already share a name keep it until one is renamed, and can do all the rest" {
  play_on_old_records(() => {
    (foreman, berg, kruger) = (signed_in("foreman"), signed_in("berg"), signed_in("kruger"))
    polishing = add_skill(foreman, "Polishing")
    set_career(foreman, "berg", [copy polishing])
    workshop.settle(kruger, berg, workshop.ask(kruger, polishing, "Pitch?"), "Warm it.")
    for is_disabled in [true, false] {
      change_disabled(foreman, listed(foreman, "kruger"), is_disabled)
    }

    change_role(foreman, listed(foreman, "berg"), :foreman)
    _ = berg.send(Server.account.rename(Edit.of("Otto", "OTTO")))
    foreman.send(Server.people.invite("Otto", "lang@example.com", :apprentice))

    change_name(foreman, listed(foreman, "kruger"), "Otto Krüger")
    expect change_name(foreman, listed(foreman, "kruger"), "otto") fails e and e.kind is :invalid
    expect foreman.send(Server.people.list()).map(it => it.name).sorted()
      == ["Foreman", "Fritz", "OTTO", "Otto", "Otto Krüger"]
  })
}

test "an invitation that was already sent for a foreman stands until it's withdrawn" {
  play_on_old_records(() => {
    // The first link was mailed before the scene began, so he asks for it again.
    wait(1h)
    (since, is_withdrawn) = (checkpoint(), each(false, true))
    anonymous().send(Server.reset.send_link("fritz@example.com"))
    choosing = Server.reset.set_password(mailed_code("fritz", since), "a-password")
    if is_withdrawn {
      foreman = signed_in("foreman")
      uninvite(foreman, listed(foreman, "fritz"))
      expect anonymous().send(choosing) fails _
    } else {
      anonymous().send(choosing)
      expect signed_in("fritz").send(Server.account.me()).role is :foreman
    }
  })
}

// What a foreman does to accounts: letting people in, inviting and renaming them, and changing
// their roles.
import calls
import editing { Draft }
import icons { Icon }
import widgets/dialog
import widgets/menus
import widgets/toasts
import ../../src/people { Person }
import ../../src/roles { Role }
import ../../src/schedule { Fallout }
import ./layout { EmailField, Field }
import ./wording

table givable_roles(has_joined: Bool) -> List<Role> {
  true  => [:apprentice, :veteran, :foreman]
  false => [:apprentice, :veteran]
}

pub view Newcomers(people: List<Person>, on.rename: Text) {
  if people.is_empty() { return }

  <div class="card stack">
    <h2>"Waiting to be let in"</h2>
    <ul class="list newcomers">
      for person in people {
        <Newcomer person={person} on.rename={on.rename(person.id)}/>
      }
    </ul>
  </div>
}

// Rows move up as people are let in, so a tap can land on someone else's button.
fn confirm_letting_in(person: Person, role: Role) -> Bool {
  when = if person.access.status is :disabled { " once their account is enabled" } else { "" }
  await dialog.confirm(
    "Let {person.name} in as {role.name}?",
    detail: "Their address is {person.email}. They'll see the whole workshop{when}.",
    accept: "Let in",
  )
}

view Newcomer(person: Person, on.rename) {
  live decision = calls.deciding_on(person.access)

  action let_in(role: Role) {
    skip if running

    if await confirm_letting_in(person, role) {
      await Server.people.set_role(person.id, @decision.seen, role)
    }
  }

  action turn_away() {
    skip if running

    title = "Turn away {person.name}?"
    detail = "Their address is {person.email}. They can no longer sign in."
    if await dialog.confirm(title, detail: detail, accept: "Turn away", is_destructive: true) {
      await Server.people.set_disabled(person.id, @decision.seen, true, Fallout {})
    }
  }

  <li>
    <div>{person.name}<small>{person.email}</small></div>
    for role in [Role.apprentice, Role.veteran] key role {
      <button aria-label="Let {person.email} in as {role.name}" on.click={let_in(role)}>
        "Let in as {role.name}"
      </button>
    }
    <button class="ghost" aria-label="Rename {person.email}" on.click={on.rename()}>
      "Rename"
    </button>
    <button class="ghost" aria-label="Turn away {person.email}" on.click={turn_away()}>
      "Turn away"
    </button>
  </li>
}

pub view InviteDialog(on.close) {
  <dialog.Dialog aria-label="Invitation" on.close={on.close()}>
    <form
      on.submit={
        await Server.people.invite(form)
        toasts.show("The invitation is on its way.", kind: :success)
        on.close()
      }
    >
      <h2>"Invite someone"</h2>
      <Field label="Their name" name="name" required autocomplete="off"/>
      <EmailField label="Their email" autocomplete="off"/>
      <label>
        "Their role"
        <select name="role">
          for role in givable_roles(false) key role {
            <option value={role}>{wording.role(role)}</option>
          }
        </select>
      </label>
      <p class="muted">
        "Once they've joined, you can make them a foreman, who can demote or disable any other, including you."
      </p>
      <footer>
        <button type="button" on.click={on.close()}>"Cancel"</button>
        <button class="primary">"Invite"</button>
      </footer>
    </form>
  </dialog.Dialog>
}

pub view RenameDialog(person: Person, on.close) {
  var draft = Draft.of(person.name)

  <dialog.Dialog aria-label="Rename someone" on.close={on.close()}>
    <form
      edits={edit @draft}
      key={person.id}
      on.submit={
        await Server.people.rename(person.id, form)
        on.close()
      }
    >
      <h2>"Rename {person.name}"</h2>
      <p class="muted">"All that {person.email} has written will show the new name."</p>
      <Field label="Their name" value={edit @draft} required autofocus autocomplete="off"/>
      <footer>
        <button type="button" on.click={on.close()}>"Cancel"</button>
        <button class="primary">"Save name"</button>
      </footer>
    </form>
  </dialog.Dialog>
}

pub view AccountMenu(person: Person, on.rename) {
  live decision = calls.deciding_on(person.access)

  action make(role: Role) {
    skip if running

    if person.access.role is not :newcomer or await confirm_letting_in(person, role) {
      await Server.people.set_role(person.id, @decision.seen, role)
    }
  }

  action disable() {
    skip if running

    told = await Server.people.fallout_of_disabling(person.id)
    var detail: Text =
      "They can no longer sign in, and they count as having left. What they wrote stays."
    if told != (Fallout {}) { detail.add(" {wording.fallout(told)}") }
    if await dialog.confirm(
      "Disable {person.name}?",
      detail: detail,
      accept: "Disable",
      is_destructive: true,
    ) {
      await Server.people.set_disabled(person.id, @decision.seen, true, told)
    }
  }

  action withdraw() {
    skip if running

    title = "Withdraw the invitation to {person.name}?"
    detail = "Their link stops working, and their skills and leaving date are removed."
    if await dialog.confirm(title, detail: detail, accept: "Withdraw", is_destructive: true) {
      await Server.people.withdraw(person.id, @decision.seen)
    }
  }

  <menus.Menu class="ghost icon" aria-label="Account of {person.name}">
    view label() { <Icon name={icons.ellipsis}/> }
    <menus.MenuItem on.click={on.rename()}>"Rename"</menus.MenuItem>
    if not person.is_me {
      for role in givable_roles(person.has_joined) if role != person.access.role key role {
        <menus.MenuItem on.click={make(role)}>"Make {role.name}"</menus.MenuItem>
      }
      match person.access.status {
        :active => <menus.MenuItem on.click={disable()}>"Disable account"</menus.MenuItem>
        :invited => <menus.MenuItem on.click={withdraw()}>"Withdraw invitation"</menus.MenuItem>
        :disabled => <menus.MenuItem
          on.click={await Server.people.set_disabled(person.id, @decision.seen, false, Fallout {})}
        >
          "Enable account"
        </menus.MenuItem>
      }
    }
  </menus.Menu>
}

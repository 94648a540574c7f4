// What foremen do to other people's accounts. They can also demote or disable each other. Nobody
// can do that to themselves, so a foreman is always left.
//
// Nothing here sets a password or an address, since whoever can do that can sign in as anyone, and
// accept an answer in their name. People choose their own passwords, by a link that's mailed to
// them.
part first_foreman

import calls { Edit, Seen }
import unicode
import server/backend { After, Now, Staff, Tx, User }
import server/members
import server/password_reset
import ./account { UserName }
import ./account_mail
import ./addresses
import ./careers { CareerDetails }
import ./deadlines
import ./deadlines { Career }
import ./membership
import ./roles
import ./roles { Role }
import ./schedule { Fallout }
import ./state { database, State, Viewer }

pub type AccountStatus = active | invited | disabled

// What a foreman goes by when they decide about an account, which another may have just changed.
pub data Access { role: Role, status: AccountStatus }

fn Access.new(member: members.Member) -> Access {
  Access {
    role: roles.with_rank(member.role),
    status: if member.disabled { :disabled } else if member.invited { :invited } else { :active },
  }
}

fn saved_access(tx: Tx, id: Str) -> Access {
  Access(tx.members.get(id) else fail calls.not_found("That person has been removed."))
}

fn saved_name(db: State, tx: Tx, id: Str) -> UserName {
  db.account_name(Viewer.foreman_in(tx), id)
    else fail calls.not_found("That person has been removed.")
}

pub data Person {
  key id: Text,
  name: UserName,
  email: Text,
  access: Access,
  career: CareerDetails,
  has_joined: Bool,
  has_left: Bool,
  is_me: Bool,
}

export query list(staff: Staff, now: Now) -> List<Person> {
  (viewer, db) = (Viewer(User.of_staff(staff), now), database.state())

  // The accounts are read a moment later, so one may be too new to have a name in `db`.
  database.members().list().items.filter_map(member => Person {
    id: member.id,
    name: try db.account_name(viewer, member.id),
    email: member.name,
    access: Access(member),
    career: CareerDetails(db.recorded_career(viewer, member.id)),
    has_joined: not member.invited,
    has_left: not db.is_still_there(viewer, member.id),
    is_me: member.id == viewer.id,
  })
}

// How many people are waiting to be let in.
export query newcomer_count(_: Staff) -> Int {
  database.members().list().items.count(member => {
    roles.with_rank(member.role) is :newcomer and not member.disabled
  })
}

// Adds a member, and mails them a link. Until they've used it, inviting them again under their own
// name sends a new one. Checking the mail settings needs a port, which a transaction can't use. So
// this returns `After`, and Invitation's `save` is the transaction.
export mutation invite(_: Staff, name: UserName, email: Text, role: Role) -> After<Invitation, ()> {
  account_mail.check_can_send()
  After(Invitation { name, email, role })
}

data Invitation { name: UserName, email: Text, role: Role }

Invitation is backend.Change {
  fn save(self, staff: Staff, edit db: State, edit tx: Tx) {
    // No invitation replaces anyone, or hands their skills or last day to another.
    claim if succeeds {
      every id: Text { db.keeps_person(old db, id) }
    }

    address = addresses.spelling(tx.members, @email)
    member = password_reset.invite(edit tx, address, members.as_staff(staff), database)

    // This has to wait for `invite`, which refuses a member's address, and else tells which account
    // it is. A refusal here undoes the invitation too, so no link ends and no mail is sent.
    @check_address(address, db.account_name(Viewer.foreman_in(tx), member.id))
    give_role(staff, edit tx, member.id, @role)
    db.put_name(tx.members, member.id, @name)
  }
}

// `invitee` is the name of whoever was already invited at that address. Only a new address is held
// to today's rules, so someone whom an earlier release invited can still get another link.
fn Invitation.check_address(self, address: Str, invitee: UserName?) {
  match invitee {
    none => addresses.check_new(address)
    some(name) => if unicode.name_key(name) != unicode.name_key(@name) {
      fail calls.invalid(
        "That address is {name}'s. To invite someone else there, withdraw that invitation first.",
        field: "email",
      )
    }
  }
}

export mutation rename(
  _: Staff,
  edit db: State,
  edit tx: Tx,
  id: Text,
  name: Edit<UserName>,
) -> UserName {
  new_name = name.over(saved_name(db, tx, id))
  db.put_name(tx.members, id, new_name)
  new_name
}

// Removes someone who hasn't accepted, which ends their link and frees their address.
export mutation withdraw(staff: Staff, edit db: State, edit tx: Tx, id: Text, seen: Seen<Access>) {
  seen.check_unchanged(saved_access(tx, id))
  members.withdraw_invitation(edit tx, id, members.as_staff(staff), database)
  db.remove_person(id)

  // They've never signed in, so they have no lessons.
  db.fit_lessons_to(Viewer.foreman_in(tx), id, Fallout {})
}

// Giving a newcomer a role is what lets them in.
export mutation set_role(
  staff: Staff,
  edit db: State,
  edit tx: Tx,
  id: Text,
  seen: Seen<Access>,
  role: Role,
) {
  // The rules can't see the role that someone had before, so they can't tell a letting in.
  claim if succeeds and not membership.has_role(old tx.members, id) {
    not db.shares_name(old tx.members, id)
  }

  seen.check_unchanged(saved_access(tx, id))
  name = saved_name(db, tx, id)
  if not membership.has_role(tx.members, id) and db.is_name_taken(tx.members, id, name) {
    fail calls.invalid("Someone in the workshop already has that name. Rename one of them first.")
  }

  give_role(staff, edit tx, id, role)
}

fn give_role(staff: Staff, edit tx: Tx, id: Str, role: Role) {
  // They would still count for their skills, though they couldn't answer.
  if role is :newcomer {
    fail calls.invalid("To shut someone out, disable their account.")
  }

  // An invitation outlasts its sender, who could otherwise come back by one to their own address.
  if role is :foreman and membership.is_invitee(tx.members, id) {
    fail calls.invalid("Someone can only be made a foreman once they've joined.")
  }

  members.set_role(edit tx, id, role.rank(), members.as_staff(staff), database)
}

// What disabling someone would do to their lessons, for the foreman to be told first.
export query fallout_of_disabling(staff: Staff, db: State, now: Now, id: Text) -> Fallout {
  foreman = Viewer(User.of_staff(staff), now)
  db.fallout_of(foreman, id, Career { last_day: deadlines.last_day_if_disabled_on(foreman.today) })
}

// For someone who has left. They're signed out and can't sign in, and what they wrote stays.
export mutation set_disabled(
  staff: Staff,
  edit db: State,
  edit tx: Tx,
  id: Text,
  seen: Seen<Access>,
  is_disabled: Bool,
  told: Fallout,
) {
  foreman = Viewer.foreman_in(tx)
  seen.check_unchanged(saved_access(tx, id))
  if is_disabled {
    members.disable(edit tx, id, members.as_staff(staff), database)
    db.shut_out(id, foreman.today)
  } else {
    members.enable(edit tx, id, members.as_staff(staff), database)
    db.let_back_in(id)
  }

  db.fit_lessons_to(foreman, id, told)
}

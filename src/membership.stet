// What the rest of the server may know about an account, which leaves out its email address.
import server/members { Members }
import ./roles

// This is true of someone who is invited or disabled too.
pub fn has_role(accounts: Members, id: Str) -> Bool {
  accounts.get(id) is some(member) and roles.with_rank(member.role) is not :newcomer
}

// Whether they've yet to choose their first password, even if they've been disabled meanwhile.
pub fn is_invitee(accounts: Members, id: Str) -> Bool { accounts.get(id)?.invited == true }

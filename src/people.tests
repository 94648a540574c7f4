// The helpers for people.stet's exports, and the tests of giving roles and disabling accounts. The
// other tests are in newcomers.tests, invitations.tests, names.tests and first_foreman.tests.
import tasks
import test_tabs { BrowserTab, css }
import server/scenarios
import server/scenarios { TestClient, checkpoint, kill, start, wait }
import ./account { address_of, joined, signed_in }
import ./main { play }
import ./reset { choose_password }
import ./roles { Role }

with scenarios

// Returns someone whom the foreman has invited, and their account's id.
pub fn invited(name: Str, role: Role = :apprentice) -> (TestClient, Text) {
  (foreman, since) = (signed_in("foreman"), checkpoint())
  at_first = if role is :foreman { Role.veteran } else { role }
  foreman.send(Server.people.invite(name, address_of(name), at_first))
  choose_password(name, since)
  if role != at_first { change_role(foreman, listed(foreman, name), role) }
  (signed_in(name), listed(foreman, name).id)
}

// The tab shows People.
pub fn invite_by_form(tab: BrowserTab, name: Str, address: Str, role: Role = :apprentice) {
  tab.click("Invite someone")
  tab.type("Their name", name)
  tab.type("Their email", address)
  if role is not :apprentice { tab.type("Their role", role.name) }
  tab.click("Invite")
}

pub fn listed(foreman: TestClient, who: Str) -> Person {
  everyone = foreman.send(Server.people.list())
  copy (everyone.first_where(it => it.email == address_of(who)) else panic("not listed"))
}

pub fn change_role(caller: TestClient, person: Person, role: Role) {
  caller.send(Server.people.set_role(person.id, Seen.of(person.access), role))
}

pub fn change_disabled(caller: TestClient, person: Person, is_disabled: Bool) {
  told = caller.send(Server.people.fallout_of_disabling(person.id))
  caller.send(Server.people.set_disabled(person.id, Seen.of(person.access), is_disabled, told))
}

pub fn change_name(caller: TestClient, person: Person, name: UserName) {
  _ = caller.send(Server.people.rename(person.id, Edit.of(person.name, name)))
}

pub fn uninvite(caller: TestClient, person: Person) {
  caller.send(Server.people.withdraw(person.id, Seen.of(person.access)))
}

test "only a foreman can invite someone, give a role or disable an account" {
  play(() => {
    (foreman, (ann, _), _) = (signed_in("foreman"), invited("ann", :veteran), invited("bo"))
    inviting = Server.people.invite("cy", "cy@example.com", :apprentice)
    expect ann.send(inviting) fails e and e.kind is :forbidden
    expect change_role(ann, listed(foreman, "ann"), :foreman) fails e and e.kind is :forbidden
    bo = listed(foreman, "bo")
    disabling = Server.people.set_disabled(bo.id, Seen.of(bo.access), true, Fallout {})
    expect ann.send(disabling) fails e and e.kind is :forbidden
  })
}

test "a foreman can disable another, even the first, but not themselves" {
  play(() => {
    ((ann, _), first) = (invited("ann", :foreman), signed_in("foreman"))
    change_disabled(ann, listed(ann, "foreman"), true)
    expect first.send(Server.people.list()) fails e and e.kind is :signed_out
    expect change_disabled(ann, listed(ann, "ann"), true) fails e and e.kind is :forbidden
  })
}

test "of two foremen who remove each other at once, one is left, even after a restart" {
  play(() => {
    is_disabling = each(true, false)
    foremen = [signed_in("foreman"), invited("ute", :foreman).0]
    others = [listed(foremen[0], "ute"), listed(foremen[0], "foreman")]
    replies = simulate(only: [], () => tasks.map_index(2, i => {
      (id, seen) = (others[i].id, Seen.of(others[i].access))
      if is_disabling {
        return foremen[i].post_call(Server.people.set_disabled(id, seen, true, Fallout {}))
      }

      foremen[i].post_call(Server.people.set_role(id, seen, :veteran))
    }))

    kill()
    start([])
    are_foremen = foremen.map(it => it.post_call(Server.people.list()).status() == 200)
    expect are_foremen == replies.map(reply => reply.status() == 200)
    expect are_foremen[0] != are_foremen[1]
  })
}

// Each thing that a foreman can decide about someone's account, and the buttons for it.
table Decision | clicks: [Str] {
  let_in       | ["Let karl@example.com in as apprentice", "Let in"]
  turn_away    | ["Turn away karl@example.com", "Turn away"]
  change_role  | ["Account of karl", "Make veteran"]
  disable      | ["Account of karl", "Disable account", "Disable"]
  enable       | ["Account of karl", "Enable account"]
  uninvite     | ["Account of karl", "Withdraw invitation", "Withdraw"]
}

// Gives Karl an account that this can be decided about.
fn Decision.add_karl(self, foreman: TestClient) {
  match self {
    :let_in | :turn_away => _ = joined("karl")
    :change_role | :disable => _ = invited("karl")
    :enable => {
      _ = invited("karl")
      change_disabled(foreman, listed(foreman, "karl"), true)
    }
    :uninvite => foreman.send(Server.people.invite("karl", "karl@example.com", :apprentice))
  }
}

test "a late decision about an account is saved just if no other came first" with test_tabs {
  set_time_limit(3m)
  play(() => {
    (decision, is_overtaken) = (each(Decision.all), each(false, true))
    (foreman, (ute, _)) = (signed_in("foreman"), invited("ute", :foreman))
    decision.add_karl(foreman)
    tab = ute.open_tab("/people")
    tab.set_network(:late_request(20s))
    for label in decision.clicks { tab.click(label) }
    karl = listed(foreman, "karl")
    if is_overtaken {
      change_role(foreman, karl, if karl.has_joined { :foreman } else { :veteran })
    }

    before = foreman.send(Server.people.list())
    wait(30s)
    expect (foreman.send(Server.people.list()) == before) == is_overtaken
    expect tab.has_text(css("body"), "changed since") == is_overtaken
  })
}

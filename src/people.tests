import tasks
import test_tabs { BrowserTab, css, open_tab }
import server/scenarios
import server/scenarios { TestClient, becomes_true, checkpoint, kill, start, wait }
import ./account { address_of, join_by_form, joined, signed_in }
import ./account_mail { mailed_code }
import ./main { play }
import ./people
import ./reset { choose_password }
import ./roles { Role }

with scenarios

// Returns someone whom the foreman has invited, and their account's id.
pub fn invited(name: Str, role: Role = :apprentice) -> (TestClient, Text) {
  (foreman, since) = (signed_in("foreman"), checkpoint())
  at_first = if role is :foreman { Role.veteran } else { role }
  foreman.send(Server.people.invite(name, address_of(name), at_first))
  choose_password(name, since)
  if role != at_first { change_role(foreman, listed(foreman, name), role) }
  (signed_in(name), listed(foreman, name).id)
}

// The tab shows People.
pub fn invite_by_form(tab: BrowserTab, name: Str, address: Str, role: Role = :apprentice) {
  tab.click("Invite someone")
  tab.type("Their name", name)
  tab.type("Their email", address)
  if role is not :apprentice { tab.type("Their role", role.name) }
  tab.click("Invite")
}

pub fn listed(foreman: TestClient, who: Str) -> Person {
  everyone = foreman.send(Server.people.list())
  copy (everyone.first_where(it => it.email == address_of(who)) else panic("not listed"))
}

pub fn change_role(caller: TestClient, person: Person, role: Role) {
  caller.send(Server.people.set_role(person.id, Seen.of(person.access), role))
}

pub fn change_disabled(caller: TestClient, person: Person, is_disabled: Bool) {
  told = caller.send(Server.people.fallout_of_disabling(person.id))
  caller.send(Server.people.set_disabled(person.id, Seen.of(person.access), is_disabled, told))
}

pub fn change_name(caller: TestClient, person: Person, name: UserName) {
  _ = caller.send(Server.people.rename(person.id, Edit.of(person.name, name)))
}

pub fn uninvite(caller: TestClient, person: Person) {
  caller.send(Server.people.withdraw(person.id, Seen.of(person.access)))
}

test "a foreman invites someone, promotes them, demotes them, and disables them" with test_tabs {
  play(() => {
    (office, since) = (signed_in("foreman").open_tab("/people"), checkpoint())
    office.click("Invite someone")
    expect office.texts(css("select[name=role] option")) == ["Apprentice", "Veteran"]
    office.click("Cancel")
    invite_by_form(office, "ann", "ann@example.com", role: :veteran)
    choose_password("ann", since)
    office.reload()
    office.click("Account of ann")
    office.click("Make foreman")

    ann = signed_in("ann")
    expect ann.send(Server.people.list()).size == 2
    office.click("Account of ann")
    office.click("Make veteran")
    expect ann.send(Server.people.list()) fails e and e.kind is :forbidden
    office.click("Account of ann")
    office.click("Disable account")
    office.click("Disable")
    expect ann.send(Server.people.list()) fails e and e.kind is :signed_out
  })
}

test "a newcomer waits until a foreman lets them in" with test_tabs {
  play(() => {
    tab = open_tab("/")
    join_by_form(tab, "ann", "ann@example.com", "ann@example.com")
    expect tab.is_visible("You're nearly in") and tab.count(css("nav a")) == 0
    office = signed_in("foreman").open_tab("/people")
    expect office.texts(css("nav .count")) == ["1"]
    office.click("Let ann@example.com in as apprentice")
    office.click("Let in")
    expect office.count(css("nav .count")) == 0
    expect becomes_true(15s, () => tab.is_visible("Skills"))
    expect not tab.is_visible("You're nearly in")
  })
}

test "a newcomer who is turned away is signed out, and no longer waits" with test_tabs {
  play(() => {
    (mal, _, office) = (joined("mal"), joined("ann"), signed_in("foreman").open_tab("/people"))
    office.click("Turn away mal@example.com")
    office.click("Turn away")
    expect office.texts(css(".newcomers small")) == ["ann@example.com"]
    expect office.texts(css("nav .count")) == ["1"]
    expect mal.send(Server.account.me()) fails e and e.kind is :signed_out
  })
}

test "only a foreman can invite someone, give a role or disable an account" {
  play(() => {
    (foreman, (ann, _), _) = (signed_in("foreman"), invited("ann", :veteran), invited("bo"))
    inviting = Server.people.invite("cy", "cy@example.com", :apprentice)
    expect ann.send(inviting) fails e and e.kind is :forbidden
    expect change_role(ann, listed(foreman, "ann"), :foreman) fails e and e.kind is :forbidden
    bo = listed(foreman, "bo")
    disabling = Server.people.set_disabled(bo.id, Seen.of(bo.access), true, Fallout {})
    expect ann.send(disabling) fails e and e.kind is :forbidden
  })
}

test "a newcomer can't let themselves in, and nobody is made one again" {
  play(() => {
    (foreman, newcomer, _) = (signed_in("foreman"), joined("mal"), invited("bo"))
    expect change_role(newcomer, listed(foreman, "mal"), :apprentice) fails e
      and e.kind is :forbidden
    expect change_role(foreman, listed(foreman, "bo"), :newcomer) fails e
      and e.message == "To shut someone out, disable their account."
  })
}

test "a foreman can disable another, even the first, but not themselves" {
  play(() => {
    ((ann, _), first) = (invited("ann", :foreman), signed_in("foreman"))
    change_disabled(ann, listed(ann, "foreman"), true)
    expect first.send(Server.people.list()) fails e and e.kind is :signed_out
    expect change_disabled(ann, listed(ann, "ann"), true) fails e and e.kind is :forbidden
  })
}

test "of two foremen who remove each other at once, one is left, even after a restart" {
  play(() => {
    is_disabling = each(true, false)
    foremen = [signed_in("foreman"), invited("ute", :foreman).0]
    others = [listed(foremen[0], "ute"), listed(foremen[0], "foreman")]
    replies = simulate(only: [], () => tasks.map_index(2, i => {
      (id, seen) = (others[i].id, Seen.of(others[i].access))
      if is_disabling {
        return foremen[i].post_call(Server.people.set_disabled(id, seen, true, Fallout {}))
      }

      foremen[i].post_call(Server.people.set_role(id, seen, :veteran))
    }))

    kill()
    start([])
    are_foremen = foremen.map(it => it.post_call(Server.people.list()).status() == 200)
    expect are_foremen == replies.map(reply => reply.status() == 200)
    expect are_foremen[0] != are_foremen[1]
  })
}

test "a disabled foreman can't come back by an invitation to his second address" {
  play(() => {
    (foreman, (fritz, _), since) = (signed_in("foreman"), invited("fritz", :foreman), checkpoint())
    is_sent =
      fritz.post_call(Server.people.invite("Fred", "fred@example.com", :foreman)).status() == 200
    change_disabled(foreman, listed(foreman, "fritz"), true)
    if is_sent { choose_password("fred", since) }

    everyone = foreman.send(Server.people.list())
    expect everyone
        .filter(it => it.access == Access { role: :foreman, status: :active })
        .map(it => it.name)
      == ["Foreman"]
  })
}

test "nobody is made a foreman until they've chosen their password" with test_tabs {
  play(() => {
    (foreman, refusal) =
      (signed_in("foreman"), "Someone can only be made a foreman once they've joined.")
    inviting_as_foreman = Server.people.invite("Fritz", "fritz@example.com", :foreman)
    expect foreman.send(inviting_as_foreman) fails e and e.message == refusal
    expect foreman.send(Server.people.list()).size == 1

    first_sent = checkpoint()
    foreman.send(Server.people.invite("Fritz", "fritz@example.com", :veteran))
    _ = mailed_code("fritz", first_sent)
    expect foreman.send(inviting_as_foreman) fails e and e.message == refusal
    for (is_disabled, last_item) in [(false, "Withdraw invitation"), (true, "Enable account")] {
      change_disabled(foreman, listed(foreman, "fritz"), is_disabled)
      expect change_role(foreman, listed(foreman, "fritz"), :foreman) fails e
        and e.message == refusal
      office = foreman.open_tab("/people")
      office.click("Account of Fritz")
      expect office.texts(css("[role=menuitem]")) == ["Rename", "Make apprentice", last_item]
    }

    change_disabled(foreman, listed(foreman, "fritz"), false)
    sent_again = checkpoint()
    foreman.send(Server.people.invite("Fritz", "fritz@example.com", :veteran))
    choose_password("fritz", sent_again)
    change_role(foreman, listed(foreman, "fritz"), :foreman)
    expect signed_in("fritz").send(Server.account.me()).role is :foreman
  })
}

// Each thing that a foreman can decide about someone's account, and the buttons for it.
table Decision | clicks: [Str] {
  let_in       | ["Let karl@example.com in as apprentice", "Let in"]
  turn_away    | ["Turn away karl@example.com", "Turn away"]
  change_role  | ["Account of karl", "Make veteran"]
  disable      | ["Account of karl", "Disable account", "Disable"]
  enable       | ["Account of karl", "Enable account"]
  uninvite     | ["Account of karl", "Withdraw invitation", "Withdraw"]
}

// Gives Karl an account that this can be decided about.
fn Decision.add_karl(self, foreman: TestClient) {
  match self {
    :let_in | :turn_away => _ = joined("karl")
    :change_role | :disable => _ = invited("karl")
    :enable => {
      _ = invited("karl")
      change_disabled(foreman, listed(foreman, "karl"), true)
    }
    :uninvite => foreman.send(Server.people.invite("karl", "karl@example.com", :apprentice))
  }
}

test "a late decision about an account is saved just if no other came first" with test_tabs {
  set_time_limit(3m)
  play(() => {
    (decision, is_overtaken) = (each(Decision.all), each(false, true))
    (foreman, (ute, _)) = (signed_in("foreman"), invited("ute", :foreman))
    decision.add_karl(foreman)
    tab = ute.open_tab("/people")
    tab.set_network(:late_request(20s))
    for label in decision.clicks { tab.click(label) }
    karl = listed(foreman, "karl")
    if is_overtaken {
      change_role(foreman, karl, if karl.has_joined { :foreman } else { :veteran })
    }

    before = foreman.send(Server.people.list())
    wait(30s)
    expect (foreman.send(Server.people.list()) == before) == is_overtaken
    expect tab.has_text(css("body"), "changed since") == is_overtaken
  })
}

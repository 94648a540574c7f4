// Inviting people, and how they're shown until they've joined.
import test_tabs { BrowserTab, css }
import server/scenarios
import server/scenarios { TestClient, anonymous, becomes_true, checkpoint, wait }
import ./account { Me, address_of, signed_in }
import ./account_mail { mailed_code }
import ./browser { in_chromium }
import ./careers { CareerDetails, set_career }
import ./main { play }
import ./names { taken }
import ./people {
  Access, Person, change_disabled, change_role, invite_by_form, invited, listed, uninvite,
}
import ./reset
import ./reset { choose_password }
import ./skills { add_skill }
import ./state { SkillName, UserName }
import ./workshop

with scenarios, test_tabs

test "a foreman invites someone, promotes them, demotes them, and disables them" {
  play(() => {
    (office, since) = (signed_in("foreman").open_tab("/people"), checkpoint())
    office.click("Invite someone")
    expect office.texts(css("select[name=role] option")) == ["Apprentice", "Veteran"]
    office.click("Cancel")
    invite_by_form(office, "ann", "ann@example.com", role: :veteran)
    choose_password("ann", since)
    office.reload()
    office.click("Account of ann")
    office.click("Make foreman")

    ann = signed_in("ann")
    expect ann.send(Server.people.list()).size == 2
    office.click("Account of ann")
    office.click("Make veteran")
    expect ann.send(Server.people.list()) fails e and e.kind is :forbidden
    office.click("Account of ann")
    office.click("Disable account")
    office.click("Disable")
    expect ann.send(Server.people.list()) fails e and e.kind is :signed_out
  })
}

test "nobody is made a foreman until they've chosen their password" {
  play(() => {
    (foreman, refusal) =
      (signed_in("foreman"), "Someone can only be made a foreman once they've joined.")
    inviting_as_foreman = Server.people.invite("Fritz", "fritz@example.com", :foreman)
    expect foreman.send(inviting_as_foreman) fails e and e.message == refusal
    expect foreman.send(Server.people.list()).size == 1

    first_sent = checkpoint()
    foreman.send(Server.people.invite("Fritz", "fritz@example.com", :veteran))
    _ = mailed_code("fritz", first_sent)
    expect foreman.send(inviting_as_foreman) fails e and e.message == refusal
    for (is_disabled, last_item) in [(false, "Withdraw invitation"), (true, "Enable account")] {
      change_disabled(foreman, listed(foreman, "fritz"), is_disabled)
      expect change_role(foreman, listed(foreman, "fritz"), :foreman) fails e
        and e.message == refusal
      office = foreman.open_tab("/people")
      office.click("Account of Fritz")
      expect office.texts(css("[role=menuitem]")) == ["Rename", "Make apprentice", last_item]
    }

    change_disabled(foreman, listed(foreman, "fritz"), false)
    sent_again = checkpoint()
    foreman.send(Server.people.invite("Fritz", "fritz@example.com", :veteran))
    choose_password("fritz", sent_again)
    change_role(foreman, listed(foreman, "fritz"), :foreman)
    expect signed_in("fritz").send(Server.account.me()).role is :foreman
  })
}

test "a disabled foreman can't come back by an invitation to his second address" {
  play(() => {
    (foreman, (fritz, _), since) = (signed_in("foreman"), invited("fritz", :foreman), checkpoint())
    is_sent =
      fritz.post_call(Server.people.invite("Fred", "fred@example.com", :foreman)).status() == 200
    change_disabled(foreman, listed(foreman, "fritz"), true)
    if is_sent { choose_password("fred", since) }

    everyone = foreman.send(Server.people.list())
    expect everyone
        .filter(it => it.access == Access { role: :foreman, status: :active })
        .map(it => it.name)
      == ["Foreman"]
  })
}

// ## Inviting someone again

test "inviting Karl again changes his role, his spelling and his link, and keeps his record" {
  play(() => {
    (shop, first_sent) = (workshop.set_up(), checkpoint())
    shop.foreman.send(Server.people.invite("Karl", "karl@example.com", :veteran))
    set_career(shop.foreman, "Karl", [copy shop.centering], "2027-04-30")
    (first_link, sent_again) = (mailed_code("karl", first_sent), checkpoint())
    shop.foreman.send(Server.people.invite("KARL", "karl@example.com", :apprentice))

    (row, cells) = ("tr:has([aria-label='Edit KARL'])", "td:not(:first-child, :last-child)")
    expect shop.foreman.open_tab("/people").texts(css("{row} :is(strong, .badge, {cells})"))
      == ["KARL", "Invited", "Apprentice", "Centering", "Apr 30, 2027"]
    expect anonymous().send(Server.reset.set_password(first_link, "a-password")) fails e
      and e.message == "This link has been used or has expired."
    choose_password("karl", sent_again)
    expect signed_in("karl").send(Server.account.me()) == Me { name: "KARL", role: :apprentice }
  })
}

test "Lena isn't invited at Karl's address until his invitation is withdrawn" {
  set_time_limit(3m)
  play(() => {
    (shop, invited_at) = (workshop.set_up(), checkpoint())
    shop.foreman.send(Server.people.invite("Karl", "werkstatt@example.com", :veteran))
    set_career(shop.foreman, "werkstatt", [copy shop.centering], "2027-04-30")
    (link, karl) = (mailed_code("werkstatt", invited_at), listed(shop.foreman, "werkstatt"))
    has_expired = each(false, true)
    if has_expired { wait(192h) }

    since = checkpoint()
    office = in_chromium(shop.foreman.open_tab("/people"))
    invite_by_form(office, "Lena", "WERKSTATT@example.com")
    expect office.is_visible(
      "That address is Karl's. To invite someone else there, withdraw that invitation first."
    )
    office.close()
    wait(1m)
    expect since.outgoing_calls("MAIL").is_empty() and listed(shop.foreman, "werkstatt") == karl
    if each(true, false) {
      choosing = anonymous().post_call(Server.reset.set_password(link, "a-password"))
      expect (choosing.status() == 200) == not has_expired
      return
    }

    shop.foreman.send(Server.people.invite("karl", "werkstatt@example.com", :veteran))
    expect mailed_code("werkstatt", since) != link
    expect listed(shop.foreman, "werkstatt") == Person { ..karl, name: "karl" }

    uninvite(shop.foreman, karl)
    shop.foreman.send(Server.people.invite("Lena", "werkstatt@example.com", :apprentice))
    lena = listed(shop.foreman, "werkstatt")
    expect lena.name == "Lena" and lena.career == CareerDetails {}
  })
}

test "a disabled veteran keeps his name, and an invitee can be invited again under theirs" {
  play(() => {
    shop = workshop.set_up()
    change_disabled(shop.foreman, listed(shop.foreman, "Otto"), true)
    (office, since) = (shop.foreman.open_tab("/people"), checkpoint())
    invite_by_form(office, "Otto", "berg@example.com")
    expect office.is_visible(taken)
    wait(1m)
    expect since.outgoing_calls("MAIL").is_empty()
    expect shop.foreman.send(Server.people.list()).size == 5

    for _ in 0..2 {
      invited_at = checkpoint()
      shop.foreman.send(Server.people.invite("Otto Berg", "berg@example.com", :veteran))
      _ = mailed_code("berg", invited_at)
    }

    expect listed(shop.foreman, "berg").name == "Otto Berg"
  })
}

// ## Until they've joined
// Someone who hasn't joined counts toward a deadline, so the screens have to say who they are.

const mark = "Hasn't joined yet"

// The skills' people on the screen, and whether each is marked.
fn holders(tab: BrowserTab) -> List<(Text, Bool)> {
  tab.texts(css(".holders li > div")).map(text => (Text(text.first_bytes(4)), text.contains(mark)))
}

test "Karl lifts a deadline, but is marked and named until he has joined" {
  play(() => {
    shop = workshop.set_up()
    id = workshop.ask(shop.ann, shop.centering, "Wobble?")
    timeline = shop.ann.open_tab("/timeline")
    expect timeline.texts(css("#leaves-2027-03-11 .questions a")) == ["Wobble?"]

    since = checkpoint()
    for name in ["Karl", "Ida", "Jens"] {
      shop.foreman.send(Server.people.invite(name, address_of(name), :veteran))
    }

    set_career(shop.foreman, "Karl", [copy shop.centering])
    set_career(shop.foreman, "Ida", [])
    set_career(shop.foreman, "Jens", [copy shop.centering], "2027-02-28")
    timeline.reload()
    counts = css(".stats dd, .departures h2")
    expected: List<Text> = [
      "1",
      "0",
      "0",
      "1",
      "Losing Otto would strand nothing",
      "Losing Greta would strand nothing",
    ]
    expect timeline.texts(counts) == expected
    expect timeline.texts(css(".invitees li")) == ["Karl has Centering"]
    expect timeline.has_text(css(".invitees"), "These counts rely on")

    tabs = ["/questions/{id}", "/ask?skill={shop.centering}", "/skills"].map(
      path => shop.ann.open_tab(path)
    )
    expect tabs[0].texts(css(".cover .deadline")) == ["No deadline"]
    for tab in tabs {
      expect holders(tab).has(("Otto", false))
      expect holders(tab).filter(it => it.1) == [("Karl", true)]
    }

    choose_password("karl", since)
    for tab in tabs {
      expect becomes_true(15s, () => holders(tab).has(("Karl", false)))
    }

    expect becomes_true(15s, () => timeline.count(css(".invitees")) == 0)
    expect timeline.texts(counts) == expected
  })
}

test "the notice follows a leaving date that's tried out" {
  play(() => {
    shop = workshop.set_up()
    shop.foreman.send(Server.people.invite("Karl", "karl@example.com", :veteran))
    set_career(shop.foreman, "Karl", [copy shop.centering])
    (karl, day) = (listed(shop.foreman, "Karl"), each("2027-02-28", "2027-03-01"))
    tab = shop.ann.open_tab("/timeline?person_id={karl.id}&last_day={day}")
    expect tab.is_visible("Karl has Centering") == (day == "2027-03-01")
  })
}

// ## Every kind of person

const skill_names: List<SkillName> = ["Cementing", "Polishing"]

// `skills` are positions in `skill_names`.
data Kind {
  name: UserName,
  has_joined: Bool,
  is_disabled: Bool,
  skills: List<Int>,
  last_day: Text?,
}

fn Kind.is_there(self) -> Bool { not @is_disabled and @last_day != "2027-02-28" }

fn every_kind() -> List<Kind> {
  skill_sets: List<List<Int>> = [[], [1], [0, 1]]
  last_days: List<Text?> = [none, "2027-02-28", "2027-03-01"]
  var kinds = List<Kind>()
  for (has_joined, is_disabled) in [(true, false), (true, true), (false, false), (false, true)] {
    for skills in skill_sets {
      for last_day in last_days {
        name = "No{kinds.size.zero_pad(2)}"
        kinds.push(Kind { name, has_joined, is_disabled, skills, last_day })
      }
    }
  }

  kinds
}

fn Kind.add(self, foreman: TestClient, skill_ids: [Text]) {
  if @has_joined {
    _ = invited(@name, :veteran)
  } else {
    foreman.send(Server.people.invite(@name, address_of(@name), :veteran))
  }

  set_career(foreman, @name, @skills.map(it => copy skill_ids[it]), @last_day)
  change_disabled(foreman, listed(foreman, @name), @is_disabled)
}

test "every screen points out just those who count for a skill and haven't joined" {
  set_time_limit(3m)
  play(() => {
    (foreman, (ann, _), kinds) = (signed_in("foreman"), invited("Ann"), every_kind())
    skill_ids = skill_names.map(name => add_skill(foreman, name))
    for kind in kinds { kind.add(foreman, skill_ids) }

    var on_every_card = List<(Text, Bool)>()
    for skill, id in skill_ids {
      expected = kinds
        .filter(it => it.is_there() and it.skills.has(skill))
        .map(it => (Text(it.name), not it.has_joined))
      for path in ["/questions/{workshop.ask(ann, id, "How?")}", "/ask?skill={id}"] {
        expect holders(ann.open_tab(path)).sorted() == expected
      }

      on_every_card += expected
    }

    expect holders(ann.open_tab("/skills")).sorted() == on_every_card.sorted()
    expect ann.open_tab("/timeline").texts(css(".invitees li"))
      == kinds
        .filter(it => it.is_there() and not it.has_joined and not it.skills.is_empty())
        .map(it => "{it.name} has {it.skills.map(skill => Text(skill_names[skill])).join(" and ")}")
  })
}

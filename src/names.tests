// Whose name is whose. People trust an answer by the name that's on it.
import calls { Edit, Seen }
import tasks
import test_tabs { css }
import unicode
import server/scenarios
import server/scenarios { TestClient, start }
import ./account { Me, joined, signed_in }
import ./main { play }
import ./people { Person, change_disabled, change_name, change_role, invited, listed, uninvite }
import ./state { UserName }
import ./workshop

with scenarios

pub const taken = "Someone in the workshop already has that name."

test "someone changes their own name" with test_tabs {
  play(() => {
    tab = signed_in("foreman").open_tab("/account")
    tab.type("Your name", "Ute Brandt")
    tab.click("Save name")
    expect tab.has_text(css(".shell > header"), "Ute Brandt")
  })
}

test "Otto can't make his answers read as Greta's" {
  play(() => {
    shop = workshop.set_up()
    id = workshop.ask(shop.ann, shop.polishing, "Pitch?")
    _ = workshop.answer(shop.otto, id, "Add beeswax.")
    _ = shop.otto.post_call(Server.account.rename(Edit.of("Otto", "Greta")))
    expect workshop.thread(shop.ann, id).answers.map(it => it.author) == ["Otto"]
  })
}

test "only a foreman renames a veteran, and not to a colleague's name" with test_tabs {
  play(() => {
    shop = workshop.set_up()
    id = workshop.ask(shop.ann, shop.polishing, "Pitch?")
    _ = workshop.answer(shop.otto, id, "Add beeswax.")
    own = shop.otto.open_tab("/account")
    expect own.texts(css("main p")) == ["Your name is Otto.", "To have it changed, ask a foreman."]
    expect own.count(css("main input:not([type=password])")) == 0
    expect shop.otto.send(Server.account.rename(Edit.of("Otto", "Otto K."))) fails e
      and e.kind is :forbidden

    office = shop.foreman.open_tab("/people")
    office.click("Account of Otto")
    office.click("Rename")
    office.type("Their name", "greta")
    office.click("Save name")
    expect office.is_visible(taken) and listed(shop.foreman, "Otto").name == "Otto"
    office.type("Their name", "Otto Krüger")
    office.click("Save name")
    expect shop.ann.open_tab("/questions/{id}").texts(css(".answer strong")) == ["Otto Krüger"]

    change_name(shop.foreman, listed(shop.foreman, "Otto"), "OTTO KRÜGER")
    expect shop.otto.send(Server.account.me()).name == "OTTO KRÜGER"
  })
}

test "someone joins under a name that's taken, and isn't told" {
  play(() => {
    foreman = signed_in("foreman")
    change_name(foreman, listed(foreman, "foreman"), "Nina")
    expect joined("Nina").send(Server.account.me()) == Me { name: "Nina", role: :newcomer }
  })
}

test "a foreman renames themselves under People, where that's all their menu has" with test_tabs {
  play(() => {
    office = signed_in("foreman").open_tab("/people")
    office.click("Account of Foreman")
    expect office.texts(css("[role=menuitem]")) == ["Rename"]
    office.click("Rename")
    office.type("Their name", "Ute Brandt")
    office.click("Save name")
    expect office.has_text(css(".shell > header"), "Ute Brandt")
  })
}

test "of several people who reach for one name at once, only one has it and a role" {
  play(() => {
    (foreman, nina, _) = (signed_in("foreman"), joined("Nina"), invited("Otto", :veteran))
    (waiting, otto) = (listed(foreman, "Nina"), listed(foreman, "Otto"))
    replies = simulate(only: [], () => tasks.map_index(4, i => match i {
      0 => nina.post_call(Server.account.rename(Edit.of("Nina", "Greta")))
      1 => foreman.post_call(Server.people.set_role(waiting.id, Seen.of(waiting.access), :veteran))
      2 => foreman.post_call(Server.people.rename(otto.id, Edit.of("Otto", "Greta")))
      else => foreman.post_call(Server.people.invite("Greta", "greta@example.com", :veteran))
    }))

    expect replies[0].status() is 200 | 403
    expect replies[1..].all(reply => reply.status() == 200 or reply.contains(taken))
    everyone = foreman.send(Server.people.list())
    expect everyone.count(it => it.has_role() and it.name == "Greta") == 1
  })
}

// ## Any steps at all

table Spelling   | typed: UserName {
  otto           | "Otto"
  loud_otto      | " OTTO "
  jorg           | "Jörg"
  two_part_jorg  | "jo\u{308}rg"
  plain_jorg     | "Jorg"
  foreman        | "foreman"
  second_foreman | "Foreman 2"
}

// These are the addresses. At first Otto is a veteran, Nina and Mal are newcomers, Karl is invited,
// and Ida has no account.
type Who = foreman | otto | nina | mal | karl | ida

type Step =
  | rename_self(Who, Spelling)
  | rename(Who, Spelling)
  | invite(Who, Spelling)
  | make_veteran(Who)
  | disable_or_enable(Who)
  | uninvite(Who)
  | add_admin

type Steps = List<Step> where it.size <= 12

fn Step.send(self, number: Int, foreman: TestClient, edit clients: Map<Who, TestClient>) {
  everyone = foreman.send(Server.people.list())
  match self {
    :rename_self(who, name) => {
      client = clients.get(who) else return
      saved = client.send(Server.account.me()).name
      _ = client.send(Server.account.rename(Edit.of(saved, name.typed)))
    }
    :rename(who, name) => change_name(foreman, who.among(everyone) else return, name.typed)
    :invite(who, name) =>
      foreman.send(Server.people.invite(name.typed, "{who.name}@example.com", :apprentice))
    :make_veteran(who) => change_role(foreman, who.among(everyone) else return, :veteran)
    :disable_or_enable(who) => {
      person = who.among(everyone) else return
      was_disabled = person.access.status is :disabled
      change_disabled(foreman, person, not was_disabled)
      if was_disabled and clients.has(who) { clients[who] = signed_in(who.name) }
    }
    :uninvite(who) => uninvite(foreman, who.among(everyone) else return)
    :add_admin => {
      start(["ADMIN_EMAIL=admin{number}@example.com"])
      expect listed(foreman, "admin{number}").access.role is :foreman
    }
  }
}

fn Who.among(self, everyone: [Person]) -> Person? {
  copy everyone.first_where(it => it.email == "{@name}@example.com")
}

fn Person.has_role(self) -> Bool { @access.role is not :newcomer }

// Whether someone else who has a role is called that.
fn is_taken(everyone: [Person], who: Who, name: Str) -> Bool {
  everyone.any(it => {
    it.has_role()
      and it.id != who.among(everyone)?.id
      and unicode.name_key(it.name) == unicode.name_key(name)
  })
}

// Whether this would leave two people who have a role with one name.
fn Step.would_clash(self, everyone: [Person]) -> Bool {
  match self {
    :rename_self(:foreman, name) => is_taken(everyone, :foreman, name.typed)
    :rename(who, name) => who.among(everyone) is some(person)
      and person.has_role()
      and is_taken(everyone, who, name.typed)
    :invite(who, name) => who.among(everyone) is none and is_taken(everyone, who, name.typed)
    :make_veteran(who) =>
      who.among(everyone) is some(person) and is_taken(everyone, who, person.name)
    else => false
  }
}

// Whether this would invite one person at the address of another who is invited.
fn Step.would_replace(self, everyone: [Person]) -> Bool {
  self is :invite(who, name)
    and who.among(everyone) is some(person)
    and person.access.status is :invited
    and unicode.name_key(person.name) != unicode.name_key(name.typed)
}

test "whatever is done, names stay apart, and only a foreman changes one that has a role" (
  steps: Steps,
) {
  set_time_limit(3m)
  play(() => {
    var clients = Map.of([Who.nina, Who.mal], who => (who, joined(who.name)))
    clients[:otto] = invited("Otto", :veteran).0
    foreman = signed_in("foreman")
    clients[:foreman] = foreman
    foreman.send(Server.people.invite("Jörg", "karl@example.com", :veteran))
    for number, step in steps {
      before = foreman.send(Server.people.list())
      var refusal = ""
      step.send(number, foreman, edit clients) catch e { refusal = e.message }
      after = foreman.send(Server.people.list())

      names = after.filter(it => it.has_role()).map(it => unicode.name_key(it.name))
      expect Set.of(names).size == names.size
      expect refusal.starts_with(taken) == step.would_clash(before)
      expect refusal.starts_with("That address is") == step.would_replace(before)
      if step is :rename_self(who, name) and who is :otto | :nina | :mal {
        was = who.among(before) else never
        is_free_to = not was.has_role() and was.access.status is :active
        expect who.among(after)?.name == if is_free_to { Text(name.typed) } else { was.name }
      }
    }
  })
}

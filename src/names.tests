// Whose name is whose. People trust an answer by the name that's on it.
import calls { Edit }
import unicode
import server/scenarios
import server/scenarios { TestClient, start }
import ./account { joined, signed_in }
import ./main { play }
import ./people { Person, change_disabled, change_role, invited, listed, uninvite }
import ./state { UserName }

with scenarios

// ## Any steps at all

table Spelling   | typed: UserName {
  otto           | "Otto"
  loud_otto      | " OTTO "
  jorg           | "Jörg"
  two_part_jorg  | "jo\u{308}rg"
  plain_jorg     | "Jorg"
  foreman        | "foreman"
  second_foreman | "Foreman 2"
}

// These are the addresses. At first Otto is a veteran, Nina and Mal are newcomers, Karl is invited,
// and Ida has no account.
type Who = foreman | otto | nina | mal | karl | ida

type Step =
  | rename_self(Who, Spelling)
  | invite(Who, Spelling)
  | make_veteran(Who)
  | disable_or_enable(Who)
  | uninvite(Who)
  | add_admin

type Steps = List<Step> where it.size <= 12

fn Step.send(self, number: Int, foreman: TestClient, clients: Map<Who, TestClient>) {
  everyone = foreman.send(Server.people.list())
  match self {
    :rename_self(who, name) => {
      client = clients.get(who) else return
      saved = client.send(Server.account.me()).name
      _ = client.send(Server.account.rename(Edit.of(saved, name.typed)))
    }
    :invite(who, name) =>
      foreman.send(Server.people.invite(name.typed, "{who.name}@example.com", :apprentice))
    :make_veteran(who) => change_role(foreman, who.among(everyone) else return, :veteran)
    :disable_or_enable(who) => {
      person = who.among(everyone) else return
      change_disabled(foreman, person, person.access.status is not :disabled)
    }
    :uninvite(who) => uninvite(foreman, who.among(everyone) else return)
    :add_admin => {
      start(["ADMIN_EMAIL=admin{number}@example.com"])
      expect listed(foreman, "admin{number}").access.role is :foreman
    }
  }
}

fn Who.among(self, everyone: [Person]) -> Person? {
  copy everyone.first_where(it => it.email == "{@name}@example.com")
}

fn Person.has_role(self) -> Bool { @access.role is not :newcomer }

// Whether someone else who has a role is called that.
fn is_taken(everyone: [Person], who: Who, name: Str) -> Bool {
  everyone.any(it => {
    it.has_role()
      and it.id != who.among(everyone)?.id
      and unicode.name_key(it.name) == unicode.name_key(name)
  })
}

// Whether this would leave two people who have a role with one name.
fn Step.would_clash(self, everyone: [Person]) -> Bool {
  match self {
    :rename_self(:foreman, name) => is_taken(everyone, :foreman, name.typed)
    :invite(who, name) => (who.among(everyone) is not some(person)
        or person.access.status is :invited)
      and is_taken(everyone, who, name.typed)
    :make_veteran(who) =>
      who.among(everyone) is some(person) and is_taken(everyone, who, person.name)
    else => false
  }
}

test "whatever is done, names stay apart, and only a foreman changes one that has a role" (
  steps: Steps,
) {
  set_time_limit(3m)
  play(() => {
    var clients = Map.of([Who.nina, Who.mal], who => (who, joined(who.name)))
    clients[:otto] = invited("Otto", :veteran).0
    foreman = signed_in("foreman")
    clients[:foreman] = foreman
    foreman.send(Server.people.invite("Jörg", "karl@example.com", :veteran))
    for number, step in steps {
      before = foreman.send(Server.people.list())
      var refusal = ""
      step.send(number, foreman, clients) catch e { refusal = e.message }
      after = foreman.send(Server.people.list())

      names = after.filter(it => it.has_role()).map(it => unicode.name_key(it.name))
      expect Set.of(names).size == names.size
      expect refusal.contains("already has") == step.would_clash(before)
      if step is :rename_self(who, name) and who is :otto | :nina | :mal {
        was = who.among(before) else never
        is_free_to = not was.has_role() and was.access.status is :active
        expect who.among(after)?.name == if is_free_to { Text(name.typed) } else { was.name }
      }
    }
  })
}

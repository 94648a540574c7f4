import tasks
import test_tabs { open_tab }
import server/scenarios
import server/scenarios { TestClient, anonymous, checkpoint, start, wait }
import ./account { join_by_form, sign_in_by_form, signed_in }
import ./account_mail { mailed_code, recipients }
import ./browser { in_chromium }
import ./main
import ./main { play, play_with }
import ./people
import ./people { invite_by_form }
import ./reset
import ./reset { ask_for_link_by_form, choose_password }

with scenarios, test_tabs

// Returns the first name of whoever that address signs in, in a real browser.
pub fn owner_of(address: Str) -> Text? {
  tab = in_chromium(open_tab("/account"))
  name = sign_in_by_form(tab, address)
  if name is not none { tab.click("Sign out") }
  tab.close()
  name
}

// Returns where the mail goes if a real browser asks for a link to that address.
pub fn link_recipients(address: Str) -> List<Text> {
  (tab, since) = (in_chromium(open_tab("/forgot-password")), checkpoint())
  ask_for_link_by_form(tab, address)
  tab.close()
  recipients(since)
}

test "Karl is invited at großoptik.de, which is never grossoptik.de" {
  set_time_limit(3m)
  play(() => {
    (office, since) = (in_chromium(signed_in("foreman").open_tab("/people")), checkpoint())
    invite_by_form(office, "Karl", "karl@großoptik.de")
    expect recipients(since) == ["karl@xn--grooptik-sya.de"]
    choose_password("karl@xn--grooptik-sya.de", since)
    expect owner_of("karl@großoptik.de") == "Karl"
    expect owner_of("karl@xn--grooptik-sya.de") == "Karl"
    expect owner_of("karl@grossoptik.de") is none

    invite_by_form(office, "Kurt", "karl@grossoptik.de")
    choose_password("karl@grossoptik.de", since)
    expect owner_of("karl@grossoptik.de") == "Kurt"
    expect owner_of("karl@großoptik.de") == "Karl"
  })
}

fn listed_foremen(foreman: TestClient) -> List<Text> {
  foreman.send(Server.people.list()).filter(it => it.access.role is :foreman).map(it => it.name)
}

test "the first foreman signs in and gets a link, with an umlaut or ß in ADMIN_EMAIL" {
  set_time_limit(3m)
  domain = each(Domain.umlaut, Domain.sharp_s)
  (typed, mailed) = ("chef@{domain.typed}", "chef@{domain.mailed}")
  play_with(main.main, admin: typed, () => {
    expect owner_of(typed) == "Foreman"
    expect link_recipients(typed) == [mailed]
    for spelling in [typed, mailed] {
      start(["ADMIN_EMAIL={spelling}"])
      expect listed_foremen(signed_in(spelling)) == ["Foreman"]
    }
  })
}

pub const not_ascii = "An address can't have ä, ß or any other letter outside ASCII before its @."

test "a new address is refused if it has a letter outside ASCII before its @" {
  set_time_limit(3m)
  play(() => {
    (foreman, since) = (signed_in("foreman"), checkpoint())
    office = in_chromium(foreman.open_tab("/people"))
    invite_by_form(office, "Jürgen", "jürgen@example.com")
    expect office.is_visible(not_ascii)
    for address in ["jürgen@example.com", "ju\u{308}rgen@müller-optik.de"] {
      expect foreman.send(Server.people.invite("Jürgen", address, :veteran)) fails e
        and e.message == not_ascii
      expect anonymous().send(Server.account.join("Jürgen", address, "a-password", none)) fails e
        and e.message == not_ascii
    }

    expect recipients(since).is_empty() and foreman.send(Server.people.list()).size == 1
  })
}

test "a domain that the server can't spell for mail is refused, and taken in its xn-- spelling" {
  play(() => {
    foreman = signed_in("foreman")
    expect foreman.send(Server.people.invite("Karl", "karl@☃.de", :veteran)) fails e
      and e.message == "Check what follows the @, or enter its xn-- spelling."
    foreman.send(Server.people.invite("Karl", "karl@xn--n3h.de", :veteran))
  })
}

// ## Every kind of domain, in every form
// `mailed` was worked out apart from this program. `stranger` is someone else's domain.

table Domain  | typed: Str               | mailed: Str                 | stranger: Str {
  plain       | "optik.de"               | "optik.de"                  | "optic.de"
  sharp_s     | "großoptik.de"           | "xn--grooptik-sya.de"       | "grossoptik.de"
  double_s    | "grossoptik.de"          | "grossoptik.de"             | "xn--grooptik-sya.de"
  capitals    | "GROẞOPTIK.DE"           | "xn--grooptik-sya.de"       | "grossoptik.de"
  umlaut      | "müller-optik.de"        | "xn--mller-optik-thb.de"    | "mueller-optik.de"
  two_part    | "mu\u{308}ller-optik.de" | "xn--mller-optik-thb.de"    | "muller-optik.de"
  subdomain   | "büro.maß.de"            | "xn--bro-hoa.xn--ma-hia.de" | "xn--bro-hoa.mass.de"
  final_sigma | "οδός.gr"                | "xn--pxavk3b.gr"            | "xn--pxavn9a.gr"
  encoded     | "xn--grooptik-sya.de"    | "xn--grooptik-sya.de"       | "grossoptik.de"
  spaced      | "großoptik.de "          | "xn--grooptik-sya.de"       | "grossoptik.de"
}

test "each form reaches the address that was typed in it, and no other" {
  set_time_limit(5m)
  play(() => {
    (foreman, domain, is_invited) = (signed_in("foreman"), each(Domain.all), each(true, false))
    (typed, mailed) = ("karl@{domain.typed}", "karl@{domain.mailed}")
    earlier = checkpoint()
    foreman.send(Server.people.invite("Stranger", "karl@{domain.stranger}", :apprentice))
    choose_password("karl@{domain.stranger}", earlier)

    if is_invited {
      (office, since) = (in_chromium(foreman.open_tab("/people")), checkpoint())
      invite_by_form(office, "Karl", typed)
      office.close()
      expect recipients(since) == [mailed]
      choose_password(mailed, since)
    } else {
      tab = in_chromium(open_tab("/"))
      join_by_form(tab, "Karl", typed, mailed)
      tab.click("Sign out")
    }

    expect owner_of(typed) == "Karl"
    expect link_recipients(typed) == [mailed]
  })
}

// ## Every way of getting an account

type Way = setting | invitation | joining

// Goes as far as it can. The password is the person's own, so signing in tells whose account it is.
fn Way.add(self, foreman: TestClient, name: Str, typed: Str, mailed: Str) {
  (since, password) = (checkpoint(), "{name}'s password")
  match self {
    :setting => start(["ADMIN_EMAIL={typed.trim()}", "ADMIN_PASSWORD={password}"])
    :invitation => {
      foreman.send(Server.people.invite(name, typed, :veteran)) catch _ { return }
      choose_password(mailed, since, password: password)
    }
    :joining => {
      anonymous().send(Server.account.join(name, typed, password, none))
      code = mailed_code(mailed, since)
      anonymous().send(Server.account.join(name, typed, password, code)) catch _ { return }
    }
  }
}

fn signs_in(address: Str, name: Str) -> Bool {
  anonymous().post_call(Server.account.sign_in(address, "{name}'s password")).status() == 200
}

test "however an address got its account, it has just that one, under all of its spellings" {
  set_time_limit(5m)
  play(() => {
    (foreman, domain, first) = (signed_in("foreman"), each(Domain.all), each(Way.all))
    (mailed, stranger) = ("karl@{domain.mailed}", "karl@{domain.stranger}")
    first.add(foreman, "Karl", "karl@{domain.typed}", mailed)
    Way.invitation.add(foreman, "Kurt", stranger, stranger)

    same_domain = Domain.all.filter(it => it.mailed == domain.mailed)
    for typed in same_domain.map(it => "karl@{it.typed}") + ["KARL@{domain.mailed.upper_ascii()}"] {
      wait(1h)  // Mail to one address is rationed.
      since = checkpoint()
      for way in Way.all { way.add(foreman, "Moritz", typed, mailed) }
      expect foreman.send(Server.people.list()).size == 3
      expect signs_in(typed, "Karl") and not signs_in(typed, "Kurt")
      anonymous().send(Server.reset.send_link(typed))

      // One is the code for joining, and the other is the link.
      expect recipients(since) == [mailed, mailed]
    }

    expect signs_in(stranger, "Kurt") and not signs_in(stranger, "Karl")
  })
}

test "of several who reach for one address at once, in different spellings, one gets it" {
  play(() => {
    (foreman, since) = (signed_in("foreman"), checkpoint())
    anonymous().send(Server.account.join("Max", "max@MÜLLER-optik.de", "a-password", none))
    code = mailed_code("max@xn--mller-optik-thb.de", since)
    replies = simulate(only: [], () => tasks.map_index(3, i => match i {
      0 => anonymous()
        .post_call(Server.account.join("Max", "max@MÜLLER-optik.de", "a-password", code))
      1 => foreman.post_call(Server.people.invite("Max", "max@müller-optik.de", :veteran))
      else =>
        foreman.post_call(Server.people.invite("Moritz", "max@xn--mller-optik-thb.de", :veteran))
    }))

    expect replies.count(reply => reply.status() == 200) == 1
    expect foreman.send(Server.people.list()).map(it => it.email)
      == ["foreman@example.com", "max@xn--mller-optik-thb.de"]
  })
}

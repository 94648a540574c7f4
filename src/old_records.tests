// Accounts and questions that an earlier release could save, and that the rules now refuse.
import calls { Edit }
import test_tabs { css, open_tab }
import server/members
import server/password_reset
import server/rules
import server/saved_state
import server/scenarios
import server/scenarios { anonymous, checkpoint, wait }
import server/store
import ./account { join_by_form, signed_in }
import ./account_mail { mailed_code }
import ./addresses { link_recipients, owner_of }
import ./browser { in_chromium }
import ./careers { set_career }
import ./main
import ./main { play_with }
import ./people { change_disabled, change_name, change_role, invite_by_form, listed, uninvite }
import ./questions
import ./questions { Wording }
import ./reset { choose_password }
import ./roles { Role }
import ./skills { add_skill }
import ./state { Question, Skill, Title, UserName }
import ./workshop
import ./reset

with scenarios

type OldState {
  names: store.Table<Text, UserName> = store.Table(),
  skills: store.Table<Text, Skill> = store.Table(),
  questions: store.Table<Text, Question> = store.Table(),
}

OldState is store.Tables

OldState is saved_state.Stored {
  keeps_members = true
  keeps_jobs = true

  fn rules(_before: OldState, _after: OldState, edit _tx: saved_state.Tx) {}
}

const old_database = saved_state.Database<OldState>.new()

// With no password, they've only been invited.
data OldAccount { address: Text, name: UserName, role: Role, password: Text? = "a-password" }

const old_accounts: List<OldAccount> = [
  OldAccount { address: "berg@example.com", name: "Otto", role: :veteran },
  OldAccount { address: "kruger@example.com", name: "otto", role: :apprentice },
  OldAccount { address: "lang@example.com", name: "Otto", role: :veteran, password: none },
  OldAccount { address: "fritz@example.com", name: "Fritz", role: :foreman, password: none },
]

fn save_old(accounts: [OldAccount]) {
  with saved_state.Store = old_database.open(state.store_options) {
    if not old_database.members().list().items.is_empty() { return }
    for account in accounts {
      hash = match account.password {
        some(password) => members.hash_password(password, old_database)
        none => members.no_password()
      }

      old_database.change(rules.no_caller(), (db, tx) => {
        id = members.add_account(edit tx, account.address, hash, old_database).id
        members.confirm_address(
          edit tx,
          id,
          account.address,
          members.allowed_by_app(),
          old_database,
        )
        members.set_role(edit tx, id, account.role.rank(), members.allowed_by_app(), old_database)
        if account.password is none { password_reset.queue_code(edit tx, id, old_database) }
        db.names.put(id, account.name)
      })
    }
  }
}

fn play_on_old_records(
  accounts: List<OldAccount> = old_accounts,
  admin: Str = "foreman@example.com",
  scene: fn(),
) {
  play_with(() => {
    save_old(accounts)
    main.main()
  }, admin: admin, scene)
}

test "people who already share a name keep it until one is renamed, and can do all the rest" {
  play_on_old_records(() => {
    (foreman, berg, kruger) = (signed_in("foreman"), signed_in("berg"), signed_in("kruger"))
    polishing = add_skill(foreman, "Polishing")
    set_career(foreman, "berg", [copy polishing])
    workshop.settle(kruger, berg, workshop.ask(kruger, polishing, "Pitch?"), "Warm it.")
    for is_disabled in [true, false] {
      change_disabled(foreman, listed(foreman, "kruger"), is_disabled)
    }

    change_role(foreman, listed(foreman, "berg"), :foreman)
    _ = berg.send(Server.account.rename(Edit.of("Otto", "OTTO")))
    foreman.send(Server.people.invite("Otto", "lang@example.com", :apprentice))

    change_name(foreman, listed(foreman, "kruger"), "Otto Krüger")
    expect change_name(foreman, listed(foreman, "kruger"), "otto") fails e and e.kind is :invalid
    expect foreman.send(Server.people.list()).map(it => it.name).sorted()
      == ["Foreman", "Fritz", "OTTO", "Otto", "Otto Krüger"]
  })
}

test "an invitation that was already sent for a foreman stands until it's withdrawn" {
  play_on_old_records(() => {
    // The first link was mailed before the scene began, so he asks for it again.
    wait(1h)
    (since, is_withdrawn) = (checkpoint(), each(false, true))
    anonymous().send(Server.reset.send_link("fritz@example.com"))
    choosing = Server.reset.set_password(mailed_code("fritz", since), "a-password")
    if is_withdrawn {
      foreman = signed_in("foreman")
      uninvite(foreman, listed(foreman, "fritz"))
      expect anonymous().send(choosing) fails _
    } else {
      anonymous().send(choosing)
      expect signed_in("fritz").send(Server.account.me()).role is :foreman
    }
  })
}

// ## Addresses

const max_mailed = "max@xn--mller-optik-thb.de"

test "Max signs in with an umlaut as before, and his address gets no second account"
    with test_tabs {
  set_time_limit(3m)
  play_on_old_records(
    accounts: [OldAccount { address: max_mailed, name: "Max", role: :veteran }],
    () => {
      expect owner_of("max@müller-optik.de") == "Max"
      expect link_recipients("max@müller-optik.de") == [max_mailed]
      for address in ["max@müller-optik.de", max_mailed] {
        office = in_chromium(signed_in("foreman").open_tab("/people"))
        invite_by_form(office, "Moritz", address)
        expect office.is_visible("That name or email address already has an account.")
        tab = in_chromium(open_tab("/"))
        join_by_form(tab, "Moritz", address, max_mailed)
        expect tab.is_visible("That email address already has an account. If it's yours, sign in.")
      }

      expect signed_in("foreman").send(Server.people.list()).map(it => it.email)
        == [max_mailed, "foreman@example.com"]
    },
  )
}

test "a foreman whom an earlier release saved with an umlaut or ß signs in, and gets a link"
    with test_tabs {
  set_time_limit(3m)
  (typed, mailed) = each(
    ("chef@müller-optik.de", "chef@xn--mller-optik-thb.de"),
    ("chef@großoptik.de", "chef@xn--grooptik-sya.de"),
  )
  chef = OldAccount { address: typed, name: "Foreman", role: :foreman }
  play_on_old_records(accounts: [chef], admin: typed, () => {
    expect owner_of(typed) == "Foreman" and owner_of(mailed) == "Foreman"
    expect link_recipients(typed) == [mailed]
    expect signed_in(typed).send(Server.people.list()).map(it => it.email) == [typed]
  })
}

test "if an address already has two accounts, each can still be signed in to" {
  (typed, mailed) = ("chef@müller-optik.de", "chef@xn--mller-optik-thb.de")
  second_password = each("a-password", "another-password")
  accounts: List<OldAccount> = [
    OldAccount { address: typed, name: "Foreman", role: :foreman },
    OldAccount { address: mailed, name: "Foreman 2", role: :foreman, password: second_password },
  ]
  play_on_old_records(accounts: accounts, admin: typed, () => {
    (first, second) = (signed_in(typed), signed_in(mailed, password: second_password))
    expect [first, second].map(it => it.send(Server.account.me()).name) == ["Foreman", "Foreman 2"]
    expect signed_in(typed, password: second_password).send(Server.account.me()).name
      == if second_password == "a-password" { "Foreman" } else { "Foreman 2" }

    change_disabled(second, second.send(Server.people.list())[0], true)
    since = checkpoint()
    anonymous().send(Server.reset.send_link(typed))
    choose_password(mailed, since, password: "a-third-password")
    third = signed_in(typed, password: "a-third-password")
    expect third.send(Server.account.me()).name == "Foreman 2"
  })
}

test "an account that already has an umlaut before its @ keeps its address" with test_tabs {
  set_time_limit(3m)
  accounts: List<OldAccount> = [
    OldAccount { address: "jürgen@example.com", name: "Jürgen", role: :foreman },
    OldAccount { address: "jörg@example.com", name: "Jörg", role: :veteran, password: none },
  ]
  play_on_old_records(accounts: accounts, () => {
    expect owner_of("jürgen@example.com") == "Jürgen"
    signed_in("foreman").send(Server.people.invite("Jörg", "jörg@example.com", :veteran))
  })
}

// ## Titles

fn save_old_question(title: Title) {
  with saved_state.Store = old_database.open(state.store_options) {
    old_database.change(rules.no_caller(), (db, tx) => {
      asker_id = tx.members.list().items[0].id
      db.skills.put("polishing", Skill { name: "Polishing", summary: "" })
      question = Question { asker_id, skill_id: "polishing", title, details: "", asked_at: tx.now }
      db.questions.put("old", question)
    })
  }
}

test "a question that already has such a title is listed, edited, answered and accepted"
    with test_tabs {
  set_time_limit(3m)
  title = each<Title>("a\nb", "\u{0}")
  play_with(
    () => {
      save_old([
        OldAccount { address: "ann@example.com", name: "Ann", role: :apprentice },
        OldAccount { address: "otto@example.com", name: "Otto", role: :veteran },
      ])
      save_old_question(title)
      main.main()
    },
    () => {
      (foreman, ann, otto) = (signed_in("foreman"), signed_in("ann"), signed_in("otto"))
      set_career(foreman, "Otto", ["polishing"])
      expect otto.open_tab("/questions").count(css("a[href='/questions/old']")) == 1

      tab = in_chromium(ann.open_tab("/questions/old"))
      tab.click("Edit question")
      tab.type("What you've tried, and what happened", "It chips.")
      tab.click("Save")
      was = workshop.thread(ann, "old").wording
      expect was == Wording { skill_id: "polishing", title, details: "It chips." }
      expect workshop.reword(ann, "old", Wording { ..was, title: "{title}c" }) fails e
        and e.kind is :invalid

      workshop.settle(ann, otto, "old", "Warm it.")
      expect workshop.thread(ann, "old").stage == :accepted
    },
  )
}

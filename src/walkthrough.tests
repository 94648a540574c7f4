// Follows the example in README.md, in one browser. If this has to change, so does that.
import test_tabs { BrowserTab, css, open_tab }
import server/scenarios
import server/scenarios { Checkpoint, checkpoint }
import ./account { sign_in_by_form }
import ./account_mail { mailed_code }
import ./main { play }
import ./people { invite_by_form }

const pitch = "How soft should the pitch be?"
const wobble = "Why does the lens wobble?"

fn set_up_as_foreman(tab: BrowserTab) {
  expect sign_in_by_form(tab, "foreman") == "Foreman"
  tab.click("Skills")
  for skill in ["Polishing", "Centering"] {
    tab.click("New skill")
    tab.type("Name", skill)
    tab.click("Add skill")
  }

  tab.click("People")
  invite_by_form(tab, "Ann", "ann@example.com")
  invite_by_form(tab, "Otto", "otto@example.com", role: :veteran)
  record_by_form(tab, "Otto", ["Polishing", "Centering"], "2027-03-11")
  record_by_form(tab, "Foreman", ["Polishing"], "")
}

fn record_by_form(tab: BrowserTab, name: Str, skills: [Str], last_day: Str) {
  tab.click("Edit {name}")
  for skill in skills {
    tab.type("Skills they can teach", skill)
    tab.click(css("[role=option]", text: skill))
  }

  tab.type("Last working day", last_day)
  tab.click("Save")
}

fn take_up_invitation(tab: BrowserTab, name: Str, since: Checkpoint) {
  tab.visit("/reset#{mailed_code(name, since)}")
  tab.type("Password", "a-password")
  tab.click("Set password")
  tab.click("Sign in with it")
  expect sign_in_by_form(tab, name) == name
}

test "README's example leads from an empty server to an accepted answer" with scenarios, test_tabs {
  set_time_limit(2m)
  play(() => {
    (tab, since) = (open_tab("/"), checkpoint())
    set_up_as_foreman(tab)
    tab.click("Sign out")

    take_up_invitation(tab, "Ann", since)
    for (skill, title) in [
      ("Polishing (No deadline)", pitch),
      ("Centering (10 days left)", wobble),
    ] {
      tab.click("My questions")
      tab.click("Ask a question")
      tab.type("Skill", skill)
      tab.type("Your question", title)
      tab.click("Ask")
    }

    tab.click("Sign out")

    take_up_invitation(tab, "Otto", since)
    expect tab.texts(css(".questions :is(a, .deadline)"))
      == [wobble, "10 days left", pitch, "No deadline"]
    tab.click("Timeline")
    expect tab.texts(css(".departures h2")) == ["Losing Otto would strand 1 question"]
    tab.click(wobble)
    tab.type("What to do", "Let the wax cool before you take the clamp off.")
    tab.click("Send answer")
    tab.click("Sign out")

    expect sign_in_by_form(tab, "Ann") == "Ann"
    expect tab.texts(css(".group h2, .questions a"))[..2] == ["Your turn", wobble]
    for label in [wobble, "I've tried it", "It worked", "Record this try", "Accept this answer"] {
      tab.click(label)
    }

    tab.click("Accept")
    tab.click("Handbook")
    expect tab.texts(css(".entry h3")) == [wobble]
    tab.click("Timeline")
    expect tab.texts(css(".departures h2")) == ["Losing Otto would strand nothing"]
  })
}

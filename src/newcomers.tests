// Letting newcomers in, and turning them away.
import calls { Edit }
import test_tabs { BrowserTab, css, open_tab }
import server/scenarios
import server/scenarios { anonymous, becomes_true, wait }
import ./account { Me, join_by_form, joined, signed_in }
import ./main { play }
import ./names { taken }
import ./people { Access, Person, change_disabled, change_role, invited, listed }
import ./roles { Role }
import ./skills
import ./workshop

with scenarios, test_tabs

fn question(tab: BrowserTab) -> Text { tab.texts(css("dialog[open]")).join("") }

fn waiting(tab: BrowserTab) -> List<Text> { tab.texts(css(".newcomers small")) }

test "a newcomer waits until a foreman lets them in" {
  play(() => {
    tab = open_tab("/")
    join_by_form(tab, "ann", "ann@example.com", "ann@example.com")
    expect tab.is_visible("You're nearly in") and tab.count(css("nav a")) == 0
    office = signed_in("foreman").open_tab("/people")
    expect office.texts(css("nav .count")) == ["1"]
    office.click("Let ann@example.com in as apprentice")
    office.click("Let in")
    expect office.count(css("nav .count")) == 0
    expect becomes_true(15s, () => tab.is_visible("Skills"))
    expect not tab.is_visible("You're nearly in")
  })
}

test "a newcomer who is turned away is signed out, and no longer waits" {
  play(() => {
    (mal, _, office) = (joined("mal"), joined("ann"), signed_in("foreman").open_tab("/people"))
    office.click("Turn away mal@example.com")
    office.click("Turn away")
    expect office.texts(css(".newcomers small")) == ["ann@example.com"]
    expect office.texts(css("nav .count")) == ["1"]
    expect mal.send(Server.account.me()) fails e and e.kind is :signed_out
  })
}

test "a newcomer can't let themselves in, and nobody is made one again" {
  play(() => {
    (foreman, newcomer, _) = (signed_in("foreman"), joined("mal"), invited("bo"))
    expect change_role(newcomer, listed(foreman, "mal"), :apprentice) fails e
      and e.kind is :forbidden
    expect change_role(foreman, listed(foreman, "bo"), :newcomer) fails e
      and e.message == "To shut someone out, disable their account."
  })
}

test "on a phone, a second tap on the same spot doesn't let in the next newcomer" {
  set_time_limit(3m)
  play(() => {
    (foreman, _, mallory) = (signed_in("foreman"), joined("Nina"), joined("Mallory"))
    (phone, button) = (foreman.open_tab("/people"), "Let nina@example.com in as apprentice")
    phone.resize(390, 800)
    (spot, page) = (phone.bounding_box(button), phone.bounding_box(css("html")))
    phone.tap(button)
    expect listed(foreman, "Nina").access.role is :newcomer
    expect ["Nina", "nina@example.com", "apprentice"].all(it => question(phone).contains(it))
    phone.tap("Cancel")
    expect waiting(phone) == ["nina@example.com", "mallory@example.com"]

    phone.tap(button)
    phone.tap("Let in")
    wait(600ms)
    (x, y) = (spot.x + spot.width / 2.0 - page.x, spot.y + spot.height / 2.0 - page.y)
    phone.finger_down(css("html"), x, y)
    phone.finger_up()
    expect question(phone).contains("mallory@example.com")
    expect listed(foreman, "Nina").access.role is :apprentice
    expect mallory.send(Server.skills.list()) fails e and e.kind is :forbidden

    phone.tap("Cancel")
    phone.tap("Turn away mallory@example.com")
    expect ["Mallory", "mallory@example.com"].all(it => question(phone).contains(it))
    expect listed(foreman, "Mallory").access.status is :active
  })
}

test "if another foreman decides first, an open question lets in nobody else" {
  set_time_limit(3m)
  play(() => {
    (foreman, _, _) = (signed_in("foreman"), joined("Nina"), joined("Mallory"))
    tab = foreman.open_tab("/people")
    tab.click("Let nina@example.com in as apprentice")
    change_disabled(foreman, listed(foreman, "Nina"), true)
    before = foreman.send(Server.people.list())
    wait(each(0s, 5s))  // The page may or may not have heard of it.
    if not question(tab).is_empty() { tab.click("Let in") }
    expect foreman.send(Server.people.list()) == before
  })
}

test "someone who was turned away and is then let in stays disabled until they're enabled" {
  play(() => {
    (foreman, _) = (signed_in("foreman"), joined("Udo"))
    tab = foreman.open_tab("/people")
    tab.click("Turn away udo@example.com")
    tab.click("Turn away")
    tab.click("Account of Udo")
    tab.click("Make veteran")
    expect tab.is_visible("Let Udo in as veteran?")
    expect question(tab).contains("They'll see the whole workshop once their account is enabled.")
    tab.click("Let in")
    expect listed(foreman, "Udo").access == Access { role: :veteran, status: :disabled }
    expect anonymous().send(Server.account.sign_in("udo@example.com", "a-password")) fails _

    tab.click("Account of Udo")
    tab.click("Enable account")
    expect signed_in("Udo").send(Server.account.me()).role is :veteran
  })
}

test "a newcomer may have any name, but is only let in under a free one" {
  play(() => {
    (shop, nina) = (workshop.set_up(), joined("Nina"))
    own = nina.open_tab("/account")
    own.type("Your name", "GRETA")
    own.click("Save name")
    expect own.is_visible("Your name has been saved.")

    office = shop.foreman.open_tab("/people")
    office.click("Let nina@example.com in as apprentice")
    office.click("Let in")
    expect office.has_text(css("body"), "{taken} Rename one of them first.")
    expect office.texts(css(".newcomers small")) == ["nina@example.com"]
    office.click("Rename nina@example.com")
    office.type("Their name", "Greta Lang")
    office.click("Save name")
    office.click("Let nina@example.com in as apprentice")
    office.click("Let in")
    expect nina.send(Server.account.me()) == Me { name: "Greta Lang", role: :apprentice }
    expect nina.send(Server.account.rename(Edit.of("Greta Lang", "Nina"))) fails e
      and e.kind is :forbidden
  })
}

// ## Every control that a newcomer has
// These are found on the screen, so one that's added later is tried too.

// Presses one of Nina's buttons, or one item in the menu of Udo, who has been turned away. Returns
// whose it was.
fn press_any_control(tab: BrowserTab) -> Text {
  if each(true, false) {
    buttons = ".newcomers li:nth-child(2) button"
    tab.click(css("{buttons}:nth-of-type({each(1..=tab.count(css(buttons)))})"))
    return "Nina"
  }

  tab.click("Account of Udo")
  tab.click(css("[role=menuitem]", text: each(tab.texts(css("[role=menuitem]")))))
  "Udo"
}

// Who has been let in or turned away between the two lists.
fn decided(before: [Person], after: [Person]) -> List<Person> {
  after.filter(now => before.any(was => {
    was.id == now.id
      and was.access != now.access
      and (was.access.role != now.access.role or now.access.status is :disabled)
  }))
}

test "nobody is let in or turned away until a foreman confirms it, for that very person" {
  set_time_limit(5m)
  play(() => {
    foreman = signed_in("foreman")
    for name in ["Ida", "Nina", "Mallory", "Udo"] { _ = joined(name) }
    change_disabled(foreman, listed(foreman, "Udo"), true)
    (tab, at_first) = (foreman.open_tab("/people"), foreman.send(Server.people.list()))
    name = press_any_control(tab)
    expect decided(at_first, foreman.send(Server.people.list())) == []
    asked = question(tab)
    if asked.is_empty() or asked.starts_with("Rename") { return }

    // The rows move up under the question.
    change_role(foreman, listed(foreman, "Ida"), :veteran)
    wait(5s)
    before = foreman.send(Server.people.list())
    if each(true, false) {
      tab.click("Cancel")
      expect foreman.send(Server.people.list()) == before
      return
    }

    tab.click(css("dialog[open] button:last-child"))
    person = listed(foreman, name)
    expect decided(before, foreman.send(Server.people.list())) == [copy person]
    expect asked.contains(name) and asked.contains(person.email)
    for role in [Role.apprentice, Role.veteran, Role.foreman] {
      expect asked.contains(role.name) == (person.access.role == role)
    }
  })
}

// Letting newcomers in, and turning them away.
import test_tabs { BrowserTab, css }
import server/scenarios
import server/scenarios { wait }
import ./account { joined, signed_in }
import ./main { play }
import ./people { listed }
import ./skills

with scenarios, test_tabs

fn question(tab: BrowserTab) -> Text { tab.texts(css("dialog[open]")).join("") }

fn waiting(tab: BrowserTab) -> List<Text> { tab.texts(css(".newcomers small")) }

test "on a phone, a second tap on the same spot doesn't let in the next newcomer" {
  set_time_limit(3m)
  play(() => {
    (foreman, _, mallory) = (signed_in("foreman"), joined("Nina"), joined("Mallory"))
    (phone, button) = (foreman.open_tab("/people"), "Let nina@example.com in as apprentice")
    phone.resize(390, 800)
    (spot, page) = (phone.bounding_box(button), phone.bounding_box(css("html")))
    phone.tap(button)
    expect listed(foreman, "Nina").access.role is :newcomer
    expect ["Nina", "nina@example.com", "apprentice"].all(it => question(phone).contains(it))
    phone.tap("Cancel")
    expect waiting(phone) == ["nina@example.com", "mallory@example.com"]

    phone.tap(button)
    phone.tap("Let in")
    wait(600ms)
    (x, y) = (spot.x + spot.width / 2.0 - page.x, spot.y + spot.height / 2.0 - page.y)
    phone.finger_down(css("html"), x, y)
    phone.finger_up()
    expect question(phone).contains("mallory@example.com")
    expect listed(foreman, "Nina").access.role is :apprentice
    expect mallory.send(Server.skills.list()) fails e and e.kind is :forbidden

    phone.tap("Cancel")
    phone.tap("Turn away mallory@example.com")
    expect ["Mallory", "mallory@example.com"].all(it => question(phone).contains(it))
    expect listed(foreman, "Mallory").access.status is :active
  })
}

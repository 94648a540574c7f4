// Someone who hasn't joined counts toward a deadline, so the screens have to say who they are.
import test_tabs { BrowserTab, css }
import server/scenarios
import server/scenarios { anonymous, becomes_true, checkpoint }
import ./account { mailed_code }
import ./careers { set_career }
import ./main { play }
import ./reset
import ./workshop
import ./people

with scenarios, test_tabs

const mark = "Hasn't joined yet"

// The skills' people on the screen, and whether each is marked.
fn holders(tab: BrowserTab) -> List<(Text, Bool)> {
  tab.texts(css(".holders li > div")).map(text => (Text(text.first_bytes(4)), text.contains(mark)))
}

test "Karl lifts a deadline, but is marked and named until he has joined" {
  play(() => {
    shop = workshop.set_up()
    id = workshop.ask(shop.ann, shop.centering, "Wobble?")
    timeline = shop.ann.open_tab("/timeline")
    expect timeline.texts(css("#leaves-2027-03-11 .questions a")) == ["Wobble?"]

    since = checkpoint()
    for name in ["Karl", "Ida", "Jens"] {
      shop.foreman.send(Server.people.invite(name, "{name.lower_ascii()}@example.com", :veteran))
    }

    set_career(shop.foreman, "Karl", [copy shop.centering])
    set_career(shop.foreman, "Ida", [])
    set_career(shop.foreman, "Jens", [copy shop.centering], "2027-02-28")
    timeline.reload()
    counts = css(".stats dd, .departures h2")
    expected: List<Text> = [
      "1",
      "0",
      "0",
      "1",
      "Losing Otto would strand nothing",
      "Losing Greta would strand nothing",
    ]
    expect timeline.texts(counts) == expected
    expect timeline.texts(css(".invitees li")) == ["Karl has Centering"]
    expect timeline.has_text(css(".invitees"), "These counts rely on")

    tabs = ["/questions/{id}", "/ask?skill={shop.centering}", "/skills"].map(
      path => shop.ann.open_tab(path)
    )
    expect tabs[0].texts(css(".cover .deadline")) == ["No deadline"]
    for tab in tabs {
      expect holders(tab).has(("Otto", false))
      expect holders(tab).filter(it => it.1) == [("Karl", true)]
    }

    anonymous().send(Server.reset.set_password(mailed_code("karl", since), "a-password"))
    for tab in tabs {
      expect becomes_true(15s, () => holders(tab).has(("Karl", false)))
    }

    expect becomes_true(15s, () => timeline.count(css(".invitees")) == 0)
    expect timeline.texts(counts) == expected
  })
}

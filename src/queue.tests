import test_tabs { css }
import server/scenarios
import server/scenarios { becomes_true }
import ./careers { set_career }
import ./main { play }
import ./people { invited }
import ./workshop
import ./workshop { Workshop }

with scenarios

// Otto's skills are polishing, which lasts until Greta goes, and centering, which goes with him.
fn with_questions() -> Workshop {
  shop = workshop.set_up()
  _ = workshop.ask(shop.ann, shop.polishing, "Pitch?")
  _ = workshop.ask(shop.ann, shop.cementing, "Bubbles?")
  workshop.settle(shop.bo, shop.otto, workshop.ask(shop.bo, shop.centering, "Chuck?"), "Brass.")
  _ = workshop.answer(shop.otto, workshop.ask(shop.bo, shop.centering, "Wobble?"), "Tap it.")
  clamp = workshop.ask(shop.ann, shop.centering, "Clamp?")
  workshop.try_out(shop.ann, clamp, workshop.answer(shop.otto, clamp, "Tighter."), :partly)
  shop
}

test "a queue has the open questions in someone's skills, with the most pressing on top"
    with test_tabs {
  play(() => {
    tab = with_questions().otto.open_tab("/")
    expect tab.texts(css(".questions a")) == ["Wobble?", "Clamp?", "Pitch?"]
    expect tab.texts(css(".deadline")) == ["10 days left", "10 days left", "3 months left"]
    expect tab.texts(css(".stage"))
      == ["To try at the bench", "Needs another answer", "No answer yet"]
    expect tab.count(css(".questions b")) == 2 and tab.texts(css("nav .count")) == ["2"]
    expect tab.texts(css(".stats dd")) == [
      "2",
      "of 3 open in your skills",
      "Mar 11, 2027",
      "in 10 days",
      "2",
      "unless they're settled first",
    ]

    tab.click("Only those that need an answer")
    expect tab.texts(css(".questions a")) == ["Clamp?", "Pitch?"]
  })
}

test "an open queue is reordered when the foreman finds a successor" with test_tabs {
  play(() => {
    shop = with_questions()
    tab = shop.otto.open_tab("/queue")
    set_career(shop.foreman, "Bo", [shop.centering])
    expect becomes_true(
      15s,
      () => tab.texts(css(".questions a")) == ["Pitch?", "Wobble?", "Clamp?"],
    )
    expect tab.texts(css(".stats dd"))[4] == "0"
    expect shop.bo.open_tab("/mine").is_visible("My queue")
    expect not shop.ann.open_tab("/mine").is_visible("My queue")
  })
}

test "the queue of someone who has left, or has no skills, says why it's empty" with test_tabs {
  play(() => {
    shop = with_questions()
    set_career(shop.foreman, "Otto", [shop.centering], "2027-02-28")
    expect shop.otto.send(Server.queue.mine()).questions.is_empty()
    expect shop.otto.open_tab("/").has_text(css("main"), "Your last day was Feb 28, 2027.")
    expect invited("Karl", :veteran).0
      .open_tab("/")
      .has_text(css("main"), "hasn't recorded your skills")
  })
}

test "an apprentice's questions are grouped by whose turn it is" with test_tabs {
  play(() => {
    shop = with_questions()
    _ = workshop.ask(shop.bo, shop.polishing, "Rouge?")
    tab = shop.bo.open_tab("/")
    expect tab.texts(css(".group h2, .questions a"))
      == ["Your turn", "Wobble?", "Waiting for an answer", "Rouge?", "Closed", "Chuck?"]
    expect tab.texts(css("nav .count")) == ["1"]
  })
}

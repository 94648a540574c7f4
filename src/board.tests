import test_tabs { BrowserTab, css }
import server/scenarios
import server/scenarios { becomes_true }
import ./main { play }
import ./questions
import ./questions { Wording }
import ./workshop

with scenarios

fn titles(tab: BrowserTab) -> List<Text> { tab.texts(css("a.row-link")) }

test "the board has the most pressing first, and can be sorted, searched and filtered"
    with test_tabs {
  play(() => {
    shop = workshop.set_up()
    workshop.settle(shop.bo, shop.otto, workshop.ask(shop.bo, shop.centering, "Chuck?"), "Brass.")
    _ = workshop.ask(shop.ann, shop.polishing, "Pitch?")
    haze = Wording { skill_id: shop.cementing, title: "Haze?", details: "In the Köhler doublet." }
    _ = shop.ann.send(Server.questions.ask(haze))
    _ = workshop.ask(shop.bo, shop.centering, "Wobble?")

    tab = shop.greta.open_tab("/questions")
    expect titles(tab) == ["Wobble?", "Pitch?", "Haze?", "Chuck?"]
    expect tab.texts(css(".deadline")) == ["10 days left", "3 months left", "3 months left"]
    tab.click(css("th button", text: "Question"))
    expect titles(tab) == ["Chuck?", "Haze?", "Pitch?", "Wobble?"]
    tab.type(css("input[type=search]"), "kohler ann")
    expect becomes_true(5s, () => titles(tab) == ["Haze?"])

    centering = Query {}.with_filter("skill", shop.centering, true)
    expect shop.ann.send(Server.board.page(centering)).rows.map(it => it.title)
      == ["Wobble?", "Chuck?"]
    accepted = centering.with_filter("stage", "accepted", true)
    expect shop.ann.send(Server.board.page(accepted)).rows.map(it => it.title) == ["Chuck?"]
  })
}

test "the board is sorted by skill, by when it was asked, by stage, and by deadline in reverse"
    with test_tabs {
  play(() => {
    shop = workshop.set_up()
    pitch = workshop.ask(shop.ann, shop.polishing, "Pitch?")
    _ = workshop.ask(shop.ann, shop.centering, "Wobble?")
    _ = workshop.answer(shop.greta, workshop.ask(shop.ann, shop.cementing, "Haze?"), "Clean it.")
    workshop.settle(shop.ann, shop.greta, pitch, "Warm it.")

    tab = shop.bo.open_tab("/questions")
    for (column, expected) in [
      ("Skill", ["Haze?", "Wobble?", "Pitch?"]),
      ("Asked", ["Pitch?", "Wobble?", "Haze?"]),
      ("Stage", ["Wobble?", "Haze?", "Pitch?"]),
      ("Deadline", ["Wobble?", "Haze?", "Pitch?"]),
      ("Deadline", ["Pitch?", "Haze?", "Wobble?"]),  // A second press reverses it.
    ] {
      tab.click(css("th button", text: column))
      expect titles(tab) == expected.map(it => Text(it))
    }
  })
}

test "the second page starts where the first one ends" {
  play(() => {
    shop = workshop.set_up()
    for number in 1..=27 { _ = workshop.ask(shop.ann, shop.polishing, "{number}") }
    second = shop.ann.send(Server.board.page(Query { page: 2, page_size: 25 }))
    expect second.total == 27 and second.rows.map(it => it.title) == ["26", "27"]
  })
}

test "an empty board says so" with test_tabs {
  play(() => {
    expect workshop.set_up().ann.open_tab("/questions").is_visible("Nobody has asked anything yet.")
  })
}

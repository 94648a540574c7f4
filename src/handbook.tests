import calls { Seen }
import test_tabs { css }
import server/scenarios
import server/scenarios { TestClient, becomes_true, wait }
import ./answers { Advice }
import ./bench { TrialReport }
import ./calendar
import ./main { play }
import ./questions { Wording }
import ./remarks
import ./workshop

with scenarios

test "the handbook has just the accepted answers, by skill, and can be searched" with test_tabs {
  play(() => {
    shop = workshop.set_up()
    tab = shop.bo.open_tab("/handbook")
    expect tab.is_visible("No answer has been accepted here yet.")

    pitch = workshop.ask(shop.ann, shop.polishing, "Pitch?")
    _ = workshop.answer(shop.otto, pitch, "Add beeswax.")
    workshop.settle(shop.ann, shop.greta, pitch, "Warm it.")
    workshop.settle(shop.bo, shop.otto, workshop.ask(shop.bo, shop.centering, "Wobble?"), "Tap it.")
    _ = workshop.answer(shop.greta, workshop.ask(shop.ann, shop.cementing, "Haze?"), "Warm it.")
    tab.reload()
    expect tab.texts(css(".handbook :is(h2, h3, .prose)"))
      == ["Centering", "Wobble?", "Tap it.", "Polishing", "Pitch?", "Warm it."]
    expect tab.texts(css(".credit"))[1]
      == "From Greta. It worked for Ann on Mar 1, 2027. “On a crown blank.”"

    tab.type("Search the handbook", "WARM")
    expect becomes_true(5s, () => tab.texts(css(".entry h3")) == ["Pitch?"])
    tab.type("Skill", "Centering")
    expect becomes_true(5s, () => tab.is_visible("Nothing matches that search."))
  })
}

test "an entry is found by its skill, its bench note and its asker" {
  play(() => {
    shop = workshop.set_up()
    id = workshop.ask(shop.bo, shop.cementing, "Last speck of air?")
    answer = workshop.answer(shop.greta, id, "Warm the glass.")
    report = TrialReport { outcome: :worked, note: "Used a fingernail" }
    shop.bo.send(
      Server.bench.record_trial(answer, Seen.of(Advice { steps: "Warm the glass." }), report)
    )
    shop.bo.send(Server.bench.accept(answer))
    for search in ["cementing", "FINGERNAIL", "bo", "cementing warm fingernail"] {
      found = shop.ann.send(Server.handbook.page("", search, 1)).entries
      expect (search, found.map(it => it.question_id)) == (search, [copy id].list())
    }

    expect shop.ann.send(Server.handbook.page("", "polishing fingernail", 1)).entries.is_empty()
  })
}

// The words on the handbook's screen for one skill, without their punctuation.
fn shown_words(reader: TestClient, skill_id: Str) -> List<Text> {
  shown = reader.open_tab("/handbook?skill={skill_id}").texts(css(".handbook :is(h2, h3, p)"))
  shown.join(" ").words().list().map(word => {
    word.bytes.filter(c => c is 'a'..='z' | 'A'..='Z').utf8_lossy()
  })
}

// The two entries have only the screen's own wording in common, so the rest is what people wrote.
test "each word that's shown for just one entry finds that entry" with test_tabs {
  play(() => {
    shop = workshop.set_up()
    workshop.settle(shop.bo, shop.otto, workshop.ask(shop.bo, shop.centering, "Wobble?"), "Tap.")
    wording = Wording { skill_id: shop.cementing, title: "Bubbles?", details: "Doublet" }
    advice = Advice { steps: "Warm slowly.", feel: "Honey", offers_to_show: true }
    id = shop.ann.send(Server.questions.ask(wording))
    answer = shop.greta.send(Server.answers.give(id, Seen.of(wording), advice))
    report = TrialReport { outcome: :worked, note: "Fingernail" }
    shop.ann.send(Server.bench.record_trial(answer, Seen.of(advice), report))
    shop.ann.send(Server.bench.accept(answer))

    common = shown_words(shop.bo, shop.centering)
    words = shown_words(shop.bo, shop.cementing).filter(word => not common.has(word))
    expect words.size >= 8
    missed = words.filter(word => {
      shop.bo.send(Server.handbook.page("", word, 1)).entries.map(it => it.title) != ["Bubbles?"]
    })

    expect missed == []
  })
}

test "an answer, a remark and a try each show the day that they were written on" with test_tabs {
  play(() => {
    shop = workshop.set_up()
    id = workshop.ask(shop.ann, shop.polishing, "Pitch?")
    wait(24h)
    answer = workshop.answer(shop.greta, id, "Warm it.")
    wait(24h)
    shop.bo.send(Server.remarks.add(id, "Mine does that too."))
    wait(48h)
    workshop.try_out(shop.ann, id, answer, :worked)
    wait(24h)
    shop.ann.send(Server.bench.accept(answer))

    thread = workshop.thread(shop.bo, id)
    given = thread.answers[0]
    moments = [
      thread.asked_at,
      given.written_at,
      thread.remarks[0].written_at,
      given.trials[0].tried_at,
    ]
    expect moments.map(it => "{calendar.date_at(it)}")
      == ["2027-03-01", "2027-03-02", "2027-03-03", "2027-03-05"]
    tab = shop.bo.open_tab("/questions/{id}")
    expect tab.texts(css(".answer header small, .trials small, .remark small"))
      == ["4 days ago", "Mar 5, 2027", "Bo · 3 days ago"]
    tab.visit("/handbook")
    expect tab.texts(css(".credit"))
      == ["From Greta. It worked for Ann on Mar 5, 2027. “On a crown blank.”"]
  })
}

test "a long handbook has pages, and a page past the end is the last" {
  play(() => {
    shop = workshop.set_up()
    for number in 10..=35 {
      id = workshop.ask(shop.ann, shop.polishing, "{number}")
      workshop.settle(shop.ann, shop.greta, id, "Warm it.")
    }

    expect shop.bo.send(Server.handbook.page("", "", -1)).entries.size == 25
    last = shop.bo.send(Server.handbook.page("", "", Int.max_value()))
    expect last.entries.map(it => it.title) == ["35"] and last.number == 2 and last.page_count == 2
  })
}

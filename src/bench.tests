import calls { Edit }
import tasks
import test_tabs { css }
import server/scenarios
import server/scenarios { kill, start }
import ./careers { set_career }
import ./main { play }
import ./people { change_role, listed }
import ./workshop
import ./workshop { Workshop }

with scenarios

// Ann asks, and Greta answers. Returns the ids of the question and the answer.
fn answered(shop: Workshop) -> (Text, Text) {
  question = workshop.ask(shop.ann, shop.polishing, "Pitch?")
  (copy question, workshop.answer(shop.greta, question, "Warm it."))
}

test "an apprentice tries an answer until it works, and then accepts it" with test_tabs {
  play(() => {
    shop = workshop.set_up()
    tab = shop.ann.open_tab("/questions/{answered(shop).0}")
    expect not tab.is_visible("Accept this answer")

    tab.click("I've tried it")
    tab.click("It didn't work")
    tab.click("Record this try")
    expect tab.is_visible("Say what happened, so that they can help.")
    tab.type("What happened", "It still chips.")
    tab.click("Record this try")
    expect not tab.is_visible("Accept this answer")

    tab.click("I've tried it again")
    tab.click("It worked")
    tab.click("Record this try")
    tab.click("Accept this answer")
    tab.click("Accept")
    expect tab.texts(css(".trials strong")) == ["It didn't work", "It worked"]
    expect tab.texts(css(".trials p")) == ["It still chips."]
    expect tab.count(css(".answer.accepted")) == 1 and not tab.is_visible("I've tried it again")
  })
}

test "nobody but the asker records a try or accepts, even once it has worked" with test_tabs {
  play(() => {
    shop = workshop.set_up()
    (question, answer) = answered(shop)
    workshop.try_out(shop.ann, question, answer, :worked)
    for other in [copy shop.bo, copy shop.greta, copy shop.foreman] {
      expect workshop.try_out(other, question, answer, :worked) fails e
        and e.message == "Only the apprentice who asked can record a try."
      expect other.send(Server.bench.accept(answer)) fails e
        and e.message == "Only the apprentice who asked can accept an answer."
      expect other.open_tab("/questions/{question}").count(css(".bench button")) == 0
    }
  })
}

test "an answer is only accepted if its own latest try worked" {
  play(() => {
    shop = workshop.set_up()
    (question, answer) = answered(shop)
    other_answer = workshop.answer(shop.otto, question, "Add beeswax.")
    workshop.try_out(shop.ann, question, other_answer, :worked)
    accepting = Server.bench.accept(answer)
    expect shop.ann.send(accepting) fails e and e.message == "Try it at the bench first."

    workshop.try_out(shop.ann, question, answer, :worked)
    workshop.try_out(shop.ann, question, answer, each(Outcome.partly, Outcome.failed))
    expect shop.ann.send(accepting) fails e and e.message.starts_with("Your latest try didn't work")
  })
}

test "an answer that's revised while its try is being written isn't marked as tried"
    with test_tabs {
  play(() => {
    shop = workshop.set_up()
    (question, answer) = answered(shop)
    tab = shop.ann.open_tab("/questions/{question}")
    tab.click("I've tried it")
    tab.click("It worked")
    change = Edit.of(Advice { steps: "Warm it." }, Advice { steps: "Chill it." })
    _ = shop.greta.send(Server.answers.revise(answer, change))
    tab.click("Record this try")
    expect tab.has_text(css("body"), "changed since")
    expect workshop.thread(shop.ann, question).answers[0].trials.is_empty()
    expect tab.has_text(css(".answer header"), "edited")
  })
}

test "of a revision and a try that race, only one is saved" {
  play(() => {
    simulate(only: [], () => {
      shop = workshop.set_up()
      (question, answer) = answered(shop)
      advice = Advice { steps: "Warm it." }
      revising = Server.answers.revise(answer, Edit.of(advice, Advice { steps: "Chill it." }))
      trying = Server.bench.record_trial(answer, Seen.of(advice), TrialReport { outcome: :worked })
      replies = tasks.map_index(2, i => {
        if i == 0 { shop.greta.post_call(revising) } else { shop.ann.post_call(trying) }
      })

      expect replies.count(reply => reply.status() == 200) == 1
      shown = copy workshop.thread(shop.ann, question).answers[0]
      expect (shown.advice == advice) == (shown.trials.size == 1)
    })
  })
}

test "of two answers that are accepted at once, one is, and it outlasts a restart" {
  play(() => {
    simulate(only: [], () => {
      shop = workshop.set_up()
      (question, first) = answered(shop)
      both = [first, workshop.answer(shop.otto, question, "Add beeswax.")]
      for answer in both { workshop.try_out(shop.ann, question, answer, :worked) }
      replies = tasks.map_index(2, i => shop.ann.post_call(Server.bench.accept(both[i])))
      kill()
      start([])
      accepted = workshop.thread(shop.ann, question).answers.map(answer => answer.is_accepted)
      expect accepted == replies.map(reply => reply.status() == 200)
      expect accepted[0] != accepted[1]
    })
  })
}

test "a closed question takes no more answers or tries" {
  play(() => {
    shop = workshop.set_up()
    (question, answer) = answered(shop)
    workshop.settle(shop.ann, shop.otto, question, "Add beeswax.")
    closed = "An answer has already been accepted, so this question is closed."
    expect workshop.answer(shop.greta, question, "Also…") fails e and e.message == closed
    expect workshop.try_out(shop.ann, question, answer, :worked) fails e and e.message == closed
  })
}

test "an answer can still be tried and accepted after its author has left" {
  play(() => {
    shop = workshop.set_up()
    question = workshop.ask(shop.ann, shop.centering, "Wobble?")
    answer = workshop.answer(shop.otto, question, "Tap the edge.")
    set_career(shop.foreman, "Otto", [shop.centering], "2027-02-26")
    workshop.try_out(shop.ann, question, answer, :worked)
    shop.ann.send(Server.bench.accept(answer))
    expect workshop.thread(shop.bo, question).stage is :accepted
  })
}

test "an asker who is made a veteran asks no more, but still tries and accepts" with test_tabs {
  play(() => {
    shop = workshop.set_up()
    _ = answered(shop)
    change_role(shop.foreman, listed(shop.foreman, "Ann"), :veteran)
    expect workshop.ask(shop.ann, shop.polishing, "Rouge?") fails e
      and e.message == "Only an apprentice can ask a question."

    (tab, link) = (shop.ann.open_tab("/"), "nav a[href='/mine']")
    expect tab.texts(css("{link} span")) == ["My questions", "1"]
    tab.click(css(link))
    tab.click("Pitch?")
    tab.click("I've tried it")
    tab.click("It worked")
    tab.click("Record this try")
    tab.click("Accept this answer")
    tab.click("Accept")
    tab.click("Handbook")
    expect tab.texts(css(".entry h3")) == ["Pitch?"] and tab.count(css(link)) == 0
  })
}

import test_tabs { css }
import server/scenarios
import server/scenarios { kill, start, wait }
import ./answers
import ./answers { Advice }
import ./bench
import ./careers { set_career }
import ./main { play }
import ./queue
import ./remarks
import ./skills { add_skill }
import ./timeline
import ./workshop
import ./workshop { Workshop }

with scenarios

test "an apprentice sees who could answer, and asks" with test_tabs {
  play(() => {
    tab = workshop.set_up().ann.open_tab("/")
    expect tab.has_text(css("main"), "You haven't asked anything yet.")
    tab.click("Ask a question")
    tab.type("Your question", "How soft should the pitch be?")
    tab.type("What you've tried, and what happened", "It chips.")
    tab.click("Ask")
    expect tab.is_visible("Choose the skill that it's about.")

    tab.type("Skill", "Polishing (3 months left)")
    expect tab.is_visible("After Jun 30, 2027, nobody is left to answer.")
    tab.click("Ask")
    expect tab.texts(css("h1")) == ["How soft should the pitch be?"] and tab.is_visible("It chips.")
    expect tab.texts(css(".holders div")) == ["Otto until Mar 11, 2027", "Greta until Jun 30, 2027"]
  })
}

test "asking from a skill's card chooses that skill" with test_tabs {
  play(() => {
    shop = workshop.set_up()
    tab = shop.ann.open_tab("/skills")
    tab.click("Ask about Centering")
    expect tab.value("Skill") == shop.centering and tab.is_visible("10 days left")
  })
}

test "an apprentice's list has just their questions, with the most pressing first" with test_tabs {
  play(() => {
    shop = workshop.set_up()
    _ = workshop.ask(shop.ann, shop.polishing, "Pitch?")
    _ = workshop.ask(shop.bo, shop.centering, "Bell clamp?")
    _ = workshop.ask(shop.ann, shop.centering, "Wobble?")
    _ = workshop.ask(shop.ann, add_skill(shop.foreman, "Etching"), "Acid?")
    tab = shop.ann.open_tab("/mine")
    expect tab.texts(css(".questions a")) == ["Acid?", "Wobble?", "Pitch?"]
    expect tab.texts(css(".deadline")) == ["Stranded", "10 days left", "3 months left"]
  })
}

test "a question's badge is red up to 45 days, and amber up to 183" with test_tabs {
  play(() => {
    shop = workshop.set_up()
    id = workshop.ask(shop.ann, shop.centering, "Wobble?")
    for (last_day, time_left, tone) in [
      ("2027-04-15", "45 days left", "danger"),
      ("2027-04-16", "46 days left", "warning"),
      ("2027-08-31", "6 months left", "warning"),
      ("2027-09-01", "6 months left", "calm"),
    ] {
      set_career(shop.foreman, "Otto", [shop.polishing, shop.centering], last_day)
      tab = shop.ann.open_tab("/questions/{id}")
      expect tab.texts(css(".deadline")) == [time_left]
      expect tab.attribute(css(".deadline"), "class") == "badge deadline {tone}"
    }
  })
}

test "only an apprentice asks, and only about a skill that's listed" with test_tabs {
  play(() => {
    shop = workshop.set_up()
    for other in [copy shop.greta, copy shop.foreman] {
      expect workshop.ask(other, shop.polishing, "Pitch?") fails e
        and e.message == "Only an apprentice can ask a question."
      expect other.open_tab("/ask").is_visible("Only an apprentice can ask a question.")
    }

    etching = add_skill(shop.foreman, "Etching")
    shop.foreman.send(Server.skills.remove(etching))
    expect workshop.ask(shop.ann, etching, "Acid?") fails e
      and e.message == "That skill has been removed."
  })
}

test "a skill that has been asked about can't be removed" {
  play(() => {
    shop = workshop.set_up()
    etching = add_skill(shop.foreman, "Etching")
    _ = workshop.ask(shop.ann, etching, "Acid?")
    expect shop.foreman.send(Server.skills.remove(etching)) fails e
      and e.message.starts_with("That skill can't be removed")
  })
}

test "a question is asked once, whatever the network does" with test_tabs {
  play(() => {
    shop = workshop.set_up()
    tab = shop.ann.open_tab("/ask?skill={shop.polishing}")
    tab.type("Your question", "Pitch?")
    tab.set_network(each(:lost_request(1), :lost_reply(1), :repeat(5s)))
    tab.click("Ask")
    wait(45s)
    expect shop.ann.send(Server.questions.mine()).size == 1
    expect tab.texts(css("h1")) == ["Pitch?"]
  })
}

test "a question is asked once, even if it's sent again after the server is killed" {
  play(() => {
    shop = workshop.set_up()
    same_call = shop.ann.with_header("idempotency-key", "k1")
    id = workshop.ask(same_call, shop.polishing, "Pitch?")
    kill()
    start([])
    expect workshop.ask(same_call, shop.polishing, "Pitch?") == id
    expect shop.ann.send(Server.questions.mine()).size == 1
  })
}

test "an apprentice moves their question to another skill, withdraws it and reopens it"
    with test_tabs {
  play(() => {
    shop = workshop.set_up()
    tab = shop.ann.open_tab("/questions/{workshop.ask(shop.ann, shop.cementing, "Wobble?")}")
    tab.click("Edit question")
    tab.type("Skill", "Centering (10 days left)")
    tab.click("Save")
    expect shop.otto.send(Server.queue.mine()).questions.size == 1

    tab.click("Withdraw question")
    tab.click("Withdraw")
    expect tab.is_visible("Ann withdrew this question.") and not tab.is_visible("Edit question")
    expect shop.otto.send(Server.queue.mine()).questions.is_empty()
    expect shop.otto.send(Server.timeline.get(none)).departures[0].strands.is_empty()

    tab.click("Reopen question")
    expect shop.otto.send(Server.queue.mine()).questions.size == 1
  })
}

test "only its asker rewords a question, and only until it's answered" {
  play(() => {
    shop = workshop.set_up()
    id = workshop.ask(shop.ann, shop.polishing, "Pitch?")
    was = workshop.thread(shop.ann, id).wording
    rewording = Server.questions.reword(id, Edit.of(was, Wording { ..was, title: "Rouge?" }))
    for other in [copy shop.bo, copy shop.greta, copy shop.foreman] {
      expect other.send(rewording) fails e
        and e.message.starts_with("Only the apprentice who asked")
    }

    _ = workshop.answer(shop.greta, id, "Warm it.")
    expect shop.ann.send(rewording) fails e and e.message.starts_with("It has been answered")
  })
}

test "a title is one line, though the details needn't be" {
  play(() => {
    shop = workshop.set_up()
    wording = Wording { skill_id: shop.polishing, title: "Pitch?", details: "a\nb" }
    id = shop.ann.send(Server.questions.ask(wording))
    for title in ["a\nb", "\u{0}"] {
      reason = "A title can't have a line break or a NUL character."
      expect workshop.ask(shop.ann, shop.polishing, title) fails e and e.message == reason
      expect workshop.reword(shop.ann, id, Wording { ..wording, title }) fails e
        and e.message == reason
    }

    expect shop.ann.send(Server.questions.mine()).size == 1
    expect workshop.thread(shop.ann, id).wording == wording
  })
}

test "an answer that was written for the old wording is held back, and isn't lost" with test_tabs {
  play(() => {
    shop = workshop.set_up()
    id = workshop.ask(shop.ann, shop.polishing, "Pitch?")
    tab = shop.greta.open_tab("/questions/{id}")
    tab.type("What to do", "Warm it.")
    was = workshop.thread(shop.ann, id).wording
    workshop.reword(shop.ann, id, Wording { ..was, title: "Rouge?" })
    tab.click("Send answer")
    expect tab.has_text(css("body"), "changed since") and tab.value("What to do") == "Warm it."
    expect workshop.thread(shop.ann, id).answers.is_empty()
    expect shop.greta.send(Server.answers.give(id, Seen.of(was), Advice {
      steps: "Warm it.",
    })) fails e and e.code == "changed_elsewhere"
  })
}

test "a foreman can withdraw someone's question, but nobody else can" {
  play(() => {
    shop = workshop.set_up()
    id = workshop.ask(shop.ann, shop.polishing, "Pitch?")
    answer = workshop.answer(shop.greta, id, "Warm it.")
    workshop.try_out(shop.ann, id, answer, :worked)
    other = if each(true, false) { copy shop.bo } else { copy shop.greta }
    expect workshop.withdraw(other, id) fails e and e.kind is :forbidden
    workshop.withdraw(shop.foreman, id)
    expect other.send(Server.questions.reopen(id)) fails e and e.kind is :forbidden

    withdrawn = "This question has been withdrawn."
    expect workshop.answer(shop.greta, id, "Also…") fails e and e.message == withdrawn
    expect shop.ann.send(Server.bench.accept(answer)) fails e and e.message == withdrawn
  })
}

test "a question isn't withdrawn past an answer that wasn't seen, or once one is accepted" {
  play(() => {
    shop = workshop.set_up()
    id = workshop.ask(shop.ann, shop.polishing, "Pitch?")
    unanswered = Seen.of(workshop.thread(shop.ann, id).standing)
    _ = workshop.answer(shop.greta, id, "Warm it.")
    expect shop.ann.send(Server.questions.withdraw(id, unanswered)) fails e
      and e.code == "changed_elsewhere"

    workshop.settle(shop.ann, shop.otto, id, "Add beeswax.")
    expect workshop.withdraw(shop.foreman, id) fails e and e.message.contains("is closed")
    expect shop.ann.send(Server.questions.reopen(id)) fails e and e.message.contains("is closed")
  })
}

// What can happen while a foreman is deciding whether to withdraw a question.
type Meanwhile =
  | nothing
  | other_question
  | new_title
  | new_details
  | new_skill
  | new_answer
  | revised_answer
  | new_try
  | new_remark

fn Meanwhile.happen(self, shop: Workshop, id: Str) {
  thread = workshop.thread(shop.ann, id)
  match self {
    :nothing => {}
    :other_question =>
      workshop.settle(shop.ann, shop.greta, workshop.ask(shop.ann, shop.polishing, "Rouge?"), "No.")
    :new_title => workshop.reword(shop.ann, id, Wording { ..thread.wording, title: "Rouge?" })
    :new_details =>
      workshop.reword(shop.ann, id, Wording { ..thread.wording, details: "It chips." })
    :new_skill =>
      workshop.reword(shop.ann, id, Wording { ..thread.wording, skill_id: shop.centering })
    :new_answer => _ = workshop.answer(shop.otto, id, "Add beeswax.")
    :revised_answer => {
      revision = Edit.of(thread.answers[0].advice, Advice { steps: "Chill it." })
      _ = shop.greta.send(Server.answers.revise(thread.answers[0].id, revision))
    }
    :new_try => workshop.try_out(shop.ann, id, thread.answers[0].id, :worked)
    :new_remark => shop.ann.send(Server.remarks.add(id, "I still need this."))
  }
}

test "a withdrawal is held back just if something was written on the question meanwhile"
    with test_tabs {
  play(() => {
    (shop, meanwhile) = (workshop.set_up(), each(Meanwhile.all))
    id = workshop.ask(shop.ann, shop.polishing, "Pitch?")
    if meanwhile is :revised_answer | :new_try { _ = workshop.answer(shop.greta, id, "Warm it.") }
    (tab, shown) = (shop.foreman.open_tab("/questions/{id}"), workshop.thread(shop.foreman, id))
    tab.click("Withdraw question")
    meanwhile.happen(shop, id)
    has_changed = workshop.thread(shop.foreman, id) != shown

    wait(each(0s, 5s))  // The page may or may not have heard of it.
    tab.click("Withdraw")
    expect workshop.thread(shop.ann, id).stage.is_open() == has_changed
    if not has_changed { return }

    expect tab.has_text(css("body"), "changed since")
    wait(1s)
    tab.click("Withdraw question")
    tab.click("Withdraw")
    expect workshop.thread(shop.ann, id).stage == :withdrawn
  })
}

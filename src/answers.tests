import test_tabs { css }
import server/scenarios
import server/scenarios { becomes_true, wait }
import ./account { signed_in }
import ./careers { set_career }
import ./main { play }
import ./workshop

with scenarios

test "a veteran answers and revises, and the apprentice's open screen follows" with test_tabs {
  play(() => {
    shop = workshop.set_up()
    address = "/questions/{workshop.ask(shop.ann, shop.polishing, "Pitch?")}"
    (ann, greta) = (shop.ann.open_tab(address), shop.greta.open_tab(address))
    expect not ann.is_visible("Send answer")

    greta.type("What to do", "Warm it.")
    greta.type("How to tell that it's right", "A thumbnail just marks it.")
    greta.click("Come and find me, and I'll show you")
    greta.click("Send answer")
    expect becomes_true(15s, () => ann.is_visible("Greta will show you at the bench."))
    expect ann.texts(css(".answer .prose")) == ["Warm it.", "A thumbnail just marks it."]
    expect greta.value("What to do") == "" and not ann.is_visible("Edit answer")

    greta.click("Edit answer")
    greta.type(css(".answer textarea[required]"), "Warm it slowly.")
    greta.click("Save answer")
    expect becomes_true(15s, () => ann.is_visible("Warm it slowly."))
  })
}

test "nobody answers without the skill, not even the foreman" {
  play(() => {
    shop = workshop.set_up()
    id = workshop.ask(shop.ann, shop.cementing, "Bubbles?")
    for other in [copy shop.otto, copy shop.foreman, copy shop.ann] {
      expect workshop.thread(other, id).allowed.all(action => action is not :answer)
      expect workshop.answer(other, id, "Press harder.") fails e
        and e.message == "Only someone who has this skill can answer."
    }
  })
}

test "an apprentice who has been recorded with a skill answers in it" {
  play(() => {
    shop = workshop.set_up()
    id = workshop.ask(shop.ann, shop.cementing, "Bubbles?")
    set_career(shop.foreman, "Bo", [shop.cementing])
    _ = workshop.answer(shop.bo, id, "Work them outward.")
    expect workshop.thread(shop.ann, id).cover.deadline == :open_ended
  })
}

test "a veteran answers until midnight in Germany on their last day, and not after" {
  play(() => {
    shop = workshop.set_up()
    set_career(shop.foreman, "Otto", [shop.centering], "2027-03-01")
    id = workshop.ask(shop.ann, shop.centering, "Wobble?")
    wait(13h + 50m)
    _ = workshop.answer(signed_in("Otto"), id, "Tap the edge.")
    expect not workshop.thread(signed_in("Ann"), id).cover.is_stranded

    wait(20m)
    expect workshop.answer(signed_in("Otto"), id, "One more thing.") fails e
      and e.message.starts_with("Your last day has passed.")
    thread = workshop.thread(signed_in("Ann"), id)
    expect thread.cover.is_stranded and not thread.answers[0].is_author_there
  })
}

test "only its author changes an answer" {
  play(() => {
    shop = workshop.set_up()
    id = workshop.answer(shop.greta, workshop.ask(shop.ann, shop.polishing, "Pitch?"), "Warm it.")
    change = Edit.of(Advice { steps: "Warm it." }, Advice { steps: "Chill it." })
    for other in [copy shop.otto, copy shop.foreman, copy shop.ann] {
      expect other.send(Server.answers.revise(id, change)) fails e
        and e.message == "Only its author can change an answer."
    }
  })
}

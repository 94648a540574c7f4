import test_tabs { css }
import server/scenarios
import ./attendance { record_came }
import ./bench
import ./browser { press }
import ./lessons { call_off, offer_on, type_times, unended, wait_until }
import ./main { play }
import ./queue
import ./workshop

with scenarios

test "a lesson is offered and booked from a question's screen, and isn't a try at the bench"
    with test_tabs {
  play(() => {
    shop = workshop.set_up()
    question = workshop.ask(shop.ann, shop.polishing, "Pitch?")
    answer = workshop.answer(shop.greta, question, "Warm it.")
    _ = offer_on(shop.greta, shop.cementing, "03-03")
    gretas = shop.greta.open_tab("/questions/{question}")
    expect gretas.is_visible("No lesson is to come.")
    gretas.click("Offer a lesson")
    type_times(gretas, "03-02")
    gretas.click("Offer")
    anns = shop.ann.open_tab("/questions/{question}")
    expect not anns.is_visible("Offer a lesson")
    press(anns, "Take a place")
    expect anns.texts(css(".lesson :is(h3, .when, .badge)"))
      == ["Polishing with Greta", "Tue, Mar 2, 2027, 14:00 to 15:00", "Your place", "1 place free"]

    gretas.close()
    anns.close()
    lesson = copy unended(shop.ann)[0].id
    wait_until("03-02", "15:00")
    record_came(shop.greta, lesson, ["Ann"])
    for veteran in [shop.greta, shop.otto] {
      expect veteran.send(Server.queue.mine()).questions.map(it => it.id) == [question]
    }

    expect shop.ann.send(Server.bench.accept(answer)) fails e
      and e.message == "Try it at the bench first."
    workshop.try_out(shop.ann, question, answer, :worked)
    shop.ann.send(Server.bench.accept(answer))
  })
}

test "a question lists no lesson that has started or is cancelled, and none once it's closed"
    with test_tabs {
  play(() => {
    shop = workshop.set_up()
    question = workshop.ask(shop.ann, shop.polishing, "Pitch?")
    [last, dropped, next, _] = ["03-05", "03-03", "03-02", "03-01"].map(date => {
      offer_on(shop.otto, shop.polishing, date)
    }) else never

    call_off(shop.otto, dropped)
    wait_until("03-01", "14:00")
    expect workshop.thread(shop.bo, question).lessons.map(it => it.id) == [next, last]

    workshop.withdraw(shop.ann, question)
    expect workshop.thread(shop.bo, question).lessons == []
    expect not shop.otto.open_tab("/questions/{question}").is_visible("Lessons in Polishing")
  })
}

// Taking a place in a lesson and giving it up, and lessons that clash.
import calls { Seen }
import tasks
import test_tabs { css }
import server/scenarios
import ./account { joined }
import ./browser { press }
import ./careers { set_career }
import ./lessons {
  call_off, give_up, learners, offer_on, shown, slot_on, book, unended, wait_until,
}
import ./main { play }
import ./workshop

with scenarios

test "of two who ask for the last place at once, one gets it, and can then give it up" {
  play(() => {
    shop = workshop.set_up()
    id = offer_on(shop.otto, shop.centering, "03-03", places: 1)
    (apprentices, names) = ([shop.ann, shop.bo], ["Ann", "Bo"])
    seen = Seen.of(slot_on("03-03"))
    replies = simulate(
      only: [],
      () => tasks.map_index(2, i => apprentices[i].post_call(Server.lessons.take_place(id, seen))),
    )

    first = replies.find_where(it => it.status() == 200) else never
    expect replies[1 - first].text_at("message") == "This lesson is full."
    expect learners(shop.otto, id) == [names[first]] and shown(shop.otto, id).free_places == 0
    expect give_up(apprentices[1 - first], id) fails e
      and e.message == "You have no place in this lesson."
    give_up(apprentices[first], id)
    book(apprentices[1 - first], id)
    expect learners(shop.otto, id) == [names[1 - first]]
  })
}

test "only an apprentice other than its teacher takes a place, and only one" {
  play(() => {
    (shop, newcomer) = (workshop.set_up(), joined("Mal"))
    set_career(shop.foreman, "Bo", [shop.centering])
    id = offer_on(shop.bo, shop.centering, "03-03")
    book(shop.ann, id)
    seen = Seen.of(slot_on("03-03"))
    for (person, refusal) in [
      (copy shop.greta, "Only an apprentice can take a place."),
      (copy shop.foreman, "Only an apprentice can take a place."),
      (copy shop.bo, "You're teaching this lesson."),
      (copy shop.ann, "You already have a place in this lesson."),
      (copy newcomer, "A foreman has to let you in first."),
    ] {
      expect person.send(Server.lessons.take_place(id, seen)) fails e and e.message == refusal
    }

    expect unended(newcomer) fails e and e.kind is :forbidden
    expect shop.ann.send(Server.lessons.take_place("missing", seen)) fails e
      and e.kind is :not_found
    expect learners(shop.greta, id) == ["Ann"]
  })
}

test "nobody is in two lessons at once, and a refusal names the one in the way" {
  play(() => {
    shop = workshop.set_up()
    in_the_way = "You're already in Otto's Centering lesson that day, from 09:00 to 10:00."
    centering = offer_on(shop.otto, shop.centering, "03-03", from: "09:00", to: "10:00")
    book(shop.ann, centering)
    expect offer_on(shop.otto, shop.polishing, "03-03", from: "09:30", to: "10:30") fails e
      and e.message == in_the_way
    _ = offer_on(shop.otto, shop.polishing, "03-03", from: "10:00", to: "11:00")
    cementing = offer_on(shop.greta, shop.cementing, "03-03", from: "09:30", to: "10:30")
    book(shop.bo, cementing)
    expect book(shop.ann, cementing) fails e and e.message == in_the_way
    expect unended(shop.bo).map(it => it.skill_name) == ["Centering", "Cementing", "Polishing"]

    expect call_off(shop.greta, centering) fails e and e.kind is :forbidden
    call_off(shop.foreman, centering)
    expect unended(shop.bo).map(it => it.cancelled) == [some("Cancelled by Foreman."), none, none]
    book(shop.ann, cementing)
  })
}

test "an apprentice who has a skill can't teach while learning, or learn while teaching" {
  play(() => {
    shop = workshop.set_up()
    book(shop.ann, offer_on(shop.otto, shop.centering, "03-03", from: "09:00", to: "10:00"))
    book(shop.ann, offer_on(shop.otto, shop.polishing, "03-03", from: "10:00", to: "11:00"))
    set_career(shop.foreman, "Ann", [shop.cementing])
    expect offer_on(shop.ann, shop.cementing, "03-03", from: "08:00", to: "09:01") fails e
      and e.message.contains("Otto's Centering")
    _ = offer_on(shop.ann, shop.cementing, "03-04")
    expect book(shop.ann, offer_on(shop.otto, shop.centering, "03-04")) fails e
      and e.message == "You're already in Ann's Cementing lesson that day, from 14:00 to 15:00."
  })
}

test "a lesson that's under way is still in the way" {
  play(() => {
    shop = workshop.set_up()
    book(shop.ann, offer_on(shop.otto, shop.centering, "03-01"))
    later = offer_on(shop.greta, shop.cementing, "03-01", from: "14:30")
    wait_until("03-01", "14:10")
    expect book(shop.ann, later) fails e and e.message.contains("Otto's Centering")
  })
}

test "someone who asks for two overlapping lessons at once gets one of them" {
  play(() => {
    shop = workshop.set_up()
    ids = [
      offer_on(shop.otto, shop.centering, "03-03"),
      offer_on(shop.greta, shop.cementing, "03-03"),
    ]
    seen = Seen.of(slot_on("03-03"))
    replies = simulate(
      only: [],
      () => tasks.map_index(2, i => shop.ann.post_call(Server.lessons.take_place(ids[i], seen))),
    )

    are_hers = ids.map(id => shown(shop.ann, id).is_learner)
    expect are_hers == replies.map(it => it.status() == 200) and are_hers[0] != are_hers[1]
  })
}

test "a place is taken and given up on the Lessons screen" with test_tabs {
  play(() => {
    shop = workshop.set_up()
    set_career(shop.foreman, "Ann", [], "2027-03-03")
    book(shop.bo, offer_on(shop.otto, shop.centering, "03-03"))
    for date in ["03-03", "03-04"] { _ = offer_on(shop.greta, shop.cementing, date) }
    (tab, first) =
      (shop.ann.open_tab("/lessons"), css(".lesson:first-child :is(.badge, .learners)"))
    expect tab.texts(css(".lesson footer > :not(.learners)"))
      == ["Take a place", "Take a place", "This is after your last day."]
    tab.click("Take a place in Centering with Otto, Wed, Mar 3, 2027, 14:00 to 15:00")
    expect tab.texts(first) == ["Your place", "Full", "Learners: Bo and Ann"]
    expect tab.texts(css(".own h3")) == ["Centering with Otto"]
    press(tab, "Take a place")
    expect tab.has_text(css("body"), "You're already in Otto's Centering lesson that day")
    press(tab, "Give up my place")
    expect tab.texts(first) == ["1 place free", "Learners: Bo"]
    set_career(shop.foreman, "Foreman", [], "2027-03-03")
    expect not shop.foreman.open_tab("/lessons").is_visible("This is after your last day.")
    expect shop.foreman.open_tab("/lessons").count(css("[aria-label^=Take]")) == 0
  })
}

test "someone who is beaten to the last place is told that it's full" with test_tabs {
  play(() => {
    shop = workshop.set_up()
    id = offer_on(shop.otto, shop.centering, "03-03", places: 1)
    tab = shop.ann.open_tab("/lessons")
    tab.set_network(:late_request(5s))
    press(tab, "Take a place")
    book(shop.bo, id)
    scenarios.wait(7s)
    expect tab.has_text(css("body"), "This lesson is full.")
  })
}

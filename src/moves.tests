// Moving a lesson to another day or time.
import calls { Edit, Seen }
import tasks
import test_tabs { BrowserTab, css }
import server/scenarios
import server/scenarios { kill, start, wait }
import ./attendance { record_came }
import ./browser { press }
import ./careers { CareerDetails, set_career }
import ./deadlines { day }
import ./lessons {
  Arrangement, book, call_off, give_up, learners, move_to, offer_on, shown, slot_on, timing,
  type_times, unended, wait_until,
}
import ./main { play }
import ./people { listed }
import ./schedule { Fallout, Slot }
import ./timeline
import ./workshop
import ./workshop { Workshop }

with scenarios

// Otto's lesson is on March 3 from 14:00 to 15:00, and Ann has one of its two places.
fn set_up() -> (Workshop, Text) {
  shop = workshop.set_up()
  id = offer_on(shop.otto, shop.centering, "03-03", note: "Bench 4")
  book(shop.ann, id)
  (shop, id)
}

// When it is, and what it's marked as moved from.
fn slots(shop: Workshop, id: Str) -> (Slot, Slot?) {
  lesson = shown(shop.bo, id)
  (lesson.slot, lesson.moved_from)
}

test "the mark has the time before the latest move, and saving the same time changes nothing" {
  play(() => {
    (shop, id) = set_up()
    for (date, mark) in [
      ("03-03", none),
      ("03-04", some("03-03")),
      ("03-02", some("03-04")),
      ("03-02", some("03-04")),
      ("03-03", some("03-02")),
    ] {
      move_to(shop.otto, id, date)
      expect slots(shop, id) == (slot_on(date), mark.map(it => slot_on(it)))
    }
  })
}

test "only its teacher moves a lesson, within a new lesson's limits" {
  play(() => {
    (shop, id) = set_up()
    _ = offer_on(shop.otto, shop.polishing, "03-05")
    in_the_way = "You're already in Otto's Polishing lesson that day, from 14:00 to 15:00."
    for (date, from, to, refusal) in [
      ("03-01", "09:00", "11:00", "A lesson has to start in the future."),
      ("03-04", "15:00", "15:00", "A lesson has to end after it starts."),
      ("03-12", "14:00", "15:00", "That's after your last day."),
      ("03-05", "13:00", "14:01", in_the_way),
    ] {
      expect move_to(shop.otto, id, date, from: from, to: to) fails e and e.message == refusal
    }

    for other in [shop.greta, shop.ann, shop.foreman] {
      for date in ["03-03", "03-04"] {
        expect move_to(other, id, date) fails e
          and e.message == "Only its teacher can move a lesson."
      }
    }

    expect slots(shop, id) == (slot_on("03-03"), none)
  })
}

// This is written as JSON, since a Timing can't hold what's refused.
test "a moved lesson is from 05:00 to 22:00 at most" {
  play(() => {
    (shop, id) = set_up()
    for (from, to, status) in [
      ("04:59", "06:00", 400), ("21:00", "22:01", 400), ("05:00", "22:00", 200),
    ] {
      body = """
        \{"id": "{id}", "change": \{"was": \{"day": "2027-03-03", "start": "14:00", "end": "15:00"},
        "now": \{"day": "2027-03-04", "start": "{from}", "end": "{to}"}}}
        """
      expect (body, shop.otto.post("/_calls/lessons/move", body).status()) == (body, status)
    }
  })
}

test "a lesson isn't in its own way, and takes up only its new time" {
  play(() => {
    (shop, id) = set_up()
    for (from, to) in [("14:30", "15:30"), ("14:30", "17:00"), ("16:00", "17:00")] {
      was = shown(shop.bo, id).slot
      move_to(shop.otto, id, "03-03", from: from, to: to)
      expect slots(shop, id) == (slot_on("03-03", from: from, to: to), some(was))
    }

    book(shop.ann, offer_on(shop.otto, shop.polishing, "03-03"))
    expect book(
      shop.ann,
      offer_on(shop.greta, shop.cementing, "03-03", from: "15:00", to: "16:01"),
    ) fails e
      and e.message == "You're already in Otto's Centering lesson that day, from 16:00 to 17:00."
  })
}

test "a move is refused if a learner is in another lesson then, as learner or teacher" {
  play(() => {
    (shop, id) = set_up()
    book(shop.bo, id)
    set_career(shop.foreman, "Ann", [shop.cementing])
    _ = offer_on(shop.ann, shop.cementing, "03-05")
    gretas = offer_on(shop.greta, shop.cementing, "03-04")
    book(shop.bo, gretas)
    expect move_to(shop.otto, id, "03-04", from: "14:59", to: "16:00") fails e
      and e.message == "Bo is already in Greta's Cementing lesson that day, from 14:00 to 15:00."
    expect move_to(shop.otto, id, "03-05") fails e
      and e.message == "Ann is already in Ann's Cementing lesson that day, from 14:00 to 15:00."
    expect slots(shop, id) == (slot_on("03-03"), none)

    move_to(shop.otto, id, "03-04", from: "15:00", to: "16:00")
    call_off(shop.greta, gretas)
    move_to(shop.otto, id, "03-04")
    expect learners(shop.otto, id) == ["Ann", "Bo"]
  })
}

test "a move is refused if a learner will have left by then" {
  play(() => {
    (shop, id) = set_up()
    book(shop.bo, id)
    set_career(shop.foreman, "Bo", [], "2027-03-04")
    move_to(shop.otto, id, "03-04")
    expect move_to(shop.otto, id, "03-05") fails e
      and e.message == "Bo has a place, and will have left by that day."
    expect slots(shop, id) == (slot_on("03-04"), some(slot_on("03-03")))
    give_up(shop.bo, id)
    move_to(shop.otto, id, "03-11")
    expect learners(shop.otto, id) == ["Ann"]
  })
}

test "a refused move names the first learner that it doesn't suit, as they're listed" {
  play(() => {
    shop = workshop.set_up()
    id = offer_on(shop.otto, shop.centering, "03-03")
    for learner in [shop.bo, shop.ann] { book(learner, id) }
    book(shop.bo, offer_on(shop.greta, shop.cementing, "03-05"))
    set_career(shop.foreman, "Ann", [], "2027-03-04")
    expect move_to(shop.otto, id, "03-05") fails e
      and e.message == "Bo is already in Greta's Cementing lesson that day, from 14:00 to 15:00."

    give_up(shop.bo, id)
    book(shop.bo, id)
    expect move_to(shop.otto, id, "03-05") fails e
      and e.message == "Ann has a place, and will have left by that day."
  })
}

test "of two lessons that start together, the one that was offered first comes first" {
  play(() => {
    (shop, id) = set_up()
    _ = offer_on(shop.greta, shop.cementing, "03-02")
    expect unended(shop.bo).map(it => it.skill_name) == ["Cementing", "Centering"]
    move_to(shop.otto, id, "03-02")
    expect unended(shop.bo).map(it => it.skill_name) == ["Centering", "Cementing"]

    question = workshop.ask(shop.bo, shop.polishing, "Pitch?")
    ottos = offer_on(shop.otto, shop.polishing, "03-04")
    _ = offer_on(shop.greta, shop.polishing, "03-05")
    for (date, teachers) in [("03-06", "Greta, Otto"), ("03-05", "Otto, Greta")] {
      move_to(shop.otto, ottos, date)
      expect workshop.thread(shop.bo, question).lessons.map(it => it.teacher).join(", ") == teachers
    }
  })
}

test "a lesson that has started or been cancelled loses its mark, and isn't moved again" {
  play(() => {
    ((shop, id), is_cancelled) = (set_up(), each(true, false))
    move_to(shop.otto, id, "03-02")
    if is_cancelled { call_off(shop.foreman, id) } else { wait_until("03-02", "14:00") }
    expect move_to(shop.otto, id, "03-05") fails e
      and e.message
        == if is_cancelled { "This lesson has been cancelled." } else { "This lesson has started." }
    expect slots(shop, id) == (slot_on("03-02"), none)
  })
}

test "taking a place, cancelling and moving are refused unless it's at the time that was shown" {
  play(() => {
    (shop, id) = set_up()
    was = Arrangement { slot: slot_on("03-03"), learner_ids: [listed(shop.foreman, "Ann").id] }
    taking = Server.lessons.take_place(id, Seen.of(was.slot))
    cancelling = Server.lessons.cancel(id, Seen.of(was))
    for (date, from, to) in [
      ("03-04", "14:00", "15:00"),
      ("03-03", "13:59", "15:00"),
      ("03-03", "14:00", "15:01"),
    ] {
      move_to(shop.otto, id, date, from: from, to: to)
      moved = shown(shop.bo, id)
      expect shop.bo.send(taking) fails e and e.code == "changed_elsewhere"
      expect shop.foreman.send(cancelling) fails e and e.code == "changed_elsewhere"
      for typed in [timing("03-05"), timing("03-03"), timing(date, from: from, to: to)] {
        moving = Server.lessons.move(id, Edit.of(timing("03-03"), typed))
        expect shop.otto.send(moving) fails e and e.code == "changed_elsewhere"
      }

      expect shown(shop.bo, id) == moved
    }

    move_to(shop.otto, id, "03-03")
    shop.bo.send(taking)
  })
}

test "of a move and another change at once that can't both stand, just one is saved" {
  play(() => {
    (shop, id) = set_up()
    (gretas, ann) = (offer_on(shop.greta, shop.cementing, "03-04"), listed(shop.foreman, "Ann"))
    book(shop.bo, gretas)
    was = Arrangement { slot: slot_on("03-03"), learner_ids: [copy ann.id] }
    leaving = Edit.of(ann.career, CareerDetails { last_day: day("2027-03-03") })
    moves = ["03-04", "03-05"].map(
      date => Server.lessons.move(id, Edit.of(timing("03-03"), timing(date)))
    )
    rival = each(0..5)
    replies = simulate(only: [], () => tasks.map_index(2, i => {
      if i == 0 { return shop.otto.post_call(moves[0]) }
      match rival {
        0 => shop.otto.post_call(moves[1])
        1 => shop.bo.post_call(Server.lessons.take_place(id, Seen.of(was.slot)))
        2 => shop.ann.post_call(Server.lessons.take_place(gretas, Seen.of(slot_on("03-04"))))
        3 => shop.foreman.post_call(Server.lessons.cancel(id, Seen.of(was)))
        else => shop.foreman.post_call(Server.careers.record(ann.id, Fallout {}, leaving))
      }
    }))

    first = if shown(shop.bo, id).slot == slot_on("03-04") { 0 } else { 1 }
    expect replies[first].status() == 200 and replies[1 - first].status() is 400..=499
  })
}

// ## The screens

fn form_values(tab: BrowserTab) -> List<Text> { ["Day", "From", "To"].map(it => tab.value(it)) }

const first_mark = "Moved from Wed, Mar 3, 2027, 14:00 to 15:00"

test "Otto moves his lesson on a phone, and it's marked, also after a restart" with test_tabs {
  set_time_limit(2m)
  play(() => {
    (shop, _) = set_up()
    tab = shop.otto.open_tab("/lessons")
    tab.resize(360, 740)
    tab.click("Move Centering with Otto, Wed, Mar 3, 2027, 14:00 to 15:00")
    expect form_values(tab) == ["2027-03-03", "14:00", "15:00"]
    expect not tab.overflows_horizontally(css("dialog[open]"))
    type_times(tab, "03-05", from: "09:00", to: "11:00")
    tab.click("Save")
    details = css(".lesson :is(.when, .badge:not(.primary), .moved, .note, .learners)")
    expected: List<Text> = [
      "Fri, Mar 5, 2027, 09:00 to 11:00",
      "1 place free",
      first_mark,
      "Bench 4",
      "Learners: Ann",
    ]
    expect tab.texts(details) == expected and not tab.is_visible("Save")

    tab.close()
    kill()
    start([])
    expect shop.ann.open_tab("/lessons").texts(details) == expected
  })
}

test "only its teacher has the form, which says why a move is refused" with test_tabs {
  play(() => {
    (shop, id) = set_up()
    for other in [shop.greta, shop.ann, shop.foreman] {
      theirs = other.open_tab("/lessons")
      expect theirs.count(css(".lesson")) == 1 and not theirs.has_text(css(".lesson"), "Move")
    }

    tab = shop.otto.open_tab("/lessons")
    press(tab, "Move lesson")
    for (date, from, to, refusal) in [
      ("03-01", "09:00", "11:00", "A lesson has to start in the future."),
      ("03-04", "04:59", "06:00", "Choose a time from 05:00 to 22:00."),
      ("03-04", "15:00", "15:00", "A lesson has to end after it starts."),
      ("03-04", "21:00", "22:01", "Choose a time from 05:00 to 22:00."),
    ] {
      type_times(tab, date, from: from, to: to)
      tab.click("Save")
      expect tab.is_visible(refusal)
    }

    // However he leaves the form, it opens with the present day and times again.
    match each(0..3) {
      0 => tab.click("Cancel")
      1 => tab.press("escape")
      else => tab.reload()
    }

    press(tab, "Move lesson")
    expect form_values(tab) == ["2027-03-03", "14:00", "15:00"]
    tab.click("Save")
    expect not tab.is_visible("Save") and tab.count(css(".moved")) == 0
    expect slots(shop, id) == (slot_on("03-03"), none)
  })
}

test "a screen that shows the old time is refused, and works once it shows the new one"
    with test_tabs {
  play(() => {
    (shop, id) = set_up()
    (bos, office, ottos) = (
      shop.bo.open_tab("/lessons"),
      shop.foreman.open_tab("/lessons"),
      shop.otto.open_tab("/lessons"),
    )
    for tab in [bos, office, ottos] { tab.set_network(:late_request(10s)) }
    press(bos, "Take a place")
    press(office, "Cancel lesson")
    office.click("Cancel it")
    press(ottos, "Move lesson")
    type_times(ottos, "03-05")
    ottos.click("Save")
    move_to(shop.otto, id, "03-04")
    moved = shown(shop.bo, id)
    wait(12s)
    expect shown(shop.bo, id) == moved
    expect bos.has_text(css("body"), "This lesson has just been moved.")
    expect ottos.has_text(css("dialog[open]"), "This lesson has just been moved.")
    expect office.has_text(css("body"), "this has changed since you saw it")

    expect bos.texts(css(".when")) == ["Thu, Mar 4, 2027, 14:00 to 15:00"]
    press(bos, "Take a place")
    expect learners(shop.bo, id) == ["Ann", "Bo"]
  })
}

test "a move that reaches a screen stops an open dialog's save, but not a press for a place"
    with test_tabs {
  play(() => {
    (shop, id) = set_up()
    (bos, office, ottos) = (
      shop.bo.open_tab("/lessons"),
      shop.foreman.open_tab("/lessons"),
      shop.otto.open_tab("/lessons"),
    )
    press(office, "Cancel lesson")
    press(ottos, "Move lesson")
    ottos.type("Day", "2027-03-05")
    move_to(shop.otto, id, "03-04")
    moved = shown(shop.bo, id)
    wait(5s)
    office.click("Cancel it")
    ottos.click("Save")
    expect shown(shop.bo, id) == moved
    for tab in [office, ottos] {
      expect tab.has_text(css("body"), "this has changed since you")
    }

    expect bos.texts(css(".when, .moved")) == ["Thu, Mar 4, 2027, 14:00 to 15:00", first_mark]
    press(bos, "Take a place")
    expect learners(shop.bo, id) == ["Ann", "Bo"]
  })
}

test "everything goes by the new time" with test_tabs {
  play(() => {
    (shop, id) = set_up()
    move_to(shop.otto, id, "03-04")
    wait_until("03-03", "14:30")
    expect record_came(shop.otto, id, ["Ann"]) fails e
      and e.message == "This lesson hasn't started yet."
    lost = shop.ann.send(Server.timeline.get(none)).departures[0].lost_skills
    expect lost.map(it => (copy it.name, it.lessons_to_come)) == [("Centering", 1)]
    book(shop.bo, id)

    wait_until("03-04", "13:59")
    tab = shop.otto.open_tab("/lessons")
    expect tab.texts(css(".moved, .lesson button")) == [first_mark, "Move lesson", "Cancel lesson"]
    wait_until("03-04", "14:00")
    tab.reload()
    expect tab.texts(css(".moved, .lesson button")) == ["Record who came"]
    record_came(shop.otto, id, ["Ann", "Bo"])
  })
}

test "a lesson is moved from a question's screen, and loses its mark when it's cancelled"
    with test_tabs {
  play(() => {
    (shop, id) = set_up()
    tab = shop.otto.open_tab("/questions/{workshop.ask(shop.bo, shop.centering, "Wobble?")}")
    press(tab, "Move lesson")
    type_times(tab, "03-02")
    tab.click("Save")
    expect tab.texts(css(".when, .moved")) == ["Tue, Mar 2, 2027, 14:00 to 15:00", first_mark]

    // His next move arrives too late, and he's told why, though this screen no longer lists it.
    press(tab, "Move lesson")
    tab.set_network(:late_request(5s))
    type_times(tab, "03-05")
    tab.click("Save")
    call_off(shop.foreman, id)
    wait(7s)
    expect tab.has_text(css("body"), "This lesson has been cancelled.")
    tab.click("Lessons")
    expect tab.texts(css(".lesson :is(.when, .reason, .moved, button)"))
      == ["Tue, Mar 2, 2027, 14:00 to 15:00", "Cancelled by Foreman."]
  })
}

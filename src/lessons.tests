import test_tabs { BrowserTab, css }
import time { TimeOfDay }
import server/scenarios
import server/scenarios { TestClient, checkpoint, wait }
import ./careers { set_career }
import ./deadlines { day }
import ./main { play }
import ./timetable { ShownLesson }
import ./workshop

with scenarios

pub fn clock(text: Str) -> TimeOfDay { TimeOfDay.parse(text) else panic("{text} isn't a time") }

// Offers a lesson in 2027, on a date such as "03-11".
pub fn offer_on(
  teacher: TestClient,
  skill_id: SkillId,
  date: Str,
  from: Str = "14:00",
  to: Str = "15:00",
  places: Places = 2,
  note: LessonNote = "",
) -> Text {
  (start, end) = (clock(from), clock(to))
  teacher.send(Server.lessons.offer(Offer {
    skill_id,
    day: day("2027-{date}"),
    start,
    end,
    places,
    note,
  }))
}

pub fn unended(reader: TestClient) -> List<ShownLesson> {
  reader.send(Server.timetable.page(1)).unended
}

pub fn shown(reader: TestClient, id: Str) -> ShownLesson {
  timetable = reader.send(Server.timetable.page(1))
  copy ((timetable.unended + timetable.past).first_where(it => it.id == id)
    else panic("not listed"))
}

pub fn learners(reader: TestClient, id: Str) -> List<Text> {
  shown(reader, id).learners.map(it => copy it.name)
}

pub fn book(learner: TestClient, id: Str) {
  learner.send(Server.lessons.take_place(id, Seen.of(shown(learner, id).slot)))
}

pub fn give_up(learner: TestClient, id: Str) { learner.send(Server.lessons.give_up_place(id)) }

pub fn call_off(caller: TestClient, id: Str) {
  lesson = shown(caller, id)
  seen =
    Seen.of(Arrangement { slot: lesson.slot, learner_ids: lesson.learners.map(it => copy it.id) })
  caller.send(Server.lessons.cancel(id, seen))
}

pub fn timing(date: Str, from: Str = "14:00", to: Str = "15:00") -> Timing {
  Timing { day: day("2027-{date}"), start: clock(from), end: clock(to) }
}

pub fn slot_on(date: Str, from: Str = "14:00", to: Str = "15:00") -> Slot {
  Slot { day: day("2027-{date}"), start: clock(from), end: clock(to) }
}

pub fn move_to(caller: TestClient, id: Str, date: Str, from: Str = "14:00", to: Str = "15:00") {
  change = Edit.of(Timing(shown(caller, id).slot), timing(date, from: from, to: to))
  _ = caller.send(Server.lessons.move(id, change))
}

// Fills in the day and times, in the dialog that "Offer a lesson" or "Move lesson" opens.
pub fn type_times(tab: BrowserTab, date: Str, from: Str = "14:00", to: Str = "15:00") {
  tab.type("Day", "2027-{date}")
  tab.type("From", from)
  tab.type("To", to)
}

// Waits until the German clock shows that time, on a date in 2027.
pub fn wait_until(date: Str, reading: Str) {
  offset = if "03-28" <= date < "10-31" { "+02:00" } else { "+01:00" }
  then = time.parse("2027-{date}T{reading}:00{offset}") else never
  wait(Duration.from_ms(then.ms() - checkpoint().at))
}

test "Otto offers a lesson in a skill of his, in the future and by his last day" {
  play(() => {
    shop = workshop.set_up()
    _ = offer_on(shop.otto, shop.centering, "03-11")
    expect offer_on(shop.otto, shop.centering, "03-12") fails e
      and e.message == "That's after your last day."
    expect offer_on(shop.otto, shop.centering, "03-01", from: "09:00", to: "11:00") fails e
      and e.message == "A lesson has to start in the future."
    for person in [shop.otto, shop.ann, shop.foreman] {
      expect offer_on(person, shop.cementing, "03-02") fails e
        and e.message == "Only someone who has this skill can teach it."
    }

    expect unended(shop.ann).map(it => (copy it.skill_name, it.slot.day))
      == [("Centering", day("2027-03-11"))]
  })
}

// This is written as JSON, since an Offer can't hold what's refused.
test "a lesson is from 05:00 to 22:00 at most, with 1 to 6 places and a short note" {
  play(() => {
    shop = workshop.set_up()
    for (date, from, to, places, note_size, status) in [
      ("03-02", "15:00", "15:00", 2, 0, 400),
      ("03-02", "15:00", "14:00", 2, 0, 400),
      ("03-02", "04:59", "06:00", 2, 0, 400),
      ("03-02", "21:00", "22:01", 2, 0, 400),
      ("03-02", "14:00", "15:00", 0, 0, 400),
      ("03-02", "14:00", "15:00", 7, 0, 400),
      ("03-02", "14:00", "15:00", 2, 301, 400),
      ("03-02", "05:00", "22:00", 1, 0, 200),
      ("03-03", "14:00", "15:00", 6, 300, 200),
    ] {
      body = """
        \{"details": \{"skill_id": "{shop.centering}", "day": "2027-{date}", "start": "{from}",
        "end": "{to}", "places": {places}, "note": "{"ö".repeat(note_size)}"}}
        """
      expect (body, shop.otto.post("/_calls/lessons/offer", body).status()) == (body, status)
    }

    expect unended(shop.ann).size == 2
  })
}

test "anyone who can answer in a skill can teach it, whatever their role" {
  play(() => {
    shop = workshop.set_up()
    for (name, person) in [("Ann", copy shop.ann), ("Foreman", copy shop.foreman)] {
      set_career(shop.foreman, name, [shop.cementing])
      _ = offer_on(person, shop.cementing, "03-01", from: "10:05")
    }

    expect unended(shop.bo).map(it => it.teacher) == ["Ann", "Foreman"]
  })
}

test "lessons are listed until they end, soonest first, and then in pages with the latest first" {
  play(() => {
    shop = workshop.set_up()
    var ids = List<Text>()
    for date in 2..=25 {
      ids.push(offer_on(shop.greta, shop.polishing, "03-{date.zero_pad(2)}"))
    }

    set_career(shop.foreman, "Otto", [shop.centering])
    long = offer_on(shop.otto, shop.centering, "03-26", to: "16:00")
    short = offer_on(shop.greta, shop.cementing, "03-26")
    early = offer_on(shop.greta, shop.cementing, "03-26", from: "09:00", to: "10:00")
    expect unended(shop.ann).map(it => it.id) == ids + [early, long, short]

    wait_until("03-26", "14:59")
    expect unended(shop.ann).map(it => it.id) == [long, short]
    expect shop.ann.send(Server.timetable.page(1)).page_count == 1
    wait_until("03-26", "15:00")
    expect unended(shop.ann).map(it => it.id) == [long]
    wait_until("03-26", "16:00")
    latest_first = (ids + [early, long, short]).reversed()
    for number in [-1, 1, 2, 3, Int.max_value()] {
      listed = shop.ann.send(Server.timetable.page(number))
      expect listed.page_count == 2 and listed.unended.is_empty()
      expect listed.past.map(it => it.id)
        == if number <= 1 { latest_first[..25] } else { latest_first[25..] }
    }
  })
}

test "a lesson is offered from the Lessons screen, and everyone sees it" with test_tabs {
  play(() => {
    shop = workshop.set_up()
    (tab, anns) = (shop.otto.open_tab("/"), shop.ann.open_tab("/lessons"))
    expect anns.has_text(css("main"), "No lesson is planned.")
    expect not anns.is_visible("Offer a lesson")
    tab.click("Lessons")
    tab.click("Offer a lesson")
    expect tab.texts(css("option")) == ["Choose a skill…", "Centering", "Polishing"]
    tab.type("Skill", "Centering")
    tab.type("Places", "3")
    tab.type("Note", "Bench 4.")
    for (date, from, refusal) in [
      ("03-02", "04:59", "Choose a time from 05:00 to 22:00."),
      ("03-02", "15:00", "A lesson has to end after it starts."),
      ("03-12", "09:00", "That's after your last day."),
    ] {
      type_times(tab, date, from: from)
      tab.click("Offer")
      expect tab.is_visible(refusal)
    }

    type_times(tab, "03-07", from: "09:00")
    tab.click("Offer")
    expect tab.texts(css(".lesson .badge")) == ["Your lesson", "3 places free"]
    anns.reload()
    expect anns.texts(css(".lesson h3, .lesson .when, .lesson .badge, .lesson .note"))
      == ["Centering with Otto", "Sun, Mar 7, 2027, 09:00 to 15:00", "3 places free", "Bench 4."]

    tab.close()
    anns.close()
    wait_until("03-12", "08:00")
    later = shop.otto.open_tab("/lessons")
    expect later.texts(css(".past h3")) == ["Centering with Otto"]
    expect not later.is_visible("Offer a lesson")
  })
}

test "its teacher or a foreman cancels a lesson, which then names them and takes no more changes" {
  play(() => {
    shop = workshop.set_up()
    id = offer_on(shop.otto, shop.centering, "03-03")
    book(shop.ann, id)
    for other in [shop.greta, shop.ann] {
      expect call_off(other, id) fails e
        and e.message == "Only its teacher or a foreman can cancel a lesson."
    }

    is_by_otto = each(true, false)
    call_off(if is_by_otto { shop.otto } else { shop.foreman }, id)
    refusal = "This lesson has been cancelled."
    expect call_off(shop.foreman, id) fails e and e.message == refusal
    expect book(shop.bo, id) fails e and e.message == refusal
    expect give_up(shop.ann, id) fails e and e.message == refusal
    expect unended(shop.ann).map(it => (copy it.cancelled, it.is_learner))
      == [(some(if is_by_otto { "Cancelled by Otto." } else { "Cancelled by Foreman." }), true)]
    book(shop.ann, offer_on(shop.otto, shop.polishing, "03-03"))
  })
}

test "cancelling is refused if someone has taken a place since the screen showed it" {
  play(() => {
    shop = workshop.set_up()
    id = offer_on(shop.otto, shop.centering, "03-03")
    book(shop.ann, id)
    seen = Seen.of(Arrangement { slot: slot_on("03-03"), learner_ids: [] })
    expect shop.otto.send(Server.lessons.cancel(id, seen)) fails e and e.code == "changed_elsewhere"
    expect shown(shop.otto, id).cancelled is none
  })
}

test "a cancelled lesson stays on the screen, plainly marked" with test_tabs {
  play(() => {
    shop = workshop.set_up()
    book(shop.ann, offer_on(shop.otto, shop.centering, "03-03"))
    office = shop.foreman.open_tab("/lessons")
    for answer in ["Keep it", "Cancel it"] {
      office.click("Cancel Centering with Otto, Wed, Mar 3, 2027, 14:00 to 15:00")
      office.click(answer)
    }

    tab = shop.ann.open_tab("/lessons")
    expect tab.texts(css(".unended .cancelled :is(.badge, .reason)"))
      == ["Your place", "Cancelled", "Cancelled by Foreman."]
    expect tab.count(css(".lesson button")) == 0 and office.count(css(".lesson button")) == 0
  })
}

test "past lessons are paged on the screen" with test_tabs {
  play(() => {
    shop = workshop.set_up()
    for date in 2..=27 {
      _ = offer_on(shop.greta, shop.polishing, "03-{date.zero_pad(2)}")
    }

    wait_until("03-27", "15:00")
    tab = shop.ann.open_tab("/lessons")
    expect tab.count(css(".past .lesson")) == 25
    tab.click(css("main nav button", text: "2"))
    expect tab.texts(css(".past .when")) == ["Tue, Mar 2, 2027, 14:00 to 15:00"]
  })
}

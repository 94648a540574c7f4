// The helpers for lessons.stet's exports, and the tests of how lessons are listed. The other tests
// are in offers.tests, places.tests, moves.tests, cancellations.tests and attendance.tests.
import test_tabs { BrowserTab, css }
import time { TimeOfDay }
import server/scenarios
import server/scenarios { TestClient, checkpoint, wait }
import ./careers { set_career }
import ./deadlines { day }
import ./main { play }
import ./timetable { ShownLesson }
import ./workshop

with scenarios

pub fn clock(text: Str) -> TimeOfDay { TimeOfDay.parse(text) else panic("{text} isn't a time") }

// Offers a lesson in 2027, on a date such as "03-11".
pub fn offer_on(
  teacher: TestClient,
  skill_id: SkillId,
  date: Str,
  from: Str = "14:00",
  to: Str = "15:00",
  places: Places = 2,
  note: LessonNote = "",
) -> Text {
  (start, end) = (clock(from), clock(to))
  teacher.send(Server.lessons.offer(Offer {
    skill_id,
    day: day("2027-{date}"),
    start,
    end,
    places,
    note,
  }))
}

pub fn unended(reader: TestClient) -> List<ShownLesson> {
  reader.send(Server.timetable.page(1)).unended
}

pub fn shown(reader: TestClient, id: Str) -> ShownLesson {
  timetable = reader.send(Server.timetable.page(1))
  copy ((timetable.unended + timetable.past).first_where(it => it.id == id)
    else panic("not listed"))
}

pub fn learners(reader: TestClient, id: Str) -> List<Text> {
  shown(reader, id).learners.map(it => copy it.name)
}

pub fn book(learner: TestClient, id: Str) {
  learner.send(Server.lessons.take_place(id, Seen.of(shown(learner, id).slot)))
}

pub fn give_up(learner: TestClient, id: Str) { learner.send(Server.lessons.give_up_place(id)) }

pub fn call_off(caller: TestClient, id: Str) {
  lesson = shown(caller, id)
  seen =
    Seen.of(Arrangement { slot: lesson.slot, learner_ids: lesson.learners.map(it => copy it.id) })
  caller.send(Server.lessons.cancel(id, seen))
}

pub fn timing(date: Str, from: Str = "14:00", to: Str = "15:00") -> Timing {
  Timing { day: day("2027-{date}"), start: clock(from), end: clock(to) }
}

pub fn slot_on(date: Str, from: Str = "14:00", to: Str = "15:00") -> Slot {
  Slot { day: day("2027-{date}"), start: clock(from), end: clock(to) }
}

pub fn move_to(caller: TestClient, id: Str, date: Str, from: Str = "14:00", to: Str = "15:00") {
  change = Edit.of(Timing(shown(caller, id).slot), timing(date, from: from, to: to))
  _ = caller.send(Server.lessons.move(id, change))
}

// Fills in the day and times, in the dialog that "Offer a lesson" or "Move lesson" opens.
pub fn type_times(tab: BrowserTab, date: Str, from: Str = "14:00", to: Str = "15:00") {
  tab.type("Day", "2027-{date}")
  tab.type("From", from)
  tab.type("To", to)
}

// Waits until the German clock shows that time, on a date in 2027.
pub fn wait_until(date: Str, reading: Str) {
  offset = if "03-28" <= date < "10-31" { "+02:00" } else { "+01:00" }
  then = time.parse("2027-{date}T{reading}:00{offset}") else never
  wait(Duration.from_ms(then.ms() - checkpoint().at))
}

test "lessons are listed until they end, soonest first, and then in pages with the latest first" {
  play(() => {
    shop = workshop.set_up()
    var ids = List<Text>()
    for date in 2..=25 {
      ids.push(offer_on(shop.greta, shop.polishing, "03-{date.zero_pad(2)}"))
    }

    set_career(shop.foreman, "Otto", [shop.centering])
    long = offer_on(shop.otto, shop.centering, "03-26", to: "16:00")
    short = offer_on(shop.greta, shop.cementing, "03-26")
    early = offer_on(shop.greta, shop.cementing, "03-26", from: "09:00", to: "10:00")
    expect unended(shop.ann).map(it => it.id) == ids + [early, long, short]

    wait_until("03-26", "14:59")
    expect unended(shop.ann).map(it => it.id) == [long, short]
    expect shop.ann.send(Server.timetable.page(1)).page_count == 1
    wait_until("03-26", "15:00")
    expect unended(shop.ann).map(it => it.id) == [long]
    wait_until("03-26", "16:00")
    latest_first = (ids + [early, long, short]).reversed()
    for number in [-1, 1, 2, 3, Int.max_value()] {
      listed = shop.ann.send(Server.timetable.page(number))
      expect listed.page_count == 2 and listed.unended.is_empty()
      expect listed.past.map(it => it.id)
        == if number <= 1 { latest_first[..25] } else { latest_first[25..] }
    }
  })
}

test "past lessons are paged on the screen" with test_tabs {
  play(() => {
    shop = workshop.set_up()
    for date in 2..=27 {
      _ = offer_on(shop.greta, shop.polishing, "03-{date.zero_pad(2)}")
    }

    wait_until("03-27", "15:00")
    tab = shop.ann.open_tab("/lessons")
    expect tab.count(css(".past .lesson")) == 25
    tab.click(css("main nav button", text: "2"))
    expect tab.texts(css(".past .when")) == ["Tue, Mar 2, 2027, 14:00 to 15:00"]
  })
}

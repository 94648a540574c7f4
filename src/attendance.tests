// Recording who came to a lesson.
import calls { Edit }
import test_tabs { css }
import server/scenarios
import server/scenarios { TestClient }
import ./browser { press }
import ./careers { set_career }
import ./deadlines { day }
import ./lessons { Attendance, book, call_off, give_up, offer_on, shown, wait_until }
import ./main { play }
import ./people { listed }
import ./workshop

with scenarios

// Records that just those of its learners came.
pub fn record_came(teacher: TestClient, id: Str, names: [Str]) {
  lesson = shown(teacher, id)
  came_ids = lesson.learners.filter(it => names.has(it.name)).map(it => copy it.id)
  change = Edit.of(lesson.attendance else Attendance {}, Attendance { came_ids })
  _ = teacher.send(Server.lessons.record_attendance(id, change))
}

test "a lesson starts by Germany's summer time, and then only its teacher records who came"
    with test_tabs {
  play(() => {
    shop = workshop.set_up()
    id = offer_on(shop.greta, shop.cementing, "03-29", from: "08:00", to: "09:00")
    book(shop.ann, id)
    wait_until("03-29", "07:59")
    book(shop.bo, id)
    expect record_came(shop.greta, id, ["Ann"]) fails e
      and e.message == "This lesson hasn't started yet."

    wait_until("03-29", "08:00")
    expect give_up(shop.bo, id) fails e and e.message == "This lesson has started."
    for person in [shop.greta, shop.foreman] {
      expect call_off(person, id) fails e and e.message == "This lesson has started."
    }

    for person in [shop.foreman, shop.ann] {
      expect record_came(person, id, ["Ann"]) fails e
        and e.message == "Only its teacher can record who came."
    }

    tab = shop.greta.open_tab("/lessons")
    expect tab.texts(css(".lesson :is(.badge, .came)"))
      == ["Your lesson", "Under way, full", "Who came hasn't been recorded."]
    for (button, ticks, expected) in [
      ("Record who came", ["Bo", "Ann"].list(), "Ann and Bo came."),
      ("Correct who came", ["Bo"].list(), "Ann came."),
    ] {
      press(tab, button)
      for name in ticks { tab.click(name) }
      tab.click("Save")
      expect tab.texts(css(".came")) == [expected]
    }

    skills = shop.bo.open_tab("/skills")
    expect skills.texts(css(".skill h2, .pupils li"))
      == ["Cementing", "Ann, in 1 lesson", "Centering", "Polishing"]
    question = workshop.ask(shop.bo, shop.cementing, "Glue?")
    expect workshop.thread(shop.bo, question).cover.deadline == :on(day("2027-06-30"))
    expect workshop.answer(shop.ann, question, "Thin.") fails e
      and e.message == "Only someone who has this skill can answer."
  })
}

test "a teacher who has left and lost the skill still records who came, even if nobody did"
    with test_tabs {
  play(() => {
    shop = workshop.set_up()
    book(shop.ann, offer_on(shop.otto, shop.centering, "03-11"))
    wait_until("03-12", "08:00")
    set_career(shop.foreman, "Otto", [], "2027-03-11")
    tab = shop.otto.open_tab("/lessons")
    press(tab, "Record who came")
    tab.click("Save")
    expect tab.texts(css(".past .came")) == ["Nobody came."]
    press(tab, "Correct who came")
    tab.click("Ann")
    tab.click("Save")
    expect shop.bo.open_tab("/lessons").texts(css(".past .came")) == ["Ann came."]
  })
}

test "only its learners came, once each, and nobody came to a cancelled lesson" {
  play(() => {
    shop = workshop.set_up()
    [given, dropped] =
      ["03-02", "03-03"].map(date => offer_on(shop.otto, shop.centering, date)) else never
    for id in [given, dropped] { book(shop.ann, id) }
    call_off(shop.otto, dropped)
    wait_until("03-04", "08:00")
    expect record_came(shop.otto, dropped, ["Ann"]) fails e
      and e.message == "This lesson has been cancelled."
    expect book(shop.bo, given) fails e and e.message == "This lesson has started."

    (ann, bo) = (listed(shop.foreman, "Ann").id, listed(shop.foreman, "Bo").id)
    [with_bo, twice] = [[copy ann, bo].list(), [copy ann, copy ann].list()].map(came_ids => {
      Server.lessons.record_attendance(given, Edit.of(Attendance {}, Attendance { came_ids }))
    }) else never

    expect shop.otto.send(with_bo) fails e and e.kind is :invalid
    expect shop.otto.send(twice).came_ids == [ann]

    from_old_screen = Server.lessons.record_attendance(given, Edit.of(Attendance {}, Attendance {}))
    expect shop.otto.send(from_old_screen) fails e and e.code == "changed_elsewhere"
  })
}

test "the teacher's ticks stay if the lesson ends before they're saved" with test_tabs {
  play(() => {
    shop = workshop.set_up()
    book(shop.ann, offer_on(shop.otto, shop.centering, "03-01"))
    wait_until("03-01", "14:59")
    tab = shop.otto.open_tab("/lessons")
    press(tab, "Record who came")
    tab.click("Ann")
    wait_until("03-01", "15:01")
    tab.click("Save")
    expect tab.texts(css(".past .came")) == ["Ann came."]
  })
}

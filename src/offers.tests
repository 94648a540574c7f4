// Offering a lesson.
import test_tabs { css }
import server/scenarios
import server/scenarios { wait }
import ./careers { set_career }
import ./deadlines { day }
import ./lessons { offer_on, slot_on, type_times, unended, wait_until }
import ./main { play }
import ./questions { Wording }
import ./workshop
import ./workshop { Workshop }

with scenarios, test_tabs

test "Otto offers a lesson in a skill of his, in the future and by his last day" {
  play(() => {
    shop = workshop.set_up()
    _ = offer_on(shop.otto, shop.centering, "03-11")
    expect offer_on(shop.otto, shop.centering, "03-12") fails e
      and e.message == "That's after your last day."
    expect offer_on(shop.otto, shop.centering, "03-01", from: "09:00", to: "11:00") fails e
      and e.message == "A lesson has to start in the future."
    for person in [shop.otto, shop.ann, shop.foreman] {
      expect offer_on(person, shop.cementing, "03-02") fails e
        and e.message == "Only someone who has this skill can teach it."
    }

    expect unended(shop.ann).map(it => (copy it.skill_name, it.slot.day))
      == [("Centering", day("2027-03-11"))]
  })
}

// This is written as JSON, since an Offer can't hold what's refused.
test "a lesson is from 05:00 to 22:00 at most, with 1 to 6 places and a short note" {
  play(() => {
    shop = workshop.set_up()
    for (date, from, to, places, note_size, status) in [
      ("03-02", "15:00", "15:00", 2, 0, 400),
      ("03-02", "15:00", "14:00", 2, 0, 400),
      ("03-02", "04:59", "06:00", 2, 0, 400),
      ("03-02", "21:00", "22:01", 2, 0, 400),
      ("03-02", "14:00", "15:00", 0, 0, 400),
      ("03-02", "14:00", "15:00", 7, 0, 400),
      ("03-02", "14:00", "15:00", 2, 301, 400),
      ("03-02", "05:00", "22:00", 1, 0, 200),
      ("03-03", "14:00", "15:00", 6, 300, 200),
    ] {
      body = """
        \{"details": \{"skill_id": "{shop.centering}", "day": "2027-{date}", "start": "{from}",
        "end": "{to}", "places": {places}, "note": "{"ö".repeat(note_size)}"}}
        """
      expect (body, shop.otto.post("/_calls/lessons/offer", body).status()) == (body, status)
    }

    expect unended(shop.ann).size == 2
  })
}

test "anyone who can answer in a skill can teach it, whatever their role" {
  play(() => {
    shop = workshop.set_up()
    for (name, person) in [("Ann", copy shop.ann), ("Foreman", copy shop.foreman)] {
      set_career(shop.foreman, name, [shop.cementing])
      _ = offer_on(person, shop.cementing, "03-01", from: "10:05")
    }

    expect unended(shop.bo).map(it => it.teacher) == ["Ann", "Foreman"]
  })
}

test "a lesson is offered from the Lessons screen, and everyone sees it" {
  play(() => {
    shop = workshop.set_up()
    (tab, anns) = (shop.otto.open_tab("/"), shop.ann.open_tab("/lessons"))
    expect anns.has_text(css("main"), "No lesson is planned.")
    expect not anns.is_visible("Offer a lesson")
    tab.click("Lessons")
    tab.click("Offer a lesson")
    expect tab.texts(css("option")) == ["Choose a skill…", "Centering", "Polishing"]
    tab.type("Skill", "Centering")
    tab.type("Places", "3")
    tab.type("Note", "Bench 4.")
    for (date, from, refusal) in [
      ("03-02", "04:59", "Choose a time from 05:00 to 22:00."),
      ("03-02", "15:00", "A lesson has to end after it starts."),
      ("03-12", "09:00", "That's after your last day."),
    ] {
      type_times(tab, date, from: from)
      tab.click("Offer")
      expect tab.is_visible(refusal)
    }

    type_times(tab, "03-07", from: "09:00")
    tab.click("Offer")
    expect tab.texts(css(".lesson .badge")) == ["Your lesson", "3 places free"]
    anns.reload()
    expect anns.texts(css(".lesson h3, .lesson .when, .lesson .badge, .lesson .note"))
      == ["Centering with Otto", "Sun, Mar 7, 2027, 09:00 to 15:00", "3 places free", "Bench 4."]

    tab.close()
    anns.close()
    wait_until("03-12", "08:00")
    later = shop.otto.open_tab("/lessons")
    expect later.texts(css(".past h3")) == ["Centering with Otto"]
    expect not later.is_visible("Offer a lesson")
  })
}

// ## The skill that was chosen
// A lesson is offered in that skill, whatever happens while the form is open.

const not_his = "Only someone who has this skill can teach it."

// Whether there's just one lesson, in that skill and as these tests enter it.
fn is_offered(shop: Workshop, skill: Str) -> Bool {
  unended(shop.ann) is [lesson]
    and lesson.skill_name == skill
    and lesson.slot == slot_on("03-05", from: "09:00", to: "10:00")
    and lesson.note == "Bring pitch"
}

test "Otto's form keeps Polishing when Bo moves his question to another skill" {
  play(() => {
    shop = workshop.set_up()
    id = workshop.ask(shop.bo, shop.polishing, "Pitch?")
    tab = shop.otto.open_tab("/questions/{id}")
    tab.click("Offer a lesson")
    type_times(tab, "03-05", from: "09:00", to: "10:00")
    tab.type("Note", "Bring pitch")
    (skill_id, name) = each((shop.centering, "Centering"), (shop.cementing, "Cementing"))
    workshop.reword(shop.bo, id, Wording { skill_id, title: "Pitch?" })
    is_taken_away = each(false, true)
    if is_taken_away {
      set_career(shop.foreman, "Otto", [shop.centering], "2027-03-11")
    }

    wait(5s)
    expect tab.texts(css(".skill-lessons h2")) == ["Lessons in {name}"]
    expect tab.texts(css("dialog option")) == ["Polishing"]

    tab.click("Offer")
    if is_taken_away {
      expect tab.is_visible(not_his) and unended(shop.ann).is_empty()
    } else {
      expect is_offered(shop, "Polishing")
    }
  })
}

// Where the form is opened, and so how it comes to say Polishing.
type Opening = on_question | picked | only_skill

test "whatever happens to his skills or the question, Otto offers the skill he chose, or none" {
  set_time_limit(3m)
  play(() => {
    (shop, opening) = (workshop.set_up(), each(Opening.all))
    id = workshop.ask(shop.bo, shop.polishing, "Pitch?")
    if opening is :only_skill { set_career(shop.foreman, "Otto", [shop.polishing]) }
    tab = shop.otto.open_tab(if opening is :on_question { "/questions/{id}" } else { "/lessons" })
    tab.click("Offer a lesson")
    if opening is :picked { tab.type("Skill", "Polishing") }
    type_times(tab, "03-05", from: "09:00", to: "10:00")
    tab.type("Note", "Bring pitch")

    skills = [shop.polishing, shop.cementing, shop.centering]
    if opening is :on_question {
      workshop.reword(shop.bo, id, Wording { skill_id: each(skills), title: "Pitch?" })
    }

    var held = List<Text>()
    for skill_id in skills {
      if each(true, false) { held.push(skill_id) }
    }

    set_career(shop.foreman, "Otto", held)
    wait(5s)
    tab.click("Offer")
    if held.has(shop.polishing) {
      expect is_offered(shop, "Polishing")
    } else {
      expect unended(shop.ann).is_empty() and tab.is_visible(not_his)
    }
  })
}

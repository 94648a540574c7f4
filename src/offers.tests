// A lesson is offered in the skill that its teacher chose, whatever happens while the form is open.
import test_tabs { css }
import server/scenarios
import server/scenarios { wait }
import ./careers { set_career }
import ./lessons { slot_on, type_times, unended }
import ./main { play }
import ./questions { Wording }
import ./workshop
import ./workshop { Workshop }

with scenarios, test_tabs

const not_his = "Only someone who has this skill can teach it."

// Whether there's just one lesson, in that skill and as these tests enter it.
fn is_offered(shop: Workshop, skill: Str) -> Bool {
  unended(shop.ann) is [lesson]
    and lesson.skill_name == skill
    and lesson.slot == slot_on("03-05", from: "09:00", to: "10:00")
    and lesson.note == "Bring pitch"
}

test "Otto's form keeps Polishing when Bo moves his question to another skill" {
  play(() => {
    shop = workshop.set_up()
    id = workshop.ask(shop.bo, shop.polishing, "Pitch?")
    tab = shop.otto.open_tab("/questions/{id}")
    tab.click("Offer a lesson")
    type_times(tab, "03-05", from: "09:00", to: "10:00")
    tab.type("Note", "Bring pitch")
    (skill_id, name) = each((shop.centering, "Centering"), (shop.cementing, "Cementing"))
    workshop.reword(shop.bo, id, Wording { skill_id, title: "Pitch?" })
    is_taken_away = each(false, true)
    if is_taken_away {
      set_career(shop.foreman, "Otto", [shop.centering], "2027-03-11")
    }

    wait(5s)
    expect tab.texts(css(".skill-lessons h2")) == ["Lessons in {name}"]
    expect tab.texts(css("dialog option")) == ["Polishing"]

    tab.click("Offer")
    if is_taken_away {
      expect tab.is_visible(not_his) and unended(shop.ann).is_empty()
    } else {
      expect is_offered(shop, "Polishing")
    }
  })
}

// Where the form is opened, and so how it comes to say Polishing.
type Opening = on_question | picked | only_skill

test "whatever happens to his skills or the question, Otto offers the skill he chose, or none" {
  set_time_limit(3m)
  play(() => {
    (shop, opening) = (workshop.set_up(), each(Opening.all))
    id = workshop.ask(shop.bo, shop.polishing, "Pitch?")
    if opening is :only_skill { set_career(shop.foreman, "Otto", [shop.polishing]) }
    tab = shop.otto.open_tab(if opening is :on_question { "/questions/{id}" } else { "/lessons" })
    tab.click("Offer a lesson")
    if opening is :picked { tab.type("Skill", "Polishing") }
    type_times(tab, "03-05", from: "09:00", to: "10:00")
    tab.type("Note", "Bring pitch")

    skills = [shop.polishing, shop.cementing, shop.centering]
    if opening is :on_question {
      workshop.reword(shop.bo, id, Wording { skill_id: each(skills), title: "Pitch?" })
    }

    var held = List<Text>()
    for skill_id in skills {
      if each(true, false) { held.push(skill_id) }
    }

    set_career(shop.foreman, "Otto", held)
    wait(5s)
    tab.click("Offer")
    if held.has(shop.polishing) {
      expect is_offered(shop, "Polishing")
    } else {
      expect unended(shop.ann).is_empty() and tab.is_visible(not_his)
    }
  })
}

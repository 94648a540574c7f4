// Lessons that are cancelled, by hand or by a foreman's change to someone's record. Such a change
// also frees places.
import calls { Edit, Seen }
import tasks
import test_tabs { css }
import server/scenarios
import server/scenarios { TestClient, kill, start, wait }
import ./careers { CareerDetails, set_career }
import ./deadlines { day }
import ./lessons {
  Arrangement, book, call_off, give_up, learners, offer_on, shown, slot_on, unended, wait_until,
}
import ./main { play }
import ./people { change_disabled, change_role, listed }
import ./schedule { Fallout }
import ./skills
import ./workshop

with scenarios

test "its teacher or a foreman cancels a lesson, which then names them and takes no more changes" {
  play(() => {
    shop = workshop.set_up()
    id = offer_on(shop.otto, shop.centering, "03-03")
    book(shop.ann, id)
    for other in [shop.greta, shop.ann] {
      expect call_off(other, id) fails e
        and e.message == "Only its teacher or a foreman can cancel a lesson."
    }

    is_by_otto = each(true, false)
    call_off(if is_by_otto { shop.otto } else { shop.foreman }, id)
    refusal = "This lesson has been cancelled."
    expect call_off(shop.foreman, id) fails e and e.message == refusal
    expect book(shop.bo, id) fails e and e.message == refusal
    expect give_up(shop.ann, id) fails e and e.message == refusal
    expect unended(shop.ann).map(it => (copy it.cancelled, it.is_learner))
      == [(some(if is_by_otto { "Cancelled by Otto." } else { "Cancelled by Foreman." }), true)]
    book(shop.ann, offer_on(shop.otto, shop.polishing, "03-03"))
  })
}

test "cancelling is refused if someone has taken a place since the screen showed it" {
  play(() => {
    shop = workshop.set_up()
    id = offer_on(shop.otto, shop.centering, "03-03")
    book(shop.ann, id)
    seen = Seen.of(Arrangement { slot: slot_on("03-03"), learner_ids: [] })
    expect shop.otto.send(Server.lessons.cancel(id, seen)) fails e and e.code == "changed_elsewhere"
    expect shown(shop.otto, id).cancelled is none
  })
}

test "a cancelled lesson stays on the screen, plainly marked" with test_tabs {
  play(() => {
    shop = workshop.set_up()
    book(shop.ann, offer_on(shop.otto, shop.centering, "03-03"))
    office = shop.foreman.open_tab("/lessons")
    for answer in ["Keep it", "Cancel it"] {
      office.click("Cancel Centering with Otto, Wed, Mar 3, 2027, 14:00 to 15:00")
      office.click(answer)
    }

    tab = shop.ann.open_tab("/lessons")
    expect tab.texts(css(".unended .cancelled :is(.badge, .reason)"))
      == ["Your place", "Cancelled", "Cancelled by Foreman."]
    expect tab.count(css(".lesson button")) == 0 and office.count(css(".lesson button")) == 0
  })
}

// ## A change to someone's record

fn notices(reader: TestClient) -> List<Text> { unended(reader).map(it => it.cancelled else "") }

test "a change to Otto's record cancels the lessons that he could no longer give, for good"
    with test_tabs {
  play(() => {
    shop = workshop.set_up()
    book(shop.ann, offer_on(shop.otto, shop.polishing, "03-04"))
    for date in ["03-05", "03-10"] { book(shop.ann, offer_on(shop.otto, shop.centering, date)) }
    (left, taken, disabled) = (
      "Cancelled because Otto will have left.",
      "Cancelled because this skill was taken off Otto's record.",
      "Cancelled because Otto's account was disabled.",
    )

    office = shop.foreman.open_tab("/people")
    office.click("Edit Otto")
    office.type("Last working day", "2027-03-05")
    office.click("Save")
    expect office.has_text(css("dialog.confirm"), "This cancels 1 lesson and frees 0 places.")
    office.click("Go back")
    expect notices(shop.ann) == ["", "", ""]
    expect listed(shop.foreman, "Otto").career.last_day == day("2027-03-11")
    office.click("Save")
    office.click("Save anyway")
    expect listed(shop.foreman, "Otto").career.last_day == day("2027-03-05")
    expect shop.ann.open_tab("/lessons").texts(css(".reason")) == [left]

    set_career(shop.foreman, "Otto", [shop.polishing, shop.centering], "2027-03-11")
    expect notices(shop.ann) == ["", "", left]
    set_career(shop.foreman, "Otto", [shop.centering], "2027-03-11")
    expect notices(shop.ann) == [taken, "", left]
    office.reload()
    office.click("Account of Otto")
    office.click("Disable account")
    expect office.has_text(css("dialog.confirm"), "This cancels 1 lesson and frees 0 places.")
    office.click("Disable")
    expect notices(shop.ann) == [taken, disabled, left]

    set_career(shop.foreman, "Otto", [], "2027-03-11")
    change_disabled(shop.foreman, listed(shop.foreman, "Otto"), false)
    expect notices(shop.ann) == [taken, disabled, left]
    expect shop.foreman.send(Server.skills.remove(shop.centering)) fails e
      and e.message.starts_with("That skill can't be removed")
  })
}

test "a place is freed if its learner would have left, and kept through a new role and a restart"
    with test_tabs {
  play(() => {
    shop = workshop.set_up()
    id = offer_on(shop.greta, shop.cementing, "04-06", places: 1)
    book(shop.bo, id)
    office = shop.foreman.open_tab("/people")
    for date in ["2027-04-06", "2027-04-05"] {
      office.click("Edit Bo")
      office.type("Last working day", date)
      office.click("Save")
      expect learners(shop.ann, id) == ["Bo"]
    }

    expect office.has_text(css("dialog.confirm"), "This cancels 0 lessons and frees 1 place.")
    office.click("Save anyway")
    expect shown(shop.ann, id).free_places == 1
    expect book(shop.bo, id) fails e and e.message == "That's after your last day."
    set_career(shop.foreman, "Bo", [])
    book(shop.ann, id)
    change_role(shop.foreman, listed(shop.foreman, "Ann"), :veteran)
    kill()
    start([])
    expect learners(shop.greta, id) == ["Ann"]
    give_up(shop.ann, id)
  })
}

test "disabling someone touches today's later lessons, and none that has started or is cancelled" {
  play(() => {
    shop = workshop.set_up()
    set_career(shop.foreman, "Ann", [shop.cementing])
    for (from, to) in [("11:00", "12:00"), ("12:00", "13:00"), ("13:00", "14:00")] {
      book(shop.ann, offer_on(shop.otto, shop.centering, "03-01", from: from, to: to))
    }

    call_off(shop.otto, unended(shop.bo)[1].id)
    for date in ["03-01", "03-02"] { _ = offer_on(shop.ann, shop.cementing, date) }
    wait_until("03-01", "11:00")
    ann = listed(shop.foreman, "Ann")
    expect shop.foreman.send(Server.people.fallout_of_disabling(ann.id))
      == Fallout { lessons: 2, places: 1 }
    change_disabled(shop.foreman, ann, true)
    expect unended(shop.bo).map(it => (Int(it.learners.size), it.cancelled is none))
      == [(1, true), (1, false), (0, true), (0, false), (0, false)]

    set_career(shop.foreman, "Otto", [], "2027-02-01")
    expect notices(shop.bo)[..3]
      == ["", "Cancelled by Otto.", "Cancelled because Otto will have left."]
  })
}

test "nothing is saved if it would cancel more than the foreman was told" with test_tabs {
  play(() => {
    (shop, is_disabling) = (workshop.set_up(), each(false, true))
    _ = offer_on(shop.otto, shop.centering, "03-10")
    (office, before) = (shop.foreman.open_tab("/people"), listed(shop.foreman, "Otto"))
    if is_disabling {
      office.click("Account of Otto")
      office.click("Disable account")
    } else {
      office.click("Edit Otto")
      office.type("Last working day", "2027-03-05")
      office.click("Save")
    }

    _ = offer_on(shop.otto, shop.centering, "03-09")
    office.click(if is_disabling { "Disable" } else { "Save anyway" })
    expect office.has_text(css("body"), "Their lessons have changed since you were asked")
    expect listed(shop.foreman, "Otto") == before and notices(shop.ann) == ["", ""]
    if is_disabling { return }

    office.click("Save")
    expect office.has_text(css("dialog.confirm"), "This cancels 2 lessons")
    office.click("Save anyway")
    expect unended(shop.ann).all(it => it.cancelled is not none)
  })
}

test "of a place that's taken and a last day that's moved before it at once, just one is saved" {
  play(() => {
    shop = workshop.set_up()
    (id, bo) = (offer_on(shop.greta, shop.cementing, "04-06"), listed(shop.foreman, "Bo"))
    leaving = Edit.of(bo.career, CareerDetails { last_day: day("2027-04-05") })
    seen = Seen.of(shown(shop.bo, id).slot)
    replies = simulate(only: [], () => tasks.map_index(2, i => {
      if i == 0 {
        return shop.bo.post_call(Server.lessons.take_place(id, seen))
      }

      shop.foreman.post_call(Server.careers.record(bo.id, Fallout {}, leaving))
    }))

    are_saved = [shown(shop.bo, id).is_learner, listed(shop.foreman, "Bo").career != bo.career]
    expect replies.map(it => it.status() == 200) == are_saved and are_saved[0] != are_saved[1]
  })
}

test "another foreman's change isn't overwritten while the first is being asked" with test_tabs {
  play(() => {
    shop = workshop.set_up()
    _ = offer_on(shop.otto, shop.centering, "03-10")
    office = shop.foreman.open_tab("/people")
    office.click("Edit Otto")
    office.type("Last working day", "2027-03-05")
    office.click("Save")
    set_career(shop.foreman, "Otto", [shop.centering], "2027-04-30")
    wait(each(0s, 5s))
    office.click("Save anyway")
    expect listed(shop.foreman, "Otto").career
      == CareerDetails { skills: [shop.centering], last_day: day("2027-04-30") }
    expect notices(shop.ann) == [""]
  })
}

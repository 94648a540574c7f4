import test_tabs { css }
import server/scenarios
import ./attendance { record_came }
import ./careers { set_career }
import ./deadlines { day }
import ./lessons { book, offer_on, shown, wait_until }
import ./main { play }
import ./people { change_disabled, listed }
import ./supposition { Supposition }
import ./timeline
import ./workshop

with scenarios

test "each skill lists who has been shown it and hasn't left, even once it's stranded"
    with test_tabs {
  play(() => {
    shop = workshop.set_up()
    ids = [
      offer_on(shop.otto, shop.centering, "03-02"),
      offer_on(shop.otto, shop.centering, "03-03"),
      offer_on(shop.otto, shop.polishing, "03-04"),
      offer_on(shop.otto, shop.centering, "03-05"),
    ]
    for id in ids {
      for learner in [shop.bo, shop.ann] { book(learner, id) }
    }

    wait_until("03-12", "08:00")
    record_came(shop.otto, ids[0], ["Bo"])
    record_came(shop.otto, ids[1], ["Ann", "Bo"])
    record_came(shop.otto, ids[2], ["Bo"])
    set_career(shop.foreman, "Bo", [], "2027-03-12")
    (tab, listing) = (shop.greta.open_tab("/skills"), css(".skill h2, .pupils li"))
    expect tab.texts(listing) == [
      "Cementing", "Centering", "Ann, in 1 lesson", "Bo, in 2 lessons", "Polishing",
      "Bo, in 1 lesson",
    ]

    set_career(shop.foreman, "Bo", [], "2027-03-11")
    tab.reload()
    expect tab.texts(listing) == ["Cementing", "Centering", "Ann, in 1 lesson", "Polishing"]
    change_disabled(shop.foreman, listed(shop.foreman, "Ann"), true)
    tab.reload()
    expect tab.texts(listing) == ["Cementing", "Centering", "Polishing"]
  })
}

test "the timeline says what's left of each lost skill, also for a date that's tried out"
    with test_tabs {
  play(() => {
    shop = workshop.set_up()
    ottos = css("#leaves-2027-03-11 .handovers li")
    first = shop.foreman.open_tab("/timeline")
    expect first.texts(css("#leaves-2027-03-11 .warning"))
      == ["Nobody who stays has been shown Centering, and no lesson is to come."]
    expect first.count(css("#leaves-2027-06-30 .warning")) == 2

    [given, planned] =
      ["03-02", "03-09"].map(date => offer_on(shop.otto, shop.centering, date)) else never
    first.reload()
    expect first.texts(ottos)
      == ["Centering hasn't been shown to anyone who stays. 2 lessons are to come."]
    first.close()
    for learner in [shop.ann, shop.bo] { book(learner, given) }
    set_career(shop.foreman, "Bo", [], "2027-03-11")
    wait_until("03-03", "10:00")
    record_came(shop.otto, given, ["Ann", "Bo"])

    tab = shop.foreman.open_tab("/timeline")
    expect tab.texts(ottos) == ["Centering has been shown to Ann. 1 lesson is to come."]
    tab.type("What if", "Otto")
    for (date, lessons) in [("2027-03-09", "1 lesson is"), ("2027-03-08", "No lesson is")] {
      tab.type("left on", date)
      expect tab.texts(css("#leaves-{date} .handovers li"))
        == ["Centering has been shown to Ann and Bo. {lessons} to come."]
    }

    expect shown(shop.ann, planned).cancelled is none
  })
}

test "a date that's tried out for a pupil counts, unless their account is disabled" {
  play(() => {
    shop = workshop.set_up()
    id = offer_on(shop.otto, shop.centering, "03-02")
    book(shop.ann, id)
    wait_until("03-03", "10:00")
    record_came(shop.otto, id, ["Ann"])
    (ann, is_disabled) = (listed(shop.foreman, "Ann"), each(false, true))
    change_disabled(shop.foreman, ann, is_disabled)
    for (date, stays) in [("2027-03-11", false), ("2027-03-12", true), ("9999-12-31", true)] {
      supposed =
        shop.bo.send(Server.timeline.get(Supposition { person_id: ann.id, last_day: day(date) }))
      expect supposed.departures[0].lost_skills[0].pupils.is_empty() == (is_disabled or not stays)
    }
  })
}

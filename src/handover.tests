import test_tabs { css }
import server/scenarios
import ./attendance { record_came }
import ./careers { set_career }
import ./lessons { book, offer_on, wait_until }
import ./main { play }
import ./people { change_disabled, listed }
import ./workshop

with scenarios

test "each skill lists who has been shown it and hasn't left, even once it's stranded"
    with test_tabs {
  play(() => {
    shop = workshop.set_up()
    ids = [
      offer_on(shop.otto, shop.centering, "03-02"),
      offer_on(shop.otto, shop.centering, "03-03"),
      offer_on(shop.otto, shop.polishing, "03-04"),
      offer_on(shop.otto, shop.centering, "03-05"),
    ]
    for id in ids {
      for learner in [shop.bo, shop.ann] { book(learner, id) }
    }

    wait_until("03-12", "08:00")
    record_came(shop.otto, ids[0], ["Bo"])
    record_came(shop.otto, ids[1], ["Ann", "Bo"])
    record_came(shop.otto, ids[2], ["Bo"])
    set_career(shop.foreman, "Bo", [], "2027-03-12")
    (tab, listing) = (shop.greta.open_tab("/skills"), css(".skill h2, .pupils li"))
    expect tab.texts(listing) == [
      "Cementing", "Centering", "Ann, in 1 lesson", "Bo, in 2 lessons", "Polishing",
      "Bo, in 1 lesson",
    ]

    set_career(shop.foreman, "Bo", [], "2027-03-11")
    tab.reload()
    expect tab.texts(listing) == ["Cementing", "Centering", "Ann, in 1 lesson", "Polishing"]
    change_disabled(shop.foreman, listed(shop.foreman, "Ann"), true)
    tab.reload()
    expect tab.texts(listing) == ["Cementing", "Centering", "Polishing"]
  })
}

import test_tabs { css }
import server/scenarios
import server/scenarios { TestClient, wait }
import ./account { joined, signed_in }
import ./deadlines { Deadline, day }
import ./main { play }
import ./people { change_disabled, invited, listed, uninvite }
import ./roster { Cover }
import ./skills { add_skill }

with scenarios

// Records someone's skills and last day, in place of whatever they had.
pub fn set_career(foreman: TestClient, name: Str, skills: List<Text>, last_day: Str? = none) {
  person = listed(foreman, name)
  career = CareerDetails { skills, last_day: last_day.map(text => day(text)) }
  told = foreman.send(Server.careers.fallout(person.id, career))
  _ = foreman.send(Server.careers.record(person.id, told, Edit.of(person.career, career)))
}

fn only_cover(client: TestClient) -> Cover { copy client.send(Server.skills.list())[0].cover }

test "a deadline follows the foreman's records" {
  play(() => {
    (foreman, _, _) = (signed_in("foreman"), invited("Greta", :veteran), invited("Otto", :veteran))
    polishing = add_skill(foreman, "Polishing")
    expect only_cover(foreman).deadline == :nobody

    set_career(foreman, "Greta", [polishing], "2027-06-30")
    set_career(foreman, "Otto", [polishing, polishing], "2027-03-11")
    expect only_cover(foreman).deadline == :on(day("2027-06-30"))
    expect only_cover(foreman).holders.map(it => it.name) == ["Otto", "Greta"]

    set_career(foreman, "Greta", [], "2027-06-30")
    expect only_cover(foreman).days_left == 10
    set_career(foreman, "Greta", [polishing])
    expect only_cover(foreman).deadline == :open_ended
  })
}

test "someone whose account is disabled counts as having left, until it's enabled" {
  play(() => {
    (foreman, _) = (signed_in("foreman"), invited("Greta", :veteran))
    planned = each(none, some("2027-06-30"))
    set_career(foreman, "Greta", [add_skill(foreman, "Polishing")], planned)
    as_planned = only_cover(foreman)

    change_disabled(foreman, listed(foreman, "Greta"), true)
    wait(24h)
    change_disabled(foreman, listed(foreman, "Greta"), true)
    cover = only_cover(foreman)
    expect cover.deadline == :on(day("2027-02-28")) and cover.is_stranded and cover.holders == []

    change_disabled(foreman, listed(foreman, "Greta"), false)
    expect only_cover(foreman).deadline == as_planned.deadline
  })
}

test "disabling someone who has already left doesn't move their last day" {
  play(() => {
    (foreman, _) = (signed_in("foreman"), invited("Greta", :veteran))
    set_career(foreman, "Greta", [add_skill(foreman, "Polishing")], "2026-12-31")
    change_disabled(foreman, listed(foreman, "Greta"), true)
    expect only_cover(foreman).deadline == :on(day("2026-12-31"))
  })
}

test "a withdrawn invitation takes the person's skills with it" {
  play(() => {
    foreman = signed_in("foreman")
    foreman.send(Server.people.invite("Otto", "otto@example.com", :veteran))
    set_career(foreman, "Otto", [add_skill(foreman, "Polishing")])
    expect only_cover(foreman).deadline == :open_ended
    uninvite(foreman, listed(foreman, "Otto"))
    expect only_cover(foreman).deadline == :nobody
  })
}

test "a record is refused for a newcomer, a removed skill, or a screen that's out of date" {
  play(() => {
    (foreman, _, (_, greta_id)) = (signed_in("foreman"), joined("Mal"), invited("Greta", :veteran))
    (polishing, coating) = (add_skill(foreman, "Polishing"), add_skill(foreman, "Coating"))
    foreman.send(Server.skills.remove(coating))
    expect set_career(foreman, "Mal", [polishing]) fails e and e.message.starts_with("Let them in")
    expect set_career(foreman, "Greta", [coating]) fails e
      and e.message == "That skill has been removed."

    set_career(foreman, "Greta", [polishing])
    late = Edit.of(CareerDetails {}, CareerDetails { last_day: day("2027-06-30") })
    expect foreman.send(Server.careers.record(greta_id, Fallout {}, late)) fails e
      and e.code == "changed_elsewhere"
    expect foreman.send(Server.skills.remove(polishing)) fails e
      and e.message.starts_with("That skill can't be removed")
  })
}

test "a foreman records someone's skills and last day, and then that they're staying"
    with test_tabs {
  play(() => {
    (foreman, _) = (signed_in("foreman"), invited("Greta", :veteran))
    (polishing, _) = (add_skill(foreman, "Polishing"), add_skill(foreman, "Cementing"))
    tab = foreman.open_tab("/people")
    tab.click("Edit Greta")
    tab.type("Skills they can teach", "pol")
    tab.click(css("[role=option]", text: "Polishing"))
    tab.type("Last working day", "2027-06-30")
    tab.click("Save")
    expect listed(foreman, "Greta").career
      == CareerDetails { skills: [polishing], last_day: day("2027-06-30") }
    expect tab.is_visible("Jun 30, 2027") and tab.is_visible("Polishing")

    tab.click("Edit Greta")
    tab.click("They have no plan to leave")
    tab.click("Save")
    expect listed(foreman, "Greta").career == CareerDetails { skills: [polishing] }
  })
}

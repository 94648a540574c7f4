import test_tabs { css }
import server/scenarios
import server/scenarios { wait }
import ./account { signed_in }
import ./careers { set_career }
import ./main { play }
import ./people { change_disabled, invited, listed }
import ./roster { Colleague }
import ./skills { add_skill }
import ./workshop
import ./workshop { Workshop }

// Two open questions go with Otto, and three with Greta. One is stranded, and one is safe.
fn with_questions() -> Workshop {
  shop = workshop.set_up()
  (etching, coating) = (add_skill(shop.foreman, "Etching"), add_skill(shop.foreman, "Coating"))
  set_career(shop.foreman, "Foreman", [copy coating])
  for (skill, title) in [
    (copy shop.polishing, "Pitch?"), (copy shop.centering, "Wobble?"), (etching, "Acid?"),
    (copy shop.cementing, "Bubbles?"), (coating, "Color?"), (copy shop.polishing, "Rouge?"),
  ] {
    _ = workshop.ask(shop.ann, skill, title)
  }

  _ = workshop.answer(shop.otto, workshop.ask(shop.bo, shop.centering, "Clamp?"), "Tighter.")
  workshop.settle(shop.bo, shop.otto, workshop.ask(shop.bo, shop.centering, "Chuck?"), "Brass.")
  shop
}

test "the timeline shows what each departure would strand" with scenarios, test_tabs {
  play(() => {
    shop = with_questions()
    set_career(shop.foreman, "Bo", [shop.polishing], "2027-04-30")
    tab = shop.foreman.open_tab("/")
    expect tab.texts(css(".stats dd")) == ["7", "1", "5", "1"]
    expect tab.texts(css(".departures h2, .questions a")) == [
      "Stranded already", "Acid?",
      "Losing Otto would strand 2 questions", "Wobble?", "Clamp?",
      "Losing Bo would strand nothing",
      "Losing Greta would strand 3 questions", "Pitch?", "Bubbles?", "Rouge?",
    ]
    expect tab.is_visible(
      "Jun 30, 2027, in 3 months. After that, nobody has Cementing or Polishing."
    )
    expect tab.is_visible("Apr 30, 2027, in 60 days. No skill is lost.")

    // The axis is 127 days long, and the departures are after 10, 60 and 121.
    expect tab.texts(css(".who strong")) == ["Otto", "Bo", "Greta"]
    expect tab.texts(css(".toll strong")) == ["2", "0", "3"] and tab.count(css(".dots i")) == 5
    expect tab.texts(css(".tick")) == ["Apr", "May", "Jun"]
    for (date, width) in [
      ("2027-03-11", "7.9%"), ("2027-04-30", "47.2%"), ("2027-06-30", "95.3%"),
    ] {
      expect tab.attribute(css(`[href$="` + date + `"] .bar`), "style") == "width: {width};"
    }
  })
}

test "two people who leave on one day strand a question once" with scenarios, test_tabs {
  play(() => {
    shop = with_questions()
    set_career(shop.foreman, "Otto", [shop.polishing, shop.centering], "2027-06-30")
    expect shop.ann.open_tab("/timeline").texts(css(".departures h2"))
      == ["Stranded already", "Losing Greta and Otto would strand 5 questions"]
  })
}

test "another leaving date can be tried out, and isn't saved" with scenarios, test_tabs {
  play(() => {
    shop = with_questions()
    (tab, headlines) = (shop.foreman.open_tab("/timeline"), css(".departures h2"))
    planned = tab.texts(headlines)
    tab.type("What if", "Greta")
    expect tab.is_visible("This is the timeline if Greta leaves on Jun 30, 2027. Nothing is saved.")
    expect tab.texts(headlines) == planned

    // Otto would then be the last who can polish.
    tab.type("left on", "2027-03-05")
    expect tab.texts(headlines) == [
      "Stranded already",
      "Losing Greta would strand 1 question",
      "Losing Otto would strand 4 questions",
    ]
    expect shop.ann.open_tab("/timeline").texts(headlines) == planned

    tab.click("Or stayed")
    expect tab.texts(css(".stats dd")) == ["7", "1", "2", "4"]
    tab.click("Back to the plan")
    expect tab.texts(headlines) == planned
  })
}

test "a date that's tried out for a teacher counts, even if their account is disabled"
    with scenarios, test_tabs {
  play(() => {
    shop = workshop.set_up()
    _ = workshop.ask(shop.ann, shop.centering, "Wobble?")
    otto = listed(shop.foreman, "Otto")
    change_disabled(shop.foreman, otto, true)
    (tab, entries) = (shop.ann.open_tab("/timeline"), css(".departures h2, .questions a"))
    planned: List<Text> = ["Stranded already", "Wobble?", "Losing Greta would strand nothing"]
    expect tab.texts(css(".stats dd")) == ["1", "1", "0", "0"] and tab.texts(entries) == planned

    tab.visit("/timeline?person_id={otto.id}&last_day=2027-03-20")
    expect tab.texts(css(".stats dd")) == ["1", "0", "1", "0"]
    expect tab.texts(entries)
      == ["Losing Otto would strand 1 question", "Wobble?", "Losing Greta would strand nothing"]
    expect tab.is_visible("Mar 20, 2027, in 19 days. After that, nobody has Centering.")

    tab.click("Back to the plan")
    expect tab.texts(css(".stats dd")) == ["1", "1", "0", "0"] and tab.texts(entries) == planned
  })
}

test "a departure is on the timeline through its day, and then its questions are stranded"
    with scenarios, test_tabs {
  play(() => {
    shop = with_questions()
    set_career(shop.foreman, "Otto", [shop.centering], "2027-03-01")
    tab = shop.ann.open_tab("/timeline")
    expect tab.texts(css(".deadline"))[..3] == ["Stranded", "Last day", "Last day"]
    expect tab.is_visible("Mar 1, 2027, today. After that, nobody has Centering.")
    expect tab.texts(css(".what-if option")) == ["someone…", "Foreman", "Greta", "Otto"]

    tab.close()
    wait(15h)
    next_day = shop.ann.open_tab("/timeline")
    expect next_day.texts(css(".stats dd")) == ["7", "3", "3", "1"]
    expect next_day.texts(css(".who strong")) == ["Greta"]
    expect next_day.texts(css(".what-if option")) == ["someone…", "Foreman", "Greta"]
  })
}

test "a date in the far future doesn't flatten the chart" with scenarios, test_tabs {
  play(() => {
    shop = workshop.set_up()
    set_career(shop.foreman, "Greta", [shop.polishing], "9999-12-31")
    tab = shop.ann.open_tab("/timeline")
    expect tab.texts(css(".tick")) == ["2029", "2031", "2033", "2035"]
    expect tab.count(css(".bar.runs-on")) == 1
  })
}

test "an empty workshop's timeline says what to do" with scenarios, test_tabs {
  play(() => {
    tab = invited("Ann").0.open_tab("/timeline")
    expect tab.texts(css(".stats dd")) == ["0", "0", "0", "0"]
    expect tab.has_text(css("main"), "No departures are planned.")
  })
}

test "the foreman of a new workshop is led through setting it up" with scenarios, test_tabs {
  play(() => {
    foreman = signed_in("foreman")
    (tab, steps_to_do) = (foreman.open_tab("/"), css(".first-steps li:not(.done) a"))
    expect tab.count(steps_to_do) == 3
    (polishing, _) = (add_skill(foreman, "Polishing"), invited("Greta", :veteran))
    tab.reload()
    expect tab.texts(steps_to_do) == ["Record who has each skill"]
    set_career(foreman, "Greta", [polishing])
    tab.reload()
    expect not tab.is_visible("Set up your workshop")
  })
}

// ## Against a plain model

type SkillNumber = Int where 0 <= it <= 3
type DayOfMarch = Int where 1 <= it <= 8
data Drawn { skills: List<SkillNumber>, last_day: DayOfMarch? }

fn march(day: Int) -> Date { Date.of(2027, 3, day) else never }

// The model knows nothing of deadlines. It goes through the days, and looks at who is there.
fn answerable(people: [Drawn], asked: [SkillNumber], day: Int) -> Int {
  asked.count(skill => people.any(it => it.skills.has(skill) and (it.last_day else 99) >= day))
}

fn timeline_of(people: [Drawn], asked: [SkillNumber], today: Int) -> Timeline {
  colleagues = people.map(person => Colleague {
    id: "",
    name: "",
    career: Career {
      skills: person.skills.map(it => "{it}"),
      last_day: person.last_day.map(it => march(it)),
    },
  })

  skill_names = Map.of([0, 1, 2, 3], it => ("{it}", "Skill {it}"))
  roster = Roster { today: march(today), people: colleagues, skill_names }
  open = asked.map(skill => ListedQuestion {
    id: "",
    title: "",
    asker: "",
    asked_at: Moment.epoch(),
    stage: :unanswered,
    cover: roster.cover("{skill}"),
  })

  Timeline(roster, open, [])
}

test "each day strands what it would if we waited and counted" (
  people: List<Drawn>,
  asked: List<SkillNumber>,
  today: DayOfMarch,
) {
  timeline = timeline_of(people, asked, today)
  expect timeline.stranded.size == asked.size - answerable(people, asked, today)
  expect timeline.without_deadline == answerable(people, asked, 9)
  for day in 1..=8 {
    shown = timeline.departures.filter(it => it.day == march(day)).map(it => Int(it.strands.size))
    if day >= today and people.any(it => it.last_day == day) {
      expect shown == [answerable(people, asked, day) - answerable(people, asked, day + 1)]
    } else {
      expect shown.is_empty()
    }
  }
}

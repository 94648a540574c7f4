// A workshop with realistic data, for testing layouts and for taking pictures with `stet eval`.
import calls { Edit, Seen }
import test_tabs { css }
import server/scenarios
import server/scenarios { TestClient }
import ../share/stages { Stage }
import ./account { joined, signed_in }
import ./answers
import ./answers { Advice }
import ./attendance { record_came }
import ./bench
import ./bench { TrialReport }
import ./careers { set_career }
import ./lessons { book, call_off, move_to, offer_on, wait_until }
import ./main { play }
import ./people { change_name, invited, listed }
import ./questions
import ./questions { Wording }
import ./remarks
import ./roles { Role }
import ./skills { add_skill }
import ./state { UserName }
import ./workshop

// `question` has two answers, one of which Lena has tried.
pub data BusyWorkshop { foreman: TestClient, lena: TestClient, greta: TestClient, question: Text }

fn hired(first_name: UserName, full_name: UserName, role: Role) -> TestClient {
  (client, _) = invited(first_name, role)
  foreman = signed_in("foreman")
  change_name(foreman, listed(foreman, first_name), full_name)
  client
}

pub fn set_up() -> BusyWorkshop {
  foreman = signed_in("foreman")
  _ = foreman.send(Server.account.rename(Edit.of("Foreman", "Ute Brandt")))
  (lena, emre) = (hired("Lena", "Lena Vogt", :apprentice), hired("Emre", "Emre Aydın", :apprentice))
  (greta, otto) =
    (hired("Greta", "Greta Hoffmann", :veteran), hired("Otto", "Otto Krüger", :veteran))
  (karl, _) =
    (hired("Karl", "Karl-Heinz Weiß", :veteran), hired("Ingrid", "Ingrid Baumann", :veteran))

  polishing = add_skill(
    foreman,
    "Pitch polishing",
    summary: "Pouring and pressing laps, and bringing a surface to figure.",
  )
  cementing = add_skill(foreman, "Cementing", summary: "Joining doublets with balsam or UV cement.")
  centering =
    add_skill(foreman, "Centering", summary: "Bell clamping and edging to the optical axis.")
  testing =
    add_skill(foreman, "Reading test plates", summary: "Judging figure from Newton's rings.")
  coating = add_skill(foreman, "Coating", summary: "Cleaning for the chamber, and running it.")
  etching = add_skill(foreman, "Reticle etching")
  set_career(foreman, "Otto", [copy centering, copy polishing], "2027-03-26")
  set_career(foreman, "Karl", [copy testing, copy coating], "2028-05-31")
  set_career(foreman, "Ingrid", [copy coating])
  set_career(foreman, "Greta", [copy polishing, copy cementing, copy testing], "2027-07-30")

  _ = workshop.ask(emre, centering, "How hard should the bell clamp grip a thin meniscus?")
  _ = workshop.ask(lena, centering, "Why does the reflection still wobble after the wax has set?")
  _ = workshop.ask(emre, cementing, "How do I work the last bubble out of a doublet?")
  _ = workshop.ask(lena, cementing, "When is the balsam cooked enough?")
  _ = workshop.ask(emre, testing, "Do the rings bend toward a hill or a hole?")
  _ = workshop.ask(lena, coating, "What causes pinholes near the edge of the coating?")
  _ = workshop.ask(emre, etching, "How long does the resist need before etching?")
  warmth = workshop.ask(lena, testing, "How long must a lens rest before the rings can be trusted?")
  workshop.settle(
    lena,
    karl,
    warmth,
    "Ten minutes for every five millimeters of thickness, on the cast-iron plate. Your fingers alone put half a fringe into it.",
  )
  sleeks = workshop.ask(emre, polishing, "Where do sleeks come from at the end of a run?")
  workshop.settle(
    emre,
    otto,
    sleeks,
    "The lap is running dry at the rim. For the last five minutes use water only, and take the weight off.",
  )

  given = offer_on(otto, centering, "03-01", from: "11:00", to: "12:00", places: 3)
  for learner in [lena, emre] { book(learner, given) }
  _ = offer_on(greta, polishing, "03-04", note: "At the bench by the stove. Bring your own block.")
  book(lena, offer_on(otto, polishing, "03-03", from: "07:30", to: "09:00", places: 1))
  dropped = offer_on(greta, testing, "03-05")
  book(lena, dropped)
  call_off(foreman, dropped)
  wait_until("03-01", "12:00")
  record_came(otto, given, ["Lena Vogt"])
  BusyWorkshop { question: turned_edge(lena, greta, otto, polishing), foreman, lena, greta }
}

fn turned_edge(
  lena: TestClient,
  greta: TestClient,
  otto: TestClient,
  polishing: state.SkillId,
) -> Text {
  wording = Wording {
    skill_id: polishing,
    title: "How can I stop turning the edge on small convex lenses?",
    details: "BK7, 24 mm, seven to a block. The middle comes to figure, but the outer two millimeters always roll off. I've tried a shorter stroke.",
  }

  question = lena.send(Server.questions.ask(wording))
  greta.send(
    Server.remarks.add(question, "Which bench are you at? The one by the stove runs warm.")
  )
  lena.send(Server.remarks.add(question, "That one, yes."))
  trim = Advice { steps: "Trim the lap back so that it's a little smaller than the block." }
  first = otto.send(Server.answers.give(question, Seen.of(wording), trim))
  report = TrialReport { outcome: :partly, note: "Down to one millimeter, but it's still there." }
  lena.send(Server.bench.record_trial(first, Seen.of(trim), report))
  harder = Advice {
    steps: "Your pitch is too soft for that corner of the room.\nPour a new lap with a third of the hard pitch, press it cold overnight, and slow the spindle for the last quarter of an hour.",
    feel: "A thumbnail should barely mark it after a slow count of five. The drag is even, like drawing a spoon through cold honey.",
    offers_to_show: true,
  }

  _ = greta.send(Server.answers.give(question, Seen.of(wording), harder))
  question
}

test "no screen is wider than a phone, even with a very long German word"
    with scenarios, test_tabs {
  set_time_limit(3m)
  play(() => {
    shop = set_up()
    word = "Linsenschleifmaschinenantriebsriemenspannvorrichtungsmutter"
    skill = add_skill(shop.foreman, word)
    set_career(
      shop.foreman,
      "Greta",
      listed(shop.foreman, "Greta").career.skills + [Text(skill)],
      "2027-07-30",
    )
    _ = workshop.ask(shop.lena, skill, word)
    shop.lena.send(Server.remarks.add(shop.question, word))
    for (person, path) in [
      (copy shop.lena, "/mine"),
      (copy shop.lena, "/ask"),
      (copy shop.lena, "/lessons"),
      (copy shop.greta, "/queue"),
      (copy shop.greta, "/questions/{shop.question}"),
      (copy shop.foreman, "/questions"),
      (copy shop.foreman, "/timeline"),
      (copy shop.foreman, "/handbook"),
      (copy shop.foreman, "/skills"),
      (copy shop.foreman, "/people"),
    ] {
      tab = person.open_tab(path)
      tab.resize(360, 740)
      expect (path, tab.overflows_horizontally(css("html"))) == (path, false)
    }
  })
}

test "no screen is wider than a phone, even if all that people write is one long word"
    with scenarios, test_tabs {
  set_time_limit(3m)
  play(() => {
    (foreman, word) = (signed_in("foreman"), "W".repeat(60))
    (lena, greta) = (hired("Lena", word, :apprentice), hired("Greta", "M".repeat(60), :veteran))
    _ = joined(word)
    skill_id = add_skill(foreman, word, summary: word)
    set_career(foreman, "Greta", [copy skill_id], "2027-07-30")
    foreman.send(Server.people.invite("H".repeat(60), "karl@example.com", :veteran))
    set_career(foreman, "Karl", [copy skill_id], "2027-07-30")
    wording = Wording { skill_id, title: word, details: word }
    advice = Advice { steps: word, feel: word, offers_to_show: true }
    var screens = [
      (copy lena, Text("/mine")), (copy lena, "/ask?skill={skill_id}"), (copy lena, "/account"),
      (copy greta, "/queue"), (copy greta, "/questions"), (copy greta, "/timeline"),
      (copy greta, "/handbook"), (copy greta, "/skills"), (copy foreman, "/people"),
      (copy greta, "/lessons"), (copy lena, "/lessons"),
    ].list()
    lessons = ["03-01", "03-02", "03-03"].map(date => offer_on(greta, skill_id, date, note: word))
    for id in lessons { book(lena, id) }
    move_to(greta, lessons[1], "03-04")
    call_off(greta, lessons[2])
    wait_until("03-01", "14:00")
    record_came(greta, lessons[0], [word])
    for stage in [Stage.to_accept, Stage.accepted, Stage.withdrawn] {
      id = lena.send(Server.questions.ask(wording))
      answer = greta.send(Server.answers.give(id, Seen.of(wording), advice))
      report = TrialReport { outcome: :worked, note: word }
      lena.send(Server.bench.record_trial(answer, Seen.of(advice), report))
      greta.send(Server.remarks.add(id, word))
      if stage is :accepted { lena.send(Server.bench.accept(answer)) }
      if stage is :withdrawn { workshop.withdraw(lena, id) }
      screens.push((copy lena, "/questions/{id}"))
    }

    var too_wide = List<Text>()
    for (person, path) in screens {
      tab = person.open_tab(path)
      tab.resize(360, 740)
      if tab.overflows_horizontally(css("html")) { too_wide.push(path) }
      tab.close()
    }

    expect too_wide == []
  })
}

import calls { Edit, Seen }
import server/access_test { Customer }
import server/request_search
import server/scenarios { TestClient, anonymous, checkpoint, wait }
import server/two_worlds
import ./account { joined, signed_in }
import ./account_mail { mailed_code }
import ./answers { Advice }
import ./attendance { record_came }
import ./bench
import ./calendar
import ./careers { CareerDetails, set_career }
import ./deadlines { day }
import ./handbook
import ./lessons {
  Arrangement, Offer, book, call_off, clock, give_up, move_to, offer_on, slot_on, timing, unended,
}
import ./main { play }
import ./people { change_disabled, change_name, change_role, invited, listed, uninvite }
import ./questions
import ./questions { Wording }
import ./reset
import ./schedule { Fallout }
import ./skills { add_skill }
import ./state { SkillId }
import ./workshop
import ./workshop { Workshop }

// The workshop shares one board, so this tests the roles. It finds each export by itself, and fails
// if a newcomer, a leaver or someone who isn't a foreman can use one that isn't listed for them.
test "each route refuses the roles that it isn't for" with scenarios {
  set_time_limit(5m)
  access_test.run(play, set_up_users, [:shared("/*")])
}

// This plays a scene twice, changing only a secret, and fails if any route then sends an outsider
// something different.
test "only a foreman can tell what someone's email address is" with scenarios {
  set_time_limit(5m)
  two_worlds.run(play, worlds => {
    (foreman, (bo, _)) = (signed_in("foreman"), invited("bo"))
    _ = worlds.secretly_either(
      owner: foreman,
      outsiders: [bo, anonymous()],
      () => foreman.post_call(Server.people.invite("Ann", "ann@example.com", :apprentice)),
      () => foreman.post_call(Server.people.invite("Ann", "amy@example.com", :apprentice)),
    )

    // two_worlds can't make up these calls.
    offering = Server.lessons.offer(some_offer(add_skill(foreman, "Polishing")))
    for outsider in [bo, anonymous()] { expect outsider.post_call(offering).status() is 401 | 403 }
    try_to_change_lessons([bo, anonymous()], foreman)
  })
}

test "nobody who hasn't been let in can tell what's asked, or when anyone leaves" with scenarios {
  set_time_limit(5m)
  two_worlds.run(play, worlds => {
    (shop, newcomer) = (workshop.set_up(), joined("mal"))
    (greta, told) = (listed(shop.foreman, "Greta"), Fallout {})
    leaves_on = [day("2027-05-31"), day("2027-07-31")].map(last_day => {
      Edit.of(greta.career, CareerDetails { ..greta.career, last_day })
    })

    _ = worlds.secretly_either(
      owner: shop.foreman,
      outsiders: [copy newcomer, anonymous()],
      () => shop.foreman.post_call(Server.careers.record(greta.id, told, leaves_on[0])),
      () => shop.foreman.post_call(Server.careers.record(greta.id, told, leaves_on[1])),
    )
    _ = worlds.secretly_either(
      owner: shop.ann,
      outsiders: [newcomer, anonymous()],
      () => shop.ann.post_call(Server.questions.ask(Wording {
        skill_id: shop.polishing,
        title: "Pitch?",
      })),
      () => shop.ann.post_call(Server.questions.ask(Wording {
        skill_id: shop.cementing,
        title: "Glue?",
      })),
    )

    try_to_teach([newcomer, anonymous()], shop)
    search_handbook(
      [newcomer, anonymous()],
      [shop.polishing, shop.cementing],
      ["pitch", "glue", "greta"],
    )
  })
}

test "nobody who hasn't been let in can tell what's taught" with scenarios {
  set_time_limit(5m)
  two_worlds.run(play, worlds => {
    (shop, newcomer) = (workshop.set_up(), joined("mal"))
    outsiders = [newcomer, anonymous()]
    _ = worlds.secretly_either(
      owner: shop.greta,
      outsiders: outsiders,
      () => shop.greta.post_call(Server.lessons.offer(some_offer(shop.polishing))),
      () => shop.greta.post_call(Server.lessons.offer(some_offer(shop.cementing))),
    )

    try_to_teach(outsiders, shop)
    search_handbook(outsiders, [shop.polishing, shop.cementing], ["greta"])
  })
}

fn some_offer(skill_id: SkillId) -> Offer {
  Offer { skill_id, day: day("2027-03-02"), start: clock("14:00"), end: clock("15:00"), places: 2 }
}

// two_worlds can't make up a time of day, so this sends the offers for it to compare.
fn try_to_teach(outsiders: [TestClient], shop: Workshop) {
  for outsider in outsiders {
    for skill_id in [shop.polishing, shop.cementing] {
      expect outsider.post_call(Server.lessons.offer(some_offer(skill_id))).status() is 401 | 403
    }
  }

  try_to_change_lessons(outsiders, shop.foreman)
}

// The same for the other calls that have a time, on each lesson and on one that doesn't exist.
fn try_to_change_lessons(outsiders: [TestClient], foreman: TestClient) {
  (slot, change) = (slot_on("03-02"), Edit.of(timing("03-02"), timing("03-03")))
  arrangement = Arrangement { slot, learner_ids: [] }
  for outsider in outsiders {
    for id in ["missing"] + unended(foreman).map(it => copy it.id) {
      replies = [
        outsider.post_call(Server.lessons.move(id, change)),
        outsider.post_call(Server.lessons.cancel(id, Seen.of(arrangement))),
        outsider.post_call(Server.lessons.take_place(id, Seen.of(slot))),
      ]
      for reply in replies { expect reply.status() is 401 | 403 | 404 }
    }
  }
}

// The handbook only has accepted answers, so the secrets above would never show in it.
test "nobody who hasn't been let in can tell which answer was accepted" with scenarios {
  set_time_limit(5m)
  two_worlds.run(play, worlds => {
    (shop, newcomer) = (workshop.set_up(), joined("mal"))
    pitch = workshop.ask(shop.ann, shop.polishing, "Pitch?")
    both = [
      workshop.answer(shop.greta, pitch, "Warm it."),
      workshop.answer(shop.otto, pitch, "Add beeswax."),
    ]
    for answer in both { workshop.try_out(shop.ann, pitch, answer, :worked) }
    outsiders = [newcomer, anonymous()]
    _ = worlds.secretly_either(
      owner: shop.ann,
      outsiders: outsiders,
      () => shop.ann.post_call(Server.bench.accept(both[0])),
      () => shop.ann.post_call(Server.bench.accept(both[1])),
    )

    search_handbook(outsiders, [shop.polishing, shop.cementing], ["warm", "beeswax", "greta"])
    try_to_teach(outsiders, shop)
  })
}

// The handbook has too many combinations of inputs for two_worlds to try, so this sends each of
// those that could find a secret. The worlds' replies are then compared.
fn search_handbook(outsiders: [TestClient], skill_ids: [SkillId], words: [Str]) {
  for outsider in outsiders {
    for skill_id in [""] + skill_ids.map(id => Text(id)) {
      for search in [""] + words.map(word => Text(word)) {
        for number in 0..=2 {
          expect outsider.post_call(Server.handbook.page(skill_id, search, number)).status() is 401
            | 403
        }
      }
    }
  }
}

// This sends generated requests, moves the clock and restarts the server.
test "no request breaks a rule or crashes the server" (seed: request_search.Seed) with scenarios {
  set_time_limit(10m)
  request_search.run(play, seed, set_up_users)
}

// Each list says what a role may use after `except`, so that a route that's added later is refused.
const not_for_newcomers = """
  /_calls/* except /_calls/account/* /_calls/reset/* /_calls/session /_calls/sign_out
  """

const only_for_foremen =
  "/_calls/careers/* /_calls/people/* /_calls/skills/* except /_calls/skills/list"

// This is called for each of two users, on one server. If the test can't make an export work, it
// prints a line to add here, and a release waits for that.
fn set_up_users(name: Str) -> Customer {
  (foreman, newcomer) = (signed_in("foreman"), joined("new-{name}"))
  ((apprentice, _), (veteran, _)) = (invited(name), invited("old-{name}", :veteran))
  ((signed_out, _), (leaver, _)) = (invited("out-{name}"), invited("left-{name}", :foreman))
  expect signed_out.post("/_calls/sign_out", "").status() == 204
  for is_disabled in [true, false, true] {
    change_disabled(foreman, listed(foreman, "left-{name}"), is_disabled)
  }

  // The role is changed back, so that the first request isn't out of date when the search sends it.
  for role in [Role.veteran, Role.foreman, Role.apprentice] {
    change_role(foreman, listed(foreman, "out-{name}"), role)
  }

  _ = newcomer.send(Server.account.rename(Edit.of("new-{name}", "Nina")))
  _ = newcomer.send(Server.account.rename(Edit.of("Nina", "new-{name}")))
  for new_name in ["Renamed", "out-{name}"] {
    change_name(foreman, listed(foreman, "out-{name}"), new_name)
  }

  skill = add_skill(foreman, "Polishing for {name}")
  foreman.send(Server.skills.remove(add_skill(foreman, "Etching for {name}")))
  leave_an_invitation_open(foreman, apprentice, name, skill)
  set_career(foreman, "old-{name}", [copy skill], "2027-06-30")
  work_through_questions(apprentice, veteran, skill)
  work_through_lessons(apprentice, veteran, skill, name)
  Customer {
    people: [copy apprentice, copy veteran, copy newcomer],
    staff: [foreman],
    staff_only: [
      "/_calls/people/*", "/_calls/careers/*", "/_calls/skills/add", "/_calls/skills/change",
      "/_calls/skills/remove",
    ],
    refused: [
      (newcomer, not_for_newcomers),
      (apprentice, only_for_foremen),
      (veteran, only_for_foremen),
      (signed_out, "/_calls/account/me"),
      (leaver, not_for_newcomers),
    ],
  }
}

// An invitation can only be withdrawn or taken up once. So this withdraws one, for the search to
// copy, and leaves another open for it to use.
fn leave_an_invitation_open(foreman: TestClient, person: TestClient, name: Str, skill_id: SkillId) {
  since = checkpoint()
  for invitee in ["gone-{name}", "due-{name}"] {
    foreman.send(Server.people.invite(invitee, "{invitee}@example.com", :veteran))
    set_career(foreman, invitee, [copy skill_id], "2027-04-30")
  }

  uninvite(foreman, listed(foreman, "gone-{name}"))

  // The search can't read mail. A refused password shows it the code, and doesn't use that up. It
  // only picks that up from one of the customer's own people.
  too_short = Server.reset.set_password(mailed_code("due-{name}", since), "short")
  expect person.send(too_short) fails e and e.kind is :invalid
}

// The generated requests start from these, so this does each thing that can be done to a question.
fn work_through_questions(apprentice: TestClient, veteran: TestClient, skill_id: SkillId) {
  answer = workshop.answer(veteran, workshop.ask(apprentice, skill_id, "Pitch?"), "Warm it.")
  revision = Edit.of(Advice { steps: "Warm it." }, Advice { steps: "Warm it slowly." })
  _ = veteran.send(Server.answers.revise(answer, revision))
  workshop.settle(apprentice, veteran, workshop.ask(apprentice, skill_id, "Rouge?"), "Thin it.")

  unsure = workshop.ask(apprentice, skill_id, "Water?")
  workshop.reword(apprentice, unsure, Wording { skill_id, title: "Soap?" })
  workshop.withdraw(apprentice, unsure)
  apprentice.send(Server.questions.reopen(unsure))
}

// The same for a lesson. One has started, one is cancelled, one has been moved with its
// learner, and one has none.
fn work_through_lessons(apprentice: TestClient, veteran: TestClient, skill_id: SkillId, name: Str) {
  now = calendar.clock_at(Moment.checked_from_ms(checkpoint().at) else never).time
  start = clock("{now.hour}:{(now.minute + 2).zero_pad(2)}")
  soon = Offer { ..some_offer(skill_id), day: day("2027-03-01"), start }
  given = veteran.send(Server.lessons.offer(soon))
  ids = ["03-02", "03-03", "03-04"].map(date => offer_on(veteran, skill_id, date, places: 1))
  for id in [given] + ids { book(apprentice, id) }
  call_off(veteran, ids[0])
  give_up(apprentice, ids[1])

  // It's moved back, so that the first request isn't out of date when the search sends it.
  for date in ["03-05", "03-04"] { move_to(veteran, ids[2], date) }
  wait(2m)
  record_came(veteran, given, [name])
  record_came(veteran, given, [])
}

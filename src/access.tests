import server/access_test { Customer }
import server/scenarios { anonymous }
import server/two_worlds
import ./account { joined, signed_in }
import ./careers { set_career }
import ./main { play }
import ./people { invited }
import ./skills { add_skill }
import ./workshop
import ./questions

// The workshop shares one board, so this tests the roles. It finds each export by itself, and fails
// if a newcomer, a leaver or someone who isn't a foreman can use one that isn't listed for them.
test "each route refuses the roles that it isn't for" with scenarios {
  set_time_limit(5m)
  access_test.run(play, set_up_users, [:shared("/*")])
}

// This plays a scene twice, changing only a secret, and fails if any route then sends an outsider
// something different.
test "only a foreman can tell what someone's email address is" with scenarios {
  set_time_limit(5m)
  two_worlds.run(play, worlds => {
    (foreman, (bo, _)) = (signed_in("foreman"), invited("bo"))
    _ = worlds.secretly_either(
      owner: foreman,
      outsiders: [bo, anonymous()],
      () => foreman.post_call(Server.people.invite("Ann", "ann@example.com", :apprentice)),
      () => foreman.post_call(Server.people.invite("Ann", "amy@example.com", :apprentice)),
    )
  })
}

// Each list says what a role may use after `except`, so that a route that's added later is refused.
const not_for_newcomers = """
  /_calls/* except /_calls/account/* /_calls/reset/* /_calls/session /_calls/sign_out
  """

const only_for_foremen =
  "/_calls/careers/* /_calls/people/* /_calls/skills/* except /_calls/skills/list"

// This is called for each of two users, on one server. If the test can't make an export work, it
// prints a line to add here, and a release waits for that.
fn set_up_users(name: Str) -> Customer {
  (foreman, newcomer) = (signed_in("foreman"), joined("new-{name}"))
  ((apprentice, _), (veteran, _)) = (invited(name), invited("old-{name}", :veteran))
  ((signed_out, _), (leaver, leaver_id)) = (invited("out-{name}"), invited("left-{name}", :foreman))
  expect signed_out.post("/_calls/sign_out", "").status() == 204
  foreman.send(Server.people.set_disabled(leaver_id, true))
  skill = add_skill(foreman, "Polishing for {name}")
  set_career(foreman, "old-{name}", [copy skill], "2027-06-30")
  _ = workshop.answer(veteran, workshop.ask(apprentice, skill, "Pitch?"), "Warm it.")
  workshop.settle(apprentice, veteran, workshop.ask(apprentice, skill, "Rouge?"), "Thin it.")
  unwanted = workshop.ask(apprentice, skill, "Water?")
  workshop.withdraw(apprentice, unwanted)
  apprentice.send(Server.questions.reopen(unwanted))
  Customer {
    people: [copy apprentice, copy veteran, copy newcomer],
    staff: [foreman],
    staff_only: [
      "/_calls/people/*", "/_calls/careers/*", "/_calls/skills/add", "/_calls/skills/change",
      "/_calls/skills/remove",
    ],
    refused: [
      (newcomer, not_for_newcomers),
      (apprentice, only_for_foremen),
      (veteran, only_for_foremen),
      (signed_out, "/_calls/account/me"),
      (leaver, not_for_newcomers),
    ],
  }
}

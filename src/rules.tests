// These tests break each rule in rules.stet on purpose. The mutations never do, so nothing else
// would notice if a rule were weakened or removed.
import system
import ./deadlines { day }
import ./lessons { slot_on }
import ./schedule { Cancellation }

// Every change is made at 10:00 in Germany on March 1.
const right_now = time.parse("2027-03-01T09:00:00Z") else never

// Whether the rules let that person make that edit to these rows.
fn State.allows(self, user_id: Str, role: Role, make_edit: fn(edit State)) -> Bool {
  var after = copy self, tx = saved_state.fake_tx(user_id, right_now, role.rank())
  make_edit(edit after)
  saved_state.run_rules(self, after, edit tx)
  tx.broken_rule is none
}

// ## People, skills and questions

// Ann has asked "fresh", which has no answer, "open", which has the answers that `answer_ids`
// lists, and "settled". Greta wrote the answers. Otto has the skill too, but left yesterday.
// Ute has withdrawn two more: "dropped", which has no answer, and "shelved", whose answer worked.
fn board() -> State {
  var db = State {}
  for id in ["polishing", "coating"] { db.skills.put(id, Skill { name: "Some {id}", summary: "" }) }
  db.careers.put("greta", Career { skills: ["polishing"], last_day: day("2027-03-01") })
  db.careers.put("ida", Career { skills: ["polishing"] })
  db.careers.put("otto", Career { skills: ["polishing"], last_day: day("2027-02-28") })
  for id in ["fresh", "open", "settled"] { db.add_question(id, question_by("ann")) }
  for id in answer_ids { db.add_answer(id, answer_by("greta")) }
  db.trials.put("worked", [trial(:failed), trial(:worked)])
  db.trials.put("stopped working", [trial(:worked), trial(:partly)])
  db.add_answer("accepted", answer_by("greta", question_id: "settled"))
  db.add_trial("accepted", trial(:worked))
  db.set_status("settled", :accepted("accepted"))
  db.add_remark("open", "first", remark_by("ann"))
  for id in ["dropped", "shelved"] {
    db.add_question(id, Question { ..question_by("ann"), status: :withdrawn("ute") })
  }

  db.add_answer("too late", answer_by("greta", question_id: "shelved"))
  db.add_trial("too late", trial(:worked))
  db
}

const answer_ids: List<Text> = ["untried", "worked", "stopped working"]

fn question_by(asker_id: Str, title: Title = "Pitch?") -> Question {
  Question { asker_id, skill_id: "polishing", title, details: "", asked_at: right_now }
}

fn answer_by(author_id: Str, question_id: Str = "open", steps: Steps = "Warm it.") -> Answer {
  Answer { question_id, author_id, steps, feel: "", offers_to_show: false, written_at: right_now }
}

fn trial(outcome: Outcome, note: Passage = "On a crown blank.") -> Trial {
  Trial { outcome, note, tried_at: right_now }
}

fn remark_by(author_id: Str, text: RemarkText = "Thanks.") -> Remark {
  Remark { author_id, text, written_at: right_now }
}

test "only a foreman can set someone else's name" {
  expect board().allows("ann", :veteran, db => db.names.put("ann", "Ann"))
  expect not board().allows("bo", :veteran, db => db.names.put("ann", "Ann"))
  expect board().allows("bo", :foreman, db => db.names.put("ann", "Ann"))
}

// Adds an account that has this role, and returns its id.
fn add_member(edit tx: saved_state.Tx, address: Str, role: Role) -> Text {
  member = members.add_account(edit tx, address, members.no_password(), database)
  if role is not :newcomer {
    members.set_role(edit tx, member.id, role.rank(), members.allowed_by_app(), database)
  }

  copy member.id
}

test "only a foreman changes the name of someone who has a role" {
  role = each(Role.all)
  var set_up = saved_state.fake_tx("ute", right_now, Role.foreman.rank())
  id = add_member(edit set_up, "otto@example.com", role)
  var tx = saved_state.fake_tx(id, right_now, role.rank()), before = State {}
  tx.members = set_up.members
  before.names.put(id, "Otto")
  var after = copy before
  after.names.put(id, "Otto K.")
  saved_state.run_rules(before, after, edit tx)
  expect (tx.broken_rule?.text() == "only a foreman changes the name of someone who has a role")
    == (role is :apprentice | :veteran)
}

test "nobody who has a role is given the name of another who does" {
  (role, other_role) = (each(Role.newcomer, Role.veteran), each(Role.newcomer, Role.apprentice))
  was = each<UserName>("Otto", "Greta")
  var tx = saved_state.fake_tx("ute", right_now, Role.foreman.rank()), before = State {}
  id = add_member(edit tx, "otto@example.com", role)
  before.names.put(id, was)
  before.names.put(add_member(edit tx, "greta@example.com", other_role), "Greta")
  var after = copy before
  after.names.put(id, " GRETA")
  saved_state.run_rules(before, after, edit tx)
  expect (tx.broken_rule is none)
    == (role is :newcomer or other_role is :newcomer or was == "Greta")
}

// Hashing needs an open store.
fn chosen_password() -> members.PasswordHash {
  with Fs, Disk, FileInfo, FileControl = system.FakeDisk.new() {
    with saved_state.Store = database.open(store_options) {
      members.hash_password("a-password", database)
    }
  }
}

test "only a foreman gives a role, never a newcomer's, and never a foreman's to an invitee" {
  (role, given, has_joined) = (each(Role.all), each(Role.all), each(true, false))
  var tx = saved_state.fake_tx("ute", right_now, role.rank())
  password = if has_joined { chosen_password() } else { members.no_password() }
  member = members.add_account(edit tx, "bo@example.com", password, database)
  members.set_role(edit tx, member.id, given.rank(), members.allowed_by_app(), database)
  saved_state.run_rules(board(), board(), edit tx)
  expect (tx.broken_rule is none)
    == (role is :foreman and given is not :newcomer and (has_joined or given is not :foreman))
}

test "only a foreman records skills and leaving dates" {
  role = each(Role.all)
  skill = Skill { name: "Coating", summary: "" }
  expect board().allows("bo", role, db => db.skills.put("coating", skill)) == (role is :foreman)
  expect board().allows("bo", role, db => db.careers.put("bo", Career {})) == (role is :foreman)
  expect board().allows("bo", role, db => db.shut_out("ann", day("2027-03-01")))
    == (role is :foreman)
}

test "a skill that's referred to has to exist, and stays" {
  expect board().allows("ute", :foreman, db => db.remove_skill("coating"))
  expect not board().allows("ute", :foreman, db => db.remove_skill("polishing"))
  expect not board()
    .allows("ute", :foreman, db => db.put_career("bo", Career { skills: ["magic"] }))
  unlisted = Question { ..question_by("bo"), skill_id: "magic" }
  expect not board().allows("bo", :apprentice, db => db.add_question("new", unlisted))
}

test "a newcomer changes nothing on the board, even under an id that has written there" {
  role = each(Role.all)
  is_let_in = role is not :newcomer
  expect board().allows("ann", role, db => db.set_status("open", :withdrawn("ann"))) == is_let_in
  expect board().allows("greta", role, db => db.add_answer("new", answer_by("greta"))) == is_let_in
  expect board().allows("ann", role, db => db.add_trial("untried", trial(:worked))) == is_let_in
  expect board().allows("bo", role, db => db.add_remark("open", "new", remark_by("bo")))
    == is_let_in
}

test "an apprentice asks a question, and it stays theirs" {
  role = each(Role.all)
  expect board().allows("bo", role, db => db.add_question("new", question_by("bo")))
    == (role is :apprentice)
  expect not board().allows("bo", role, db => db.add_question("new", question_by("ann")))
  expect not board().allows("ann", role, db => db.put_question("fresh", question_by("bo")))
  expect not board().allows("ann", role, db => db.questions.remove("fresh"))
}

test "only its asker rewords a question, until it's answered" {
  reworded = question_by("ann", title: "Rouge?")
  expect board().allows("ann", :apprentice, db => db.put_question("fresh", reworded))
  expect not board().allows("ute", :foreman, db => db.put_question("fresh", reworded))
  expect not board().allows("ann", :apprentice, db => db.put_question("open", reworded))
}

test "a new or changed title has no line break and no NUL, and may have anything else" {
  for code in List.filled_by(0x100, i => i) + [0x2027, 0x2028, 0x2029, 0x202a] {
    is_fine = code is not 0 | 0xa | 0xb | 0xc | 0xd | 0x85 | 0x2028 | 0x2029
    c = Char.of(code) else never
    for title in ["{c}ab", "a{c}b", "ab{c}"] {
      titled = question_by("ann", title: title)
      expect board().allows("ann", :apprentice, db => db.add_question("new", titled)) == is_fine
      expect board().allows("ann", :apprentice, db => db.put_question("fresh", titled)) == is_fine
    }
  }
}

test "only its asker or a foreman withdraws a question" {
  (user_id, role) = (each("ann", "bo"), each(Role.apprentice, Role.veteran, Role.foreman))
  expect board().allows(user_id, role, db => db.set_status("open", :withdrawn(user_id)))
    == (user_id == "ann" or role is :foreman)
}

test "only its asker or a foreman reopens a question" {
  (user_id, role) = (each("ann", "bo"), each(Role.apprentice, Role.veteran, Role.foreman))
  expect board().allows(user_id, role, db => db.set_status("shelved", :open))
    == (user_id == "ann" or role is :foreman)
}

test "a withdrawal names the person who made it" {
  expect not board().allows("ann", :apprentice, db => db.set_status("open", :withdrawn("ute")))
  expect not board().allows("ute", :foreman, db => db.set_status("open", :withdrawn("ann")))
  expect not board().allows("ann", :apprentice, db => db.set_status("shelved", :withdrawn("ann")))
  blamed = Question { ..question_by("ann", title: "Rouge?"), status: :withdrawn("ute") }
  expect not board().allows("ann", :apprentice, db => db.put_question("fresh", blamed))
  expect not board().allows("ann", :apprentice, db => db.add_question("new", blamed))
}

test "a withdrawn question isn't reworded, answered, tried or settled" {
  reworded = Question { ..question_by("ann", title: "Rouge?"), status: :withdrawn("ute") }
  expect not board().allows("ann", :apprentice, db => db.put_question("dropped", reworded))
  expect not board().allows(
    "greta",
    :veteran,
    db => db.add_answer("new", answer_by("greta", question_id: "dropped")),
  )
  expect not board().allows("ann", :apprentice, db => db.add_trial("too late", trial(:worked)))
  expect not board()
    .allows("ann", :apprentice, db => db.set_status("shelved", :accepted("too late")))
}

test "a question can't jump the queue by its date" {
  redated = Question { ..question_by("ann"), asked_at: right_now + each(-1ms, 1ms) }
  expect not board().allows("ann", :apprentice, db => db.put_question("fresh", redated))
  expect not board().allows("ann", :apprentice, db => db.add_question("new", redated))
}

test "only someone who has the skill and hasn't left answers, while the question is open" {
  user_id = each("greta", "ida", "otto", "ute")
  expect board().allows(user_id, :foreman, db => db.add_answer("new", answer_by(user_id)))
    == (user_id is "greta" | "ida")
  late = answer_by(user_id, question_id: each("settled", "missing"))
  expect not board().allows(user_id, :foreman, db => db.add_answer("new", late))
}

test "only its author writes an answer, and it stays where it is" {
  expect not board().allows("ida", :veteran, db => db.add_answer("new", answer_by("greta")))
  expect not board().allows("ida", :veteran, db => db.put_answer("untried", answer_by("ida")))
  expect not board().allows("greta", :veteran, db => db.put_answer("untried", answer_by("ida")))
  expect not board().allows("greta", :veteran, db => db.answers.remove("untried"))
  moved = answer_by("greta", question_id: "fresh")
  expect not board().allows("greta", :veteran, db => db.put_answer("untried", moved))
}

test "an answer doesn't change once it has been tried" {
  (id, revised) = (each(answer_ids), answer_by("greta", steps: "Cool it."))
  expect board().allows("greta", :veteran, db => db.put_answer(id, revised)) == (id == "untried")
}

test "only the asker adds a try, and none is changed" {
  expect board().allows("ann", :apprentice, db => db.add_trial("worked", trial(:failed)))
  expect not board().allows("bo", each(Role.all), db => db.add_trial("worked", trial(:failed)))
  expect not board().allows("ann", :apprentice, db => db.add_trial("accepted", trial(:failed)))
  expect not board().allows("ann", :apprentice, db => db.trials.remove("worked"))
  rewritten = [trial(:worked), trial(:worked), trial(:worked)].list()
  expect not board().allows("ann", :apprentice, db => db.trials.put("worked", rewritten))
}

test "a try that didn't work says what happened" {
  (id, outcome, note) = (each("untried", "worked"), each(Outcome.all), each("", " \n", "It chips."))
  expect board().allows("ann", :apprentice, db => db.add_trial(id, trial(outcome, note: note)))
    == (outcome is :worked or note == "It chips.")
}

test "only the asker accepts, after a try that worked" {
  id = each(answer_ids)
  expect board().allows("ann", :apprentice, db => db.set_status("open", :accepted(id)))
    == (id == "worked")
  expect not board().allows("bo", each(Role.all), db => db.set_status("open", :accepted(id)))
  expect not board().allows("ann", :apprentice, db => db.set_status("fresh", :accepted(id)))
}

test "a change that accepts an answer can't bring its own try" {
  id = each("untried", "stopped working")
  expect not board().allows("ann", :apprentice, db => {
    db.add_trial(id, trial(:worked))
    db.set_status("open", :accepted(id))
  })
}

test "an accepted answer stays accepted" {
  status = each(Status.open, Status.withdrawn("ann"))
  expect not board().allows("ann", each(Role.all), db => db.set_status("settled", status))
}

test "a remark is in its writer's name, and isn't changed" {
  expect board().allows("bo", :apprentice, db => db.add_remark("open", "new", remark_by("bo")))
  expect not board().allows("bo", :foreman, db => db.add_remark("open", "new", remark_by("ann")))
  changed = remark_by("ann", text: "No thanks.")
  expect not board().allows("ann", :apprentice, db => db.remarks.put(("open", "first"), changed))
  expect not board().allows("ann", :apprentice, db => db.remarks.remove(("open", "first")))
}

test "a remark is on a question that exists, whether it's open or closed" {
  id = each("open", "settled", "dropped", "missing")
  expect board().allows("bo", :veteran, db => db.add_remark(id, "new", remark_by("bo")))
    == (id != "missing")
}

test "an answer, a try and a remark are dated when they're written, and an answer isn't redated" {
  at = right_now + each(-1ms, 0ms, 1ms)
  is_now = at == right_now
  answer = Answer { ..answer_by("greta", steps: "Cool it."), written_at: at }
  expect board().allows("greta", :veteran, db => db.add_answer("new", answer)) == is_now
  expect board().allows("greta", :veteran, db => db.put_answer("untried", answer)) == is_now
  (id, tried) = (each("untried", "worked"), Trial { ..trial(:worked), tried_at: at })
  expect board().allows("ann", :apprentice, db => db.add_trial(id, tried)) == is_now
  remark = Remark { ..remark_by("bo"), written_at: at }
  expect board().allows("bo", :apprentice, db => db.add_remark("open", "new", remark)) == is_now
}

// ## Lessons

// Greta and Otto have polishing, and he leaves on March 11. Greta's lesson "started" has just
// begun, and Otto's "planned" is on March 10. Ann has a place in each. Bo leaves on March 9, and Cy
// on March 10.
fn diary() -> State {
  var db = State {}
  for id in ["polishing", "coating"] { db.put_skill(id, Skill { name: "Some {id}", summary: "" }) }
  db.put_career("greta", Career { skills: ["polishing"] })
  db.put_career("otto", Career { skills: ["polishing"], last_day: day("2027-03-11") })
  db.put_career("bo", Career { last_day: day("2027-03-09") })
  db.put_career("cy", Career { last_day: day("2027-03-10") })
  db.add_lesson("started", started())
  db.add_lesson("planned", planned())
  db
}

fn started() -> Lesson { with_learners(lesson_by("greta", "03-01"), ["ann"]) }

fn planned() -> Lesson { with_learners(lesson_by("otto", "03-10"), ["ann"]) }

fn with_learners(lesson: Lesson, learner_ids: List<Text>) -> Lesson {
  Lesson { ..lesson, learner_ids }
}

fn cancelled(lesson: Lesson, why: Cancellation) -> Lesson { Lesson { ..lesson, cancelled: why } }

fn lesson_by(teacher_id: Str, date: Str, from: Str = "10:00", to: Str = "11:00") -> Lesson {
  slot = slot_on(date, from: from, to: to)
  Lesson { teacher_id, skill_id: "polishing", slot, places: 2, note: "" }
}

fn may_save(user_id: Str, role: Role, id: Str, lesson: Lesson) -> Bool {
  diary().allows(user_id, role, db => db.lessons.put(id, lesson))
}

test "its teacher offers a lesson, for a time when they could give it" {
  role = each(Role.all)
  expect may_save("otto", role, "new", lesson_by("otto", "03-11")) == (role is not :newcomer)
  expect may_save("otto", :veteran, "new", lesson_by("otto", "03-01", from: "10:01"))
  expect not may_save("otto", role, "new", lesson_by("otto", "03-01"))
  expect not may_save("otto", role, "new", lesson_by("otto", "03-12"))
  expect not may_save("greta", role, "new", lesson_by("otto", "03-11"))
  expect not may_save("ann", role, "new", lesson_by("ann", "03-11"))
  expect not may_save("otto", role, "new", with_learners(lesson_by("otto", "03-11"), ["ann"]))
}

test "a lesson stays, with its teacher, skill, places and note" {
  edited = each(
    Lesson { ..planned(), teacher_id: "greta" },
    Lesson { ..planned(), skill_id: "coating" },
    Lesson { ..planned(), places: 3 },
    Lesson { ..planned(), note: "Bring a loupe." },
  )

  expect not may_save("otto", :foreman, "planned", edited)
  expect not diary().allows("otto", :foreman, db => db.lessons.remove("planned"))
}

fn moved(lesson: Lesson, date: Str, from: Str = "10:00") -> Lesson {
  Lesson { ..lesson, slot: lesson_by("", date, from: from).slot, moved_from: lesson.slot }
}

test "only its teacher moves a lesson, and never once it has started or been cancelled" {
  (user_id, role) = (each("otto", "greta", "ann"), each(Role.all))
  expect may_save(user_id, role, "planned", moved(planned(), "03-09"))
    == (user_id == "otto" and role is not :newcomer)
  expect not may_save(user_id, role, "started", moved(started(), "03-09"))

  dropped = cancelled(planned(), :by_person("otto"))
  var before = diary()
  before.put_lesson("planned", dropped)
  expect not before.allows(user_id, role, db => db.put_lesson("planned", moved(dropped, "03-09")))
}

test "a lesson is moved to a time in the future when everyone in it is there, and free" {
  (learner_id, date, from, is_allowed) = each(
    ("cy", "03-01", "10:00", false),
    ("cy", "03-01", "10:01", true),
    ("ann", "03-01", "10:01", false),
    ("ann", "03-10", "10:30", true),
    ("ann", "03-11", "10:00", true),
    ("cy", "03-11", "10:00", false),
    ("ann", "03-12", "10:00", false),
  )

  lesson = with_learners(planned(), [learner_id])
  var before = diary()
  before.put_lesson("planned", lesson)
  after = moved(lesson, date, from: from)
  expect before.allows("otto", :veteran, db => db.put_lesson("planned", after)) == is_allowed
}

test "a move records the slot that it left, and keeps all else" {
  fair = moved(planned(), "03-09")
  edited = each(
    Lesson { ..planned(), slot: fair.slot },
    Lesson { ..planned(), moved_from: fair.slot },
    Lesson { ..fair, moved_from: started().slot },
    with_learners(fair, []),
    cancelled(fair, :by_person("otto")),
  )

  expect not may_save("otto", :foreman, "planned", edited)
  expect not may_save("otto", :foreman, "new", moved(lesson_by("otto", "03-08"), "03-09"))
}

test "a skill that has a lesson isn't removed" {
  var before = State {}
  before.put_skill("polishing", Skill { name: "Polishing", summary: "" })
  before.add_lesson("started", started())
  expect not before.allows("ute", :foreman, db => db.remove_skill("polishing"))
}

test "an apprentice takes one place for themselves, by their last day" {
  (user_id, role) = (each("ann", "bo", "cy", "otto"), each(Role.all))
  expect may_save(user_id, role, "planned", with_learners(planned(), ["ann", user_id]))
    == (user_id == "cy" and role is :apprentice)
  expect not may_save(user_id, role, "planned", with_learners(planned(), ["ann", "di"]))
  expect not may_save(user_id, role, "planned", with_learners(planned(), ["di"]))
}

test "a place is only freed by its learner, or by their leaving" {
  (user_id, role) = (each("ann", "cy", "otto"), each(Role.apprentice, Role.veteran, Role.foreman))
  expect may_save(user_id, role, "planned", with_learners(planned(), [])) == (user_id == "ann")
}

test "a lesson that has started keeps its learners, and stands" {
  expect not may_save("greta", :foreman, "started", cancelled(started(), :by_person("greta")))
  expect not may_save("ann", :apprentice, "started", with_learners(started(), []))
  expect not may_save("cy", :apprentice, "started", with_learners(started(), ["ann", "cy"]))
}

test "nobody is in two lessons at once, as teacher or learner" {
  (from, to, is_clear) = each(
    ("09:00", "10:00", true),
    ("09:00", "10:01", false),
    ("09:00", "12:00", false),
    ("10:00", "11:00", false),
    ("10:20", "10:40", false),
    ("10:59", "12:00", false),
    ("11:00", "12:00", true),
  )

  expect may_save("otto", :veteran, "new", lesson_by("otto", "03-10", from: from, to: to))
    == is_clear
  expect may_save("otto", :veteran, "new", lesson_by("otto", "03-09", from: from, to: to))

  gretas = lesson_by("greta", "03-10", from: from, to: to)
  var before = diary()
  before.add_lesson("other", gretas)
  for id in ["ann", "cy"] {
    expect before.allows(id, :apprentice, db => db.put_lesson("other", with_learners(gretas, [id])))
      == (is_clear or id == "cy")
  }
}

test "its teacher or a foreman cancels a lesson, in their own name" {
  (user_id, role) =
    (each("otto", "greta", "ann"), each(Role.apprentice, Role.veteran, Role.foreman))
  expect may_save(user_id, role, "planned", cancelled(planned(), :by_person(user_id)))
    == (user_id == "otto" or role is :foreman)
  expect not may_save(user_id, role, "planned", cancelled(planned(), :by_person("ute")))
  expect not may_save("otto", role, "new", cancelled(lesson_by("otto", "03-11"), :by_person("ute")))
}

test "a cancelled lesson never changes again, and is in nobody's way" {
  (dropped, role) = (cancelled(planned(), :by_person("otto")), each(Role.apprentice, Role.foreman))
  var before = diary()
  before.put_lesson("planned", dropped)
  for (user_id, lesson) in [
    ("otto", planned()),
    ("ute", cancelled(planned(), :by_person("ute"))),
    ("ann", with_learners(dropped, [])),
    ("cy", with_learners(dropped, ["ann", "cy"])),
  ] {
    expect not before.allows(user_id, role, db => db.put_lesson("planned", lesson))
  }

  expect before.allows("otto", role, db => db.add_lesson("new", lesson_by("otto", "03-10")))
}

test "nobody is left with a lesson that they can't be at or give" {
  (date, today) = (each("2027-03-09", "2027-03-10"), day("2027-03-01"))
  for id in ["otto", "ann"] {
    leaving = Career { skills: ["polishing"], last_day: day(date) }
    expect diary().allows("ute", :foreman, db => db.put_career(id, leaving))
      == (date == "2027-03-10")
    expect not diary().allows("ute", :foreman, db => db.shut_out(id, today))
  }

  expect not diary().allows("ute", :foreman, db => db.put_career("otto", Career {}))
  expect not diary().allows("ute", :foreman, db => db.remove_person("otto"))

  // Greta's only lesson has started.
  expect diary().allows("ute", :foreman, db => db.shut_out("greta", today))
}

test "a change of plans cancels a lesson for a true reason, and frees just its own learner's place" {
  why = each(Cancellation.teacher_disabled, Cancellation.teacher_leaves, Cancellation.skill_taken)
  leaving = Career { skills: ["polishing"], last_day: day("2027-03-09") }
  expect not may_save("ute", :foreman, "planned", cancelled(planned(), why))
  for (career, true_reason) in [
    (copy leaving, Cancellation.teacher_leaves),
    (Career {}, Cancellation.skill_taken),
  ] {
    expect diary().allows("ute", :foreman, db => {
      db.put_career("otto", career)
      db.put_lesson("planned", cancelled(planned(), why))
    }) == (why == true_reason)
  }

  for id in ["ann", "cy"] {
    expect diary().allows("ute", :foreman, db => {
      db.put_career(id, leaving)
      db.put_lesson("planned", with_learners(planned(), []))
    }) == (id == "ann")
  }
}

test "only its teacher records which learners came, once it has started" {
  (user_id, role) = (each("greta", "otto", "ann"), each(Role.apprentice, Role.foreman))
  came_ids = each<List<Text>>([], ["ann"], ["ann", "cy"])
  expect may_save(user_id, role, "started", Lesson { ..started(), came_ids })
    == (user_id == "greta" and not came_ids.has("cy"))
  expect not may_save(user_id, role, "planned", Lesson { ..planned(), came_ids })
  expect not may_save("otto", role, "new", Lesson { ..lesson_by("otto", "03-11"), came_ids })
}

test "a change to someone's record touches only the lessons that it upsets" {
  skilled = Career { skills: ["polishing"] }
  expect diary().allows("greta", :foreman, db => db.put_career("ann", skilled))
  expect not diary().allows("greta", :foreman, db => {
    db.put_lesson("started", Lesson { ..started(), came_ids: ["ann"] })
    db.put_career("ann", skilled)
  })
}

test "a lesson changes no question, answer or try" {
  question = question_by("cy")
  expect diary().allows("cy", :apprentice, db => db.add_question("new", question))
  expect not diary().allows("cy", :apprentice, db => {
    db.put_lesson("planned", with_learners(planned(), ["ann", "cy"]))
    db.add_question("new", question)
  })
}

// These tests break each rule about lessons in rules.stet on purpose, as state.tests does the rest.
import ./deadlines { day }
import ./lessons { clock }
import ./schedule { Cancellation }

// It's 10:00 in Germany on March 1. Greta and Otto have polishing, and he leaves on March 11.
// Greta's lesson "started" has just begun, and Otto's "planned" is on March 10. Ann has a place in
// each. Bo leaves on March 9, and Cy on March 10.
fn with_lessons() -> State {
  var db = State {}
  for id in ["polishing", "coating"] { db.put_skill(id, Skill { name: "Some {id}", summary: "" }) }
  db.put_career("greta", Career { skills: ["polishing"] })
  db.put_career("otto", Career { skills: ["polishing"], last_day: day("2027-03-11") })
  db.put_career("bo", Career { last_day: day("2027-03-09") })
  db.put_career("cy", Career { last_day: day("2027-03-10") })
  db.add_lesson("started", started())
  db.add_lesson("planned", planned())
  db
}

fn started() -> Lesson { with_learners(lesson_by("greta", "03-01"), ["ann"]) }

fn planned() -> Lesson { with_learners(lesson_by("otto", "03-10"), ["ann"]) }

fn with_learners(lesson: Lesson, learner_ids: List<Text>) -> Lesson {
  Lesson { ..lesson, learner_ids }
}

fn cancelled(lesson: Lesson, why: Cancellation) -> Lesson { Lesson { ..lesson, cancelled: why } }

fn lesson_by(teacher_id: Str, date: Str, from: Str = "10:00", to: Str = "11:00") -> Lesson {
  slot = Slot { day: day("2027-{date}"), start: clock(from), end: clock(to) }
  Lesson { teacher_id, skill_id: "polishing", slot, places: 2, note: "" }
}

fn may_change(user_id: Str, role: Role, make_edit: fn(edit State)) -> Bool {
  passes(with_lessons(), user_id, role, make_edit)
}

fn passes(before: State, user_id: Str, role: Role, make_edit: fn(edit State)) -> Bool {
  now = time.parse("2027-03-01T09:00:00Z") else never
  var after = copy before, tx = saved_state.fake_tx(user_id, now, role.rank())
  make_edit(edit after)
  saved_state.run_rules(before, after, edit tx)
  tx.broken_rule is none
}

fn may_save(user_id: Str, role: Role, id: Str, lesson: Lesson) -> Bool {
  may_change(user_id, role, db => db.lessons.put(id, lesson))
}

test "its teacher offers a lesson, for a time when they could give it" {
  role = each(Role.all)
  expect may_save("otto", role, "new", lesson_by("otto", "03-11")) == (role is not :newcomer)
  expect may_save("otto", :veteran, "new", lesson_by("otto", "03-01", from: "10:01"))
  expect not may_save("otto", role, "new", lesson_by("otto", "03-01"))
  expect not may_save("otto", role, "new", lesson_by("otto", "03-12"))
  expect not may_save("greta", role, "new", lesson_by("otto", "03-11"))
  expect not may_save("ann", role, "new", lesson_by("ann", "03-11"))
  expect not may_save("otto", role, "new", with_learners(lesson_by("otto", "03-11"), ["ann"]))
}

test "a lesson stays, with its teacher, skill, places and note" {
  edited = each(
    Lesson { ..planned(), teacher_id: "greta" },
    Lesson { ..planned(), skill_id: "coating" },
    Lesson { ..planned(), places: 3 },
    Lesson { ..planned(), note: "Bring a loupe." },
  )

  expect not may_save("otto", :foreman, "planned", edited)
  expect not may_change("otto", :foreman, db => db.lessons.remove("planned"))
}

fn moved(lesson: Lesson, date: Str, from: Str = "10:00") -> Lesson {
  Lesson { ..lesson, slot: lesson_by("", date, from: from).slot, moved_from: lesson.slot }
}

test "only its teacher moves a lesson, and never once it has started or been cancelled" {
  (user_id, role) = (each("otto", "greta", "ann"), each(Role.all))
  expect may_save(user_id, role, "planned", moved(planned(), "03-09"))
    == (user_id == "otto" and role is not :newcomer)
  expect not may_save(user_id, role, "started", moved(started(), "03-09"))

  dropped = cancelled(planned(), :by_person("otto"))
  var before = with_lessons()
  before.put_lesson("planned", dropped)
  expect not passes(before, user_id, role, db => db.put_lesson("planned", moved(dropped, "03-09")))
}

test "a lesson is moved to a time in the future when everyone in it is there, and free" {
  (learner_id, date, from, is_allowed) = each(
    ("cy", "03-01", "10:00", false),
    ("cy", "03-01", "10:01", true),
    ("ann", "03-01", "10:01", false),
    ("ann", "03-10", "10:30", true),
    ("ann", "03-11", "10:00", true),
    ("cy", "03-11", "10:00", false),
    ("ann", "03-12", "10:00", false),
  )

  lesson = with_learners(planned(), [learner_id])
  var before = with_lessons()
  before.put_lesson("planned", lesson)
  after = moved(lesson, date, from: from)
  expect passes(before, "otto", :veteran, db => db.put_lesson("planned", after)) == is_allowed
}

test "a move records the slot that it left, and keeps all else" {
  fair = moved(planned(), "03-09")
  edited = each(
    Lesson { ..planned(), slot: fair.slot },
    Lesson { ..planned(), moved_from: fair.slot },
    Lesson { ..fair, moved_from: started().slot },
    with_learners(fair, []),
    cancelled(fair, :by_person("otto")),
  )

  expect not may_save("otto", :foreman, "planned", edited)
  expect not may_save("otto", :foreman, "new", moved(lesson_by("otto", "03-08"), "03-09"))
}

test "a skill that has a lesson isn't removed" {
  var before = State {}
  before.put_skill("polishing", Skill { name: "Polishing", summary: "" })
  before.add_lesson("started", started())
  expect not passes(before, "ute", :foreman, db => db.remove_skill("polishing"))
}

test "an apprentice takes one place for themselves, by their last day" {
  (user_id, role) = (each("ann", "bo", "cy", "otto"), each(Role.all))
  expect may_save(user_id, role, "planned", with_learners(planned(), ["ann", user_id]))
    == (user_id == "cy" and role is :apprentice)
  expect not may_save(user_id, role, "planned", with_learners(planned(), ["ann", "di"]))
  expect not may_save(user_id, role, "planned", with_learners(planned(), ["di"]))
}

test "a place is only freed by its learner, or by their leaving" {
  (user_id, role) = (each("ann", "cy", "otto"), each(Role.apprentice, Role.veteran, Role.foreman))
  expect may_save(user_id, role, "planned", with_learners(planned(), [])) == (user_id == "ann")
}

test "a lesson that has started keeps its learners, and stands" {
  expect not may_save("greta", :foreman, "started", cancelled(started(), :by_person("greta")))
  expect not may_save("ann", :apprentice, "started", with_learners(started(), []))
  expect not may_save("cy", :apprentice, "started", with_learners(started(), ["ann", "cy"]))
}

test "nobody is in two lessons at once, as teacher or learner" {
  (from, to, is_clear) = each(
    ("09:00", "10:00", true),
    ("09:00", "10:01", false),
    ("09:00", "12:00", false),
    ("10:00", "11:00", false),
    ("10:20", "10:40", false),
    ("10:59", "12:00", false),
    ("11:00", "12:00", true),
  )

  expect may_save("otto", :veteran, "new", lesson_by("otto", "03-10", from: from, to: to))
    == is_clear
  expect may_save("otto", :veteran, "new", lesson_by("otto", "03-09", from: from, to: to))

  gretas = lesson_by("greta", "03-10", from: from, to: to)
  var before = with_lessons()
  before.add_lesson("other", gretas)
  for id in ["ann", "cy"] {
    expect passes(before, id, :apprentice, db => db.put_lesson("other", with_learners(gretas, [
      id,
    ]))) == (is_clear or id == "cy")
  }
}

test "its teacher or a foreman cancels a lesson, in their own name" {
  (user_id, role) =
    (each("otto", "greta", "ann"), each(Role.apprentice, Role.veteran, Role.foreman))
  expect may_save(user_id, role, "planned", cancelled(planned(), :by_person(user_id)))
    == (user_id == "otto" or role is :foreman)
  expect not may_save(user_id, role, "planned", cancelled(planned(), :by_person("ute")))
  expect not may_save("otto", role, "new", cancelled(lesson_by("otto", "03-11"), :by_person("ute")))
}

test "a cancelled lesson never changes again, and is in nobody's way" {
  (dropped, role) = (cancelled(planned(), :by_person("otto")), each(Role.apprentice, Role.foreman))
  var before = with_lessons()
  before.put_lesson("planned", dropped)
  for (user_id, lesson) in [
    ("otto", planned()),
    ("ute", cancelled(planned(), :by_person("ute"))),
    ("ann", with_learners(dropped, [])),
    ("cy", with_learners(dropped, ["ann", "cy"])),
  ] {
    expect not passes(before, user_id, role, db => db.put_lesson("planned", lesson))
  }

  expect passes(before, "otto", role, db => db.add_lesson("new", lesson_by("otto", "03-10")))
}

test "nobody is left with a lesson that they can't be at or give" {
  (date, today) = (each("2027-03-09", "2027-03-10"), day("2027-03-01"))
  for id in ["otto", "ann"] {
    leaving = Career { skills: ["polishing"], last_day: day(date) }
    expect may_change("ute", :foreman, db => db.put_career(id, leaving)) == (date == "2027-03-10")
    expect not may_change("ute", :foreman, db => db.shut_out(id, today))
  }

  expect not may_change("ute", :foreman, db => db.put_career("otto", Career {}))
  expect not may_change("ute", :foreman, db => db.remove_person("otto"))

  // Greta's only lesson has started.
  expect may_change("ute", :foreman, db => db.shut_out("greta", today))
}

test "a change of plans cancels a lesson for a true reason, and frees just its own learner's place" {
  why = each(Cancellation.teacher_disabled, Cancellation.teacher_leaves, Cancellation.skill_taken)
  leaving = Career { skills: ["polishing"], last_day: day("2027-03-09") }
  expect not may_save("ute", :foreman, "planned", cancelled(planned(), why))
  for (career, true_reason) in [
    (copy leaving, Cancellation.teacher_leaves),
    (Career {}, Cancellation.skill_taken),
  ] {
    expect may_change("ute", :foreman, db => {
      db.put_career("otto", career)
      db.put_lesson("planned", cancelled(planned(), why))
    }) == (why == true_reason)
  }

  for id in ["ann", "cy"] {
    expect may_change("ute", :foreman, db => {
      db.put_career(id, leaving)
      db.put_lesson("planned", with_learners(planned(), []))
    }) == (id == "ann")
  }
}

test "only its teacher records which learners came, once it has started" {
  (user_id, role) = (each("greta", "otto", "ann"), each(Role.apprentice, Role.foreman))
  came_ids = each<List<Text>>([], ["ann"], ["ann", "cy"])
  expect may_save(user_id, role, "started", Lesson { ..started(), came_ids })
    == (user_id == "greta" and not came_ids.has("cy"))
  expect not may_save(user_id, role, "planned", Lesson { ..planned(), came_ids })
  expect not may_save("otto", role, "new", Lesson { ..lesson_by("otto", "03-11"), came_ids })
}

test "a change to someone's record touches only the lessons that it upsets" {
  skilled = Career { skills: ["polishing"] }
  expect may_change("greta", :foreman, db => db.put_career("ann", skilled))
  expect not may_change("greta", :foreman, db => {
    db.put_lesson("started", Lesson { ..started(), came_ids: ["ann"] })
    db.put_career("ann", skilled)
  })
}

test "a lesson changes no question, answer or try" {
  asked_at = time.parse("2027-03-01T09:00:00Z") else never
  question = Question {
    asker_id: "cy",
    skill_id: "polishing",
    title: "Pitch?",
    details: "",
    asked_at,
  }

  expect may_change("cy", :apprentice, db => db.add_question("new", question))
  expect not may_change("cy", :apprentice, db => {
    db.put_lesson("planned", with_learners(planned(), ["ann", "cy"]))
    db.add_question("new", question)
  })
}

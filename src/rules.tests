// These tests break each rule about lessons in rules.stet on purpose, as state.tests does the rest.
import ./deadlines { day }
import ./lessons { clock }

// It's 10:00 in Germany on March 1. Greta and Otto have polishing, and he leaves on March 11.
// Greta's lesson "started" has just begun, and Otto's "planned" is on March 10.
fn with_lessons() -> State {
  var db = State {}
  for id in ["polishing", "coating"] { db.put_skill(id, Skill { name: "Some {id}", summary: "" }) }
  db.put_career("greta", Career { skills: ["polishing"] })
  db.put_career("otto", Career { skills: ["polishing"], last_day: day("2027-03-11") })
  db.add_lesson("started", started())
  db.add_lesson("planned", planned())
  db
}

fn started() -> Lesson { lesson_by("greta", "03-01") }

fn planned() -> Lesson { lesson_by("otto", "03-10") }

fn lesson_by(teacher_id: Str, date: Str, from: Str = "10:00", to: Str = "11:00") -> Lesson {
  slot = Slot { day: day("2027-{date}"), start: clock(from), end: clock(to) }
  Lesson { teacher_id, skill_id: "polishing", slot, places: 2, note: "" }
}

fn may_change(user_id: Str, role: Role, make_edit: fn(edit State)) -> Bool {
  (before, now) = (with_lessons(), time.parse("2027-03-01T09:00:00Z") else never)
  var after = copy before, tx = saved_state.fake_tx(user_id, now, role.rank())
  make_edit(edit after)
  saved_state.run_rules(before, after, edit tx)
  tx.broken_rule is none
}

fn may_save(user_id: Str, role: Role, id: Str, lesson: Lesson) -> Bool {
  may_change(user_id, role, db => db.lessons.put(id, lesson))
}

test "its teacher offers a lesson, for a time when they could give it" {
  role = each(Role.all)
  expect may_save("otto", role, "new", lesson_by("otto", "03-11")) == (role is not :newcomer)
  expect may_save("otto", :veteran, "new", lesson_by("otto", "03-01", from: "10:01"))
  expect not may_save("otto", role, "new", lesson_by("otto", "03-01"))
  expect not may_save("otto", role, "new", lesson_by("otto", "03-12"))
  expect not may_save("greta", role, "new", lesson_by("otto", "03-11"))
  expect not may_save("ann", role, "new", lesson_by("ann", "03-11"))
}

test "a lesson is never edited or deleted" {
  edited = each(
    Lesson { ..planned(), teacher_id: "greta" },
    Lesson { ..planned(), skill_id: "coating" },
    Lesson { ..planned(), slot: lesson_by("otto", "03-09").slot },
    Lesson { ..planned(), places: 3 },
    Lesson { ..planned(), note: "Bring a loupe." },
  )

  expect not may_save("otto", :foreman, "planned", edited)
  expect not may_change("otto", :foreman, db => db.lessons.remove("planned"))
}

test "a skill that has a lesson isn't removed" {
  var before = State {}, tx = saved_state.fake_tx("ute", Moment.epoch(), Role.foreman.rank())
  before.put_skill("polishing", Skill { name: "Polishing", summary: "" })
  before.add_lesson("started", started())
  var after = copy before
  after.remove_skill("polishing")
  saved_state.run_rules(before, after, edit tx)
  expect tx.broken_rule is not none
}

// Offering, moving and cancelling a lesson at the bench, taking a place, and recording who came.
import calls { Edit, Seen }
import time { Date }
import server/backend { Tx }
import ./schedule { BenchTime, Lesson, LessonNote, Places, Slot }
import ./state { SkillId, State, Viewer }

// The part of a lesson that its teacher writes.
pub data Offer {
  skill_id: SkillId,
  day: Date,
  start: BenchTime,
  end: BenchTime,
  places: Places,
  note: LessonNote = "",
}

// A day and times as they're typed, which may not make a slot.
pub data Timing { day: Date, start: BenchTime, end: BenchTime }

fn Timing.new(slot: Slot) -> Timing { Timing { day: slot.day, start: slot.start, end: slot.end } }

fn Timing.slot(self) -> Slot {
  if @end <= @start {
    fail calls.invalid("A lesson has to end after it starts.", field: "end")
  }

  Slot { day: @day, start: @start, end: @end }
}

export mutation offer(edit db: State, edit tx: Tx, details: Offer) -> Text {
  teacher = Viewer.acting_in(tx)
  Offer { skill_id, day, start, end, places, note } = details
  slot = Timing { day, start, end }.slot()
  _ = db.skill(teacher, skill_id)
  if db.offer_refusal(teacher, skill_id, slot) is some(reason) { fail calls.forbidden(reason) }
  db.check_free_during(teacher, teacher.id, slot)
  id = tx.new_id()
  db.add_lesson(id, Lesson { teacher_id: teacher.id, skill_id, slot, places, note })
  id
}

export mutation move(edit db: State, edit tx: Tx, id: Text, change: Edit<Timing>) -> Timing {
  claim if succeeds {
    (old db).saved_lesson(id) is some(was)
      and db.saved_lesson(id) is some(now)
      and asks_for(change, was.slot, now.slot)
  }

  teacher = Viewer.acting_in(tx)
  lesson = db.lesson_to(teacher, :move, id)
  slot = change.over(Timing(lesson.slot), message: moved_meanwhile).slot()
  if slot != lesson.slot {
    db.check_new_slot(teacher, id, lesson, slot)
    db.put_lesson(id, Lesson { ..lesson, slot, moved_from: lesson.slot })
  }

  Timing(slot)
}

// Whether the form showed the first slot, and the second was typed in it.
spec fn asks_for(change: Edit<Timing>, was: Slot, now: Slot) -> Bool {
  shown = Timing { day: was.day, start: was.start, end: was.end }
  typed = change.over(shown) catch _ { return false }
  (typed.day, typed.start, typed.end) == (now.day, now.start, now.end)
}

const moved_meanwhile = "This lesson has just been moved. Check its new time, and try again."

// What someone goes by when they cancel. A new time or a new learner may change their mind.
pub data Arrangement { slot: Slot, learner_ids: List<Text> }

export mutation cancel(edit db: State, edit tx: Tx, id: Text, seen: Seen<Arrangement>) {
  claim if succeeds { (old db).saved_lesson(id)?.slot == seen.value.slot }

  viewer = Viewer.acting_in(tx)
  lesson = db.lesson_to(viewer, :cancel, id)
  seen.check_unchanged(Arrangement { slot: lesson.slot, learner_ids: lesson.learner_ids })
  db.put_lesson(id, Lesson { ..lesson, cancelled: :by_person(viewer.id) })
}

export mutation take_place(edit db: State, edit tx: Tx, id: Text, seen: Seen<Slot>) {
  claim if succeeds { (old db).saved_lesson(id)?.slot == seen.value }

  learner = Viewer.acting_in(tx)
  lesson = db.lesson_to(learner, :take_place, id)
  seen.check_unchanged(lesson.slot, message: moved_meanwhile)
  db.check_free_during(learner, learner.id, lesson.slot)
  db.put_lesson(id, Lesson { ..lesson, learner_ids: lesson.learner_ids + [learner.id] })
}

export mutation give_up_place(edit db: State, edit tx: Tx, id: Text) {
  learner = Viewer.acting_in(tx)
  db.put_lesson(id, db.lesson_to(learner, :give_up_place, id).without_learner(learner.id))
}

pub data Attendance { came_ids: List<Text> = [] }

export mutation record_attendance(
  edit db: State,
  edit tx: Tx,
  id: Text,
  change: Edit<Attendance>,
) -> Attendance {
  lesson = db.lesson_to(Viewer.acting_in(tx), :record_attendance, id)
  typed = change.over(Attendance { came_ids: lesson.came_ids else [] })
  if not typed.came_ids.all(it => lesson.learner_ids.has(it)) {
    fail calls.invalid("Only someone who had a place can be recorded as having come.")
  }

  came_ids = lesson.learner_ids.filter(it => typed.came_ids.has(it))
  db.put_lesson(id, Lesson { ..lesson, came_ids })
  Attendance { came_ids }
}

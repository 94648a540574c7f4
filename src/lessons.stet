// Offering a lesson at the bench.
import calls
import time { Date }
import server/backend { Tx }
import ./schedule { BenchTime, Lesson, LessonNote, Places, Slot }
import ./state { SkillId, State, Viewer }

// The part of a lesson that its teacher writes.
pub data Offer {
  skill_id: SkillId,
  day: Date,
  start: BenchTime,
  end: BenchTime,
  places: Places,
  note: LessonNote = "",
}

export mutation offer(edit db: State, edit tx: Tx, details: Offer) -> Text {
  teacher = Viewer.acting_in(tx)
  Offer { skill_id, day, start, end, places, note } = details
  if end <= start {
    fail calls.invalid("A lesson has to end after it starts.", field: "end")
  }

  slot = Slot { day, start, end }
  _ = db.skill(teacher, skill_id)
  if db.offer_refusal(teacher, skill_id, slot) is some(reason) { fail calls.forbidden(reason) }
  id = tx.new_id()
  db.add_lesson(id, Lesson { teacher_id: teacher.id, skill_id, slot, places, note })
  id
}

// What a lesson is, and when. These are plain functions of a lesson and the workshop's clock.
import time { Date, TimeOfDay }
import zone { LocalTime }
import ./deadlines { Career }

// A form shows the message that follows each `where`.
pub type BenchTime = TimeOfDay
  where 5 * 3_600_000 <= it.ms_since_midnight() <= 22 * 3_600_000,
    "Choose a time from 05:00 to 22:00."

pub type Places = Int where 1 <= it <= 6, "A lesson has 1 to 6 places."
pub type LessonNote = Text where it.char_count() <= 300, "Keep this to 300 characters."

// This is by the German clock. That only jumps at night, between 02:00 and 03:00, so a slot can be
// compared with it as it reads.
pub data Slot { day: Date, start: BenchTime, end: BenchTime } where start < end

pub fn Slot.has_started(self, now: LocalTime) -> Bool { (@day, @start) <= (now.date, now.time) }

pub fn Slot.has_ended(self, now: LocalTime) -> Bool { (@day, @end) <= (now.date, now.time) }

// One may start as another ends.
pub fn Slot.overlaps(self, other: Slot) -> Bool {
  @day == other.day and @start < other.end and other.start < @end
}

// All but the first follow from a foreman's change to the teacher's record.
pub type Cancellation = by_person(id: Text) | teacher_disabled | teacher_leaves | skill_taken

// `learner_ids` are in the order that they took their places. They stay if it's cancelled, so that
// they still see it as theirs. `came_ids` is none until its teacher has recorded who came.
// `moved_from` is the slot that it had before its latest move.
pub data Lesson {
  teacher_id: Text,
  skill_id: Text,
  slot: Slot,
  places: Places,
  note: LessonNote,
  learner_ids: List<Text> = [],
  cancelled: Cancellation? = none,
  came_ids: List<Text>? = none,
  moved_from: Slot? = none,
} where learner_ids.size <= places

pub fn Lesson.is_to_come(self, now: LocalTime) -> Bool {
  @cancelled is none and not @slot.has_started(now)
}

pub fn Lesson.free_places(self) -> Int { @places - @learner_ids.size }

// Whether it takes up that person's time.
pub fn Lesson.occupies(self, person_id: Str) -> Bool {
  @cancelled is none and (@teacher_id == person_id or @learner_ids.has(person_id))
}

// Whether someone with that career could play their part in it, if they have one.
pub fn Lesson.suits(self, person_id: Str, career: Career) -> Bool {
  if @teacher_id == person_id { return career.can_answer(@skill_id, @slot.day) }
  not @learner_ids.has(person_id) or career.is_there_on(@slot.day)
}

pub fn Lesson.without_learner(self, person_id: Str) -> Lesson {
  Lesson { ..self, learner_ids: @learner_ids.filter(id => id != person_id) }
}

// What's left of it once someone, who now has that career, can't play their part.
pub fn Lesson.without(self, person_id: Str, career: Career, is_disabled: Bool) -> Lesson {
  if @teacher_id != person_id { return @without_learner(person_id) }
  Lesson { ..self, cancelled: why_cancelled(is_disabled, career.is_there_on(@slot.day)) }
}

table why_cancelled(is_disabled: Bool, is_there: Bool) -> Cancellation {
  true  | _     => :teacher_disabled
  false | false => :teacher_leaves
  false | true  => :skill_taken
}

// How many lessons a change to someone's record cancels, and how many of their places it frees.
pub data Fallout { lessons: Int = 0, places: Int = 0 }

// Lessons as the screens show them.
import unicode
import server/backend { Now, User }
import ./lessons { Attendance }
import ./schedule { Lesson, Slot }
import ./state
import ./state { LessonAction, State, Viewer }

pub data Learner { key id: Text, name: Text }

// `cancelled` says who cancelled it, or why. `is_teacher` and `is_learner` are about the reader,
// and `is_after_last_day` tells an apprentice why they're offered no place. Only a lesson to come
// has `moved_from`.
pub data ShownLesson {
  key id: Text,
  skill_name: Text,
  slot: Slot,
  moved_from: Slot?,
  teacher: Text,
  note: Text,
  learners: List<Learner>,
  free_places: Int,
  has_started: Bool,
  has_ended: Bool,
  cancelled: Text?,
  attendance: Attendance?,
  is_teacher: Bool,
  is_learner: Bool,
  is_after_last_day: Bool,
  allowed: List<LessonAction>,
}

fn ShownLesson.new(db: State, viewer: Viewer, id: Str, lesson: Lesson) -> ShownLesson {
  ShownLesson {
    id,
    skill_name: db.skill_name_of(viewer, lesson),
    slot: lesson.slot,
    moved_from: if lesson.is_to_come(viewer.now()) { lesson.moved_from } else { none },
    teacher: db.name_of(viewer, lesson.teacher_id),
    note: lesson.note,
    learners: lesson.learner_ids.map(it => Learner { id: it, name: db.name_of(viewer, it) }),
    free_places: lesson.free_places(),
    has_started: lesson.slot.has_started(viewer.now()),
    has_ended: lesson.slot.has_ended(viewer.now()),
    cancelled: cancellation_notice(db, viewer, lesson),
    attendance: lesson.came_ids.map(came_ids => Attendance { came_ids }),
    is_teacher: lesson.teacher_id == viewer.id,
    is_learner: lesson.learner_ids.has(viewer.id),
    is_after_last_day: viewer.role is :apprentice
      and not db.effective_career(viewer, viewer.id).is_there_on(lesson.slot.day),
    allowed: LessonAction.all.filter(action => db.lesson_refusal(viewer, action, lesson) is none),
  }
}

fn cancellation_notice(db: State, viewer: Viewer, lesson: Lesson) -> Text? {
  teacher = db.name_of(viewer, lesson.teacher_id)
  match try lesson.cancelled {
    :by_person(id) => "Cancelled by {db.name_of(viewer, id)}."
    :teacher_disabled => "Cancelled because {teacher}'s account was disabled."
    :teacher_leaves => "Cancelled because {teacher} will have left."
    :skill_taken => "Cancelled because this skill was taken off {teacher}'s record."
  }
}

// The lessons to come in a skill, soonest first.
pub fn to_come_in(db: State, viewer: Viewer, skill_id: Str) -> List<ShownLesson> {
  claim every id: Text {
    (any shown in result { shown.id == id })
      == (db.saved_lesson(id) is some(lesson)
        and lesson.skill_id == skill_id
        and state.is_coming(lesson, viewer.now()))
  }

  show_all(db, viewer, db.lessons_to_come_in(viewer, skill_id))
    .sorted_by(it => (it.slot.day, it.slot.start))
}

fn show_all(db: State, viewer: Viewer, lessons: Map<Text, Lesson>) -> List<ShownLesson> {
  claim result.map(it => it.id) == lessons.keys()

  lessons.map((id, lesson) => ShownLesson(db, viewer, id, lesson))
}

pub data SkillChoice { key id: Text, name: Text }

// `unended` has every lesson that hasn't ended, and `past` has page `number` of the others.
// `teachable` are the skills that the reader can offer a lesson in.
pub data Timetable {
  teachable: List<SkillChoice>,
  unended: List<ShownLesson>,
  past: List<ShownLesson>,
  number: Size,
  page_count: Size,
}

const page_size = 25

export query page(user: User, db: State, now: Now, number: Int) -> Timetable {
  viewer = Viewer(user, now)
  page_count = max(1, db.ended_lesson_count(viewer).ceil_div(page_size))
  shown = number.clamp(1, page_count)
  ended = db.ended_lessons(viewer, shown * page_size).map((id, lesson) => (copy id, copy lesson))
  Timetable {
    teachable: teachable_skills(db, viewer),
    unended: show_all(db, viewer, db.unended_lessons(viewer)),
    past: ended[(shown - 1) * page_size..].map(
      ((id, lesson)) => ShownLesson(db, viewer, id, lesson)
    ),
    number: shown,
    page_count,
  }
}

fn teachable_skills(db: State, viewer: Viewer) -> List<SkillChoice> {
  career = db.effective_career(viewer, viewer.id)
  career.skills
    .filter(id => career.can_answer(id, viewer.today))
    .map(id => SkillChoice { id, name: db.skill(viewer, id).name })
    .sorted_by(it => unicode.name_key(it.name))
}

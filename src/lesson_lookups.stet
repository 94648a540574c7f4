// Finds, counts and pages the lessons. As in lookups.stet, other modules need a Viewer for that.
part of state

pub fn State.lesson(self, _viewer: Viewer, id: Str) -> Lesson {
  @lessons.get(id) else fail calls.not_found("There's no such lesson.")
}

pub fn State.skill_name_of(self, _viewer: Viewer, lesson: Lesson) -> Text {
  @skills.get(lesson.skill_id)?.name else panic("a skill that's in use isn't removed")
}

// The lessons that someone is in at some time during `slot`, by id, soonest first.
fn State.lessons_during(self, person_id: Str, slot: Slot) -> Map<Text, Lesson> {
  claim @has_just(result, lesson => lesson.occupies(person_id) and lesson.slot.overlaps(slot))

  @lessons
    .all_by(it => it.start)
    .under(slot.day.day_number())
    .to_map()
    .filter((_, lesson) => lesson.occupies(person_id) and lesson.slot.overlaps(slot))
}

// The lessons from today on, by id, in order of their start and then of when they were offered.
fn State.lessons_from(self, today: Date) -> Map<Text, Lesson> {
  claim @has_just(result, lesson => today <= lesson.slot.day)

  found = @lessons.all_by(it => it.start).from(today.day_number()).to_map()
  prove @has_just(found, lesson => today.day_number() <= lesson.slot.day.day_number())
  found
}

fn State.lessons_to_come(self, now: LocalTime) -> Map<Text, Lesson> {
  claim @has_just(result, lesson => is_coming(lesson, now))

  @lessons_from(now.date).filter((_, lesson) => lesson.is_to_come(now))
}

// These are in the order that they were offered.
pub fn State.lessons_to_come_in(self, viewer: Viewer, skill_id: Str) -> Map<Text, Lesson> {
  claim @has_just(result, lesson => is_coming(lesson, viewer.now()) and lesson.skill_id == skill_id)

  @lessons
    .all_with_key(it => it.skill, skill_id)
    .to_map()
    .filter((_, lesson) => lesson.is_to_come(viewer.now()))
}

// ## What a change to someone's record upsets

// The lessons to come in which someone with that career couldn't play their part.
fn State.lessons_upset_by(
  self,
  person_id: Str,
  career: Career,
  now: LocalTime,
) -> Map<Text, Lesson> {
  claim @has_just(result, lesson => is_coming(lesson, now) and not lesson.suits(person_id, career))

  @lessons_to_come(now).filter((_, lesson) => not lesson.suits(person_id, career))
}

// What it would do to someone's lessons if that were their career.
pub fn State.fallout_of(self, viewer: Viewer, person_id: Str, career: Career) -> Fallout {
  upset = @lessons_upset_by(person_id, career, viewer.now())
  taught = upset.count((_, lesson) => lesson.teacher_id == person_id)
  Fallout { lessons: taught, places: upset.size - taught }
}

// ## The pages of the Lessons screen

pub fn State.unended_lessons(self, viewer: Viewer) -> Map<Text, Lesson> {
  @lessons_from(viewer.today).filter((_, lesson) => not lesson.slot.has_ended(viewer.now()))
}

pub fn State.ended_lesson_count(self, viewer: Viewer) -> Size {
  @lessons.size() - @unended_lessons(viewer).size
}

// The latest `count` lessons that have ended, by id, with the latest first.
pub fn State.ended_lessons(self, viewer: Viewer, count: Size) -> Map<Text, Lesson> {
  var ended = Map<Text, Lesson>()
  for row in @lessons.all_by(it => it.start).through(viewer.today.day_number()).reversed() {
    if ended.size == count { break }
    lesson = row.value()
    if lesson.slot.has_ended(viewer.now()) { ended[row.key()] = lesson }
  }

  ended
}

// ## Who has been shown a skill

// For each person who has been shown the skill, by id, how many lessons they came to.
pub fn State.times_shown(self, _viewer: Viewer, skill_id: Str) -> Map<Text, Int> {
  claim every person_id: Text { result.has(person_id) == @was_shown(person_id, skill_id) }

  lessons = @lessons.all_with_key(it => it.skill, skill_id).to_map()
  var counts = Map<Text, Int>()
  for _, lesson in lessons {
    invariant every person_id: Text {
      counts.has(person_id)
        == any id, done in lessons { not _rest.has(id) and (done.came_ids else []).has(person_id) }
    }

    count_each(edit counts, lesson.came_ids else [])
  }

  counts
}

fn count_each(edit counts: Map<Text, Int>, ids: [Text]) {
  claim every id: Text { counts.has(id) == ((old counts).has(id) or ids.has(id)) }

  for id in ids { counts.get_or_insert(id, 0) += 1 }
}

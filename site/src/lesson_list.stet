// Lessons as every screen lists them.
import ../../src/timetable { ShownLesson }
import ./wording

pub view LessonList(lessons: List<ShownLesson>) {
  <ol class="lessons">
    for lesson in lessons { <LessonEntry lesson={lesson}/> }
  </ol>
}

view LessonEntry(lesson: ShownLesson) {
  <li class="stack lesson" class.own={lesson.is_teacher}>
    <header class="row">
      <hgroup>
        <h3>"{lesson.skill_name} with {lesson.teacher}"</h3>
        <p class="when">{wording.slot(lesson.slot)}</p>
      </hgroup>
      if lesson.is_teacher { <span class="badge primary">"Your lesson"</span> }
      <span class="badge">{places_left(lesson.free_places)}</span>
    </header>
    if not lesson.note.is_blank() { <p class="note">{lesson.note}</p> }
  </li>
}

table places_left(count: Int) -> Text {
  0    => "Full"
  else => "{count.with_noun("place", "places")} free"
}

// Lessons as every screen lists them.
import calls
import calls { Seen }
import locale
import widgets/dialog
import ../../src/lessons { Arrangement }
import ../../src/timetable { ShownLesson }
import ./lesson_forms { MoveDialog }
import ./wording

// `on.record` gets the id of a lesson whose teacher wants to record who came.
pub view LessonList(lessons: List<ShownLesson>, on.record: Text) {
  // The dialog isn't in the lesson's row, which changes its place in the list when it's moved.
  var moving_id: Text? = none

  <ol class="lessons">
    for lesson in lessons {
      <LessonEntry
        lesson={lesson}
        on.move={@moving_id = lesson.id}
        on.record={on.record(lesson.id)}
      />
    }
  </ol>
  if lessons.first_where(it => @moving_id == it.id) is some(lesson) {
    <MoveDialog lesson={lesson} on.close={@moving_id = none}/>
  }
}

view LessonEntry(lesson: ShownLesson, on.move, on.record) {
  <li
    class="stack lesson"
    class.own={lesson.is_teacher or lesson.is_learner}
    class.cancelled={lesson.cancelled is not none}
  >
    <header class="row">
      <hgroup>
        <h3>"{lesson.skill_name} with {lesson.teacher}"</h3>
        <p class="when">{wording.slot(lesson.slot)}</p>
      </hgroup>
      if lesson.is_teacher { <span class="badge primary">"Your lesson"</span> }
      if lesson.is_learner { <span class="badge primary">"Your place"</span> }
      if lesson.cancelled is not none {
        <span class="badge danger">"Cancelled"</span>
      } else if not lesson.has_started {
        <span class="badge">{places_left(lesson.free_places)}</span>
      } else if not lesson.has_ended {
        <span class="badge">"Under way, {places_left(lesson.free_places).lower_ascii()}"</span>
      }
    </header>
    if lesson.moved_from is some(slot) {
      <p class="muted moved"><span class="warning">"Moved from"</span> " {wording.slot(slot)}"</p>
    }
    if lesson.cancelled is some(notice) { <p class="danger reason">{notice}</p> }
    if not lesson.note.is_blank() { <p class="note">{lesson.note}</p> }
    <footer class="row">
      <div class="learners">
        <p class="muted">{learners(lesson)}</p>
        if attendance(lesson) is some(text) { <p class="came">{text}</p> }
      </div>
      <LessonActions lesson={lesson} on.move={on.move()} on.record={on.record()}/>
    </footer>
  </li>
}

view LessonActions(lesson: ShownLesson, on.move, on.record) {
  // A screen reader needs this to tell one lesson's buttons from another's.
  live which = "{lesson.skill_name} with {lesson.teacher}, {wording.slot(lesson.slot)}"
  live decision = calls.deciding_on(Arrangement {
    slot: lesson.slot,
    learner_ids: lesson.learners.map(it => copy it.id),
  })

  action cancel() {
    skip if running

    detail = "{@which}. It stays listed as cancelled, and can't be restored. No mail is sent."
    if await dialog.confirm(
      "Cancel this lesson?",
      detail: detail,
      accept: "Cancel it",
      decline: "Keep it",
      is_destructive: true,
    ) {
      await Server.lessons.cancel(lesson.id, @decision.seen)
    }
  }

  if lesson.allowed.has(:take_place) {
    <button
      class="small"
      aria-label="Take a place in {@which}"
      on.click={
        // allow(unchecked-edit): once the screen shows the new time, a press has to get the place.
        await Server.lessons.take_place(lesson.id, Seen.of(lesson.slot))
      }
    >
      "Take a place"
    </button>
  }
  if lesson.allowed.has(:give_up_place) {
    <button
      class="small"
      aria-label="Give up my place in {@which}"
      on.click={await Server.lessons.give_up_place(lesson.id)}
    >
      "Give up my place"
    </button>
  }
  if lesson.allowed.has(:move) {
    <button class="small" aria-label="Move {@which}" on.click={on.move()}>"Move lesson"</button>
  }
  if lesson.allowed.has(:cancel) {
    <button class="small" aria-label="Cancel {@which}" on.click={cancel()}>"Cancel lesson"</button>
  }
  if lesson.allowed.has(:record_attendance) and not lesson.learners.is_empty() {
    label = if lesson.attendance is none { "Record who came" } else { "Correct who came" }
    <button class="small" aria-label="{label} to {@which}" on.click={on.record()}>{label}</button>
  }
  if lesson.is_after_last_day and not lesson.has_started and lesson.cancelled is none {
    <small class="muted">"This is after your last day."</small>
  }
}

fn learners(lesson: ShownLesson) -> Text {
  if lesson.learners.is_empty() { return "No learners" }
  "Learners: {locale.list(lesson.learners.map(it => copy it.name))}"
}

fn attendance(lesson: ShownLesson) -> Text? {
  if not lesson.has_started or lesson.cancelled is not none or lesson.learners.is_empty() {
    return none
  }

  recorded = lesson.attendance else return "Who came hasn't been recorded."
  names = lesson.learners.filter(it => recorded.came_ids.has(it.id)).map(it => copy it.name)
  if names.is_empty() { "Nobody came." } else { "{locale.list(names)} came." }
}

table places_left(count: Int) -> Text {
  0    => "Full"
  else => "{count.with_noun("place", "places")} free"
}

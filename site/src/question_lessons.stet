// The lessons to come in an open question's skill.
import ../../src/threads { Thread }
import ../../src/timetable { SkillChoice }
import ./lesson_forms { OfferDialog }
import ./lesson_list { LessonList }

pub view QuestionLessons(thread: Thread) {
  var is_offering = false
  live skill = SkillChoice { id: thread.cover.skill_id, name: thread.cover.skill_name }

  <div class="stack skill-lessons">
    <header class="row">
      <h2>"Lessons in {@skill.name}"</h2>
      if thread.allowed.has(:answer) {
        <button class="small end" on.click={@is_offering = true}>"Offer a lesson"</button>
      }
    </header>
    if thread.lessons.is_empty() {
      <p class="muted">"No lesson is to come."</p>
    } else {
      <LessonList lessons={thread.lessons}/>
    }
  </div>
  if @is_offering {
    <OfferDialog skills={[@skill]} on.close={@is_offering = false}/>
  }
}

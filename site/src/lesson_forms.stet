// The dialogs for offering a lesson, moving it, and recording who came.
import editing { Draft }
import widgets/dialog
import ../../src/lessons { Attendance, Timing }
import ../../src/timetable { ShownLesson, SkillChoice }
import ./layout { Field, TextField }
import ./wording

pub view OfferDialog(skills: List<SkillChoice>, on.close) {
  // These stay as they were when it opened, or someone else's change could swap the chosen one.
  var choices = copy skills

  <dialog.Dialog aria-label="A new lesson" on.close={on.close()}>
    <form
      on.submit={
        _ = await Server.lessons.offer(form)
        form.reset()
        on.close()
      }
    >
      <h2>"A new lesson"</h2>
      <div>
        <label>
          "Skill"
          <select name="skill_id">
            if @choices.size != 1 { <option value="">"Choose a skill…"</option> }
            for skill in @choices { <option value={skill.id}>{skill.name}</option> }
          </select>
        </label>
      </div>
      <div class="pairs">
        <Field label="Day" name="day" type="date" required/>
        <Field label="Places" name="places" type="number" min="1" max="6" value="2" required/>
        <Field label="From" name="start" type="time" required/>
        <Field label="To" name="end" type="time" required/>
      </div>
      <TextField label="Note" name="note" placeholder="Which bench, and what to bring"/>
      <p class="muted">"Times are German time. Only the day and times can be changed later."</p>
      <footer>
        <button type="button" on.click={on.close()}>"Cancel"</button>
        <button class="primary">"Offer"</button>
      </footer>
    </form>
  </dialog.Dialog>
}

pub view MoveDialog(lesson: ShownLesson, on.close) {
  var draft =
    Draft.of(Timing { day: lesson.slot.day, start: lesson.slot.start, end: lesson.slot.end })

  <dialog.Dialog aria-label="Move your lesson" on.close={on.close()}>
    <form
      edits={edit @draft}
      key={lesson.id}
      on.submit={
        await Server.lessons.move(lesson.id, form)
        on.close()
      }
    >
      <hgroup>
        <h2>"Move your {lesson.skill_name} lesson"</h2>
        <p>{wording.slot(lesson.slot)}</p>
      </hgroup>
      <Field label="Day" type="date" value={edit @draft.day} required/>
      <div class="pairs">
        <Field label="From" type="time" value={edit @draft.start} required/>
        <Field label="To" type="time" value={edit @draft.end} required/>
      </div>
      <p class="muted">"Times are German time. Its learners keep their places. No mail is sent."</p>
      <footer>
        <button type="button" on.click={on.close()}>"Cancel"</button>
        <button class="primary">"Save"</button>
      </footer>
    </form>
  </dialog.Dialog>
}

pub view AttendanceDialog(lesson: ShownLesson, on.close) {
  var draft = Draft.of(copy lesson.attendance else Attendance {})

  <dialog.Dialog aria-label="Attendance" on.close={on.close()}>
    <form
      edits={edit @draft}
      key={lesson.id}
      on.submit={
        await Server.lessons.record_attendance(lesson.id, form)
        on.close()
      }
    >
      <hgroup>
        <h2>{lesson.skill_name}</h2>
        <p>{wording.slot(lesson.slot)}</p>
      </hgroup>
      <fieldset>
        <legend>"Who came?"</legend>
        for learner in lesson.learners {
          <label>
            <input type="checkbox" value={learner.id} checked={edit @draft.came_ids}/>
            {learner.name}
          </label>
        }
      </fieldset>
      <footer>
        <button type="button" on.click={on.close()}>"Cancel"</button>
        <button class="primary">"Save"</button>
      </footer>
    </form>
  </dialog.Dialog>
}

// The dialog for offering a lesson.
import widgets/dialog
import ../../src/lessons
import ../../src/timetable { SkillChoice }
import ./layout { Field, TextField }

pub view OfferDialog(skills: List<SkillChoice>, on.close) {
  <dialog.Dialog aria-label="A new lesson" on.close={on.close()}>
    <form
      on.submit={
        _ = await Server.lessons.offer(form)
        form.reset()
        on.close()
      }
    >
      <h2>"A new lesson"</h2>
      <div>
        <label>
          "Skill"
          <select name="skill_id">
            if skills.size != 1 { <option value="">"Choose a skill…"</option> }
            for skill in skills { <option value={skill.id}>{skill.name}</option> }
          </select>
        </label>
      </div>
      <div class="pairs">
        <Field label="Day" name="day" type="date" required/>
        <Field label="Places" name="places" type="number" min="1" max="6" value="2" required/>
        <Field label="From" name="start" type="time" required/>
        <Field label="To" name="end" type="time" required/>
      </div>
      <TextField label="Note" name="note" placeholder="Which bench, and what to bring"/>
      <p class="muted">"Times are German time. A lesson can be cancelled, but not changed."</p>
      <footer>
        <button type="button" on.click={on.close()}>"Cancel"</button>
        <button class="primary">"Offer"</button>
      </footer>
    </form>
  </dialog.Dialog>
}

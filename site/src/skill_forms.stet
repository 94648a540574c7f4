// The foreman's dialogs for adding, changing and removing a skill.
import editing { Draft }
import widgets/dialog
import ../../src/skills { ListedSkill, SkillDetails }
import ./layout { Field, TextField }

pub view NewSkillDialog(on.close) {
  var draft = Draft<SkillDetails>.blank()

  <dialog.Dialog aria-label="A new skill" on.close={on.close()}>
    <form
      edits={edit @draft}
      key={1}
      on.submit={
        _ = await Server.skills.add(form)
        on.close()
      }
    >
      <h2>"A new skill"</h2>
      <SkillFields skill={edit @draft}/>
      <footer>
        <button type="button" on.click={on.close()}>"Cancel"</button>
        <button class="primary">"Add skill"</button>
      </footer>
    </form>
  </dialog.Dialog>
}

pub view SkillEditor(skill: ListedSkill, on.close) {
  var draft = Draft.of(skill.details)

  <dialog.Dialog aria-label="Edit a skill" on.close={on.close()}>
    <form
      edits={edit @draft}
      key={skill.id}
      on.submit={
        await Server.skills.change(skill.id, form)
        on.close()
      }
    >
      <h2>"Edit a skill"</h2>
      <SkillFields skill={edit @draft}/>
      <footer>
        if not skill.is_in_use {
          <button
            type="button"
            class="ghost danger"
            on.click={await Server.skills.remove(skill.id)}
          >
            "Remove skill"
          </button>
        }
        <button type="button" on.click={on.close()}>"Cancel"</button>
        <button class="primary">"Save"</button>
      </footer>
    </form>
  </dialog.Dialog>
}

view SkillFields(edit skill: Draft<SkillDetails>) {
  <Field label="Name" value={edit @skill.name} placeholder="Pitch polishing" required autofocus/>
  <TextField label="What it covers" value={edit @skill.summary}/>
}

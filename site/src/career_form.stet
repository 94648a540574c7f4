// The dialog in which a foreman records someone's skills and leaving date.
import editing { Draft }
import text_search
import widgets/combobox
import widgets/dialog
import ../../src/careers
import ../../src/people { Person }
import ../../src/schedule { Fallout }
import ../../src/skills { ListedSkill }
import ./wording

pub view CareerEditor(person: Person, skills: List<ListedSkill>, on.close) {
  var draft = Draft.of(person.career)

  <dialog.Dialog aria-label="Skills and leaving date" on.close={on.close()}>
    <form
      edits={edit @draft}
      key={person.id}
      on.submit={
        // allow(unchecked-edit): this is a query, which replaces nothing.
        told = await Server.careers.fallout(person.id, form)
        if told != (Fallout {}) {
          title = "Change {person.name}'s lessons?"
          detail = wording.fallout(told)
          if not await dialog.confirm(
            title,
            detail: detail,
            accept: "Save anyway",
            decline: "Go back",
            is_destructive: true,
          ) {
            return
          }
        }

        await Server.careers.record(person.id, told, form)
        on.close()
      }
    >
      <h2>{person.name}</h2>
      <SkillPicker skills={skills} chosen={edit @draft.skills}/>
      <div class="hinted">
        <label>"Last working day" <input type="date" value={edit @draft.last_day}/></label>
        if @draft.last_day.text().is_empty() {
          <small>"While this is blank, questions in their skills have no deadline."</small>
        } else {
          <button type="button" class="link" on.click={@draft.last_day.set(none)}>
            "They have no plan to leave"
          </button>
        }
      </div>
      <footer>
        <button type="button" on.click={on.close()}>"Cancel"</button>
        <button class="primary">"Save"</button>
      </footer>
    </form>
  </dialog.Dialog>
}

view SkillPicker(skills: List<ListedSkill>, edit chosen: Draft<List<Text>>) {
  var search = ""
  live ids = @chosen.value() else []
  live options = skills.map(skill => combobox.Option { value: skill.id, label: skill.details.name })

  <div class="hinted" form-part={edit @chosen}>
    <label for="skills-held">"Skills they can teach"</label>
    <combobox.MultiSelect
      id="skills-held"
      placeholder="Add a skill"
      chosen={@options.filter(option => @ids.has(option.value))}
      options={@options.filter(option => text_search.contains(option.label, @search))}
      no_options="No other skill matches. New ones are added under Skills."
      on.search={@search = value}
      on.change={@chosen.set(value.map(option => copy option.value))}
    />
  </div>
}

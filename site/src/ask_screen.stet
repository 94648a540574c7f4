// Where an apprentice asks a question, and sees who could answer it as they write.
import drafts
import editing { Draft }
import router
import ../../src/account
import ../../src/questions { Wording }
import ../../src/skills { ListedSkill }
import ../../src/timeline
import ./cover { CoverCard }
import ./cover
import ./layout { Field, TextField }
import ./shell { Shell }

view AskScreen(skill: Text = "") at "/ask" in Shell {
  live me = await Server.account.me()
  live skills = await Server.skills.list()
  live invitees = await Server.timeline.invitees(none)
  var draft = Draft<Wording>.blank().preset((edit new) => editing.enter(edit new.skill_id, skill))
  live chosen = @skills.first_where(it => it.id == @draft.skill_id.text())

  <title>"Ask a question"</title>
  <h1>"Ask a question"</h1>
  if @me.role is not :apprentice {
    <p class="empty">"Only an apprentice can ask a question."</p>
    return
  }
  if @skills.is_empty() {
    <p class="empty">"The foreman hasn't listed any skills to ask about yet."</p>
    return
  }
  <div class="with-aside">
    <form
      class="card"
      edits={edit @draft}
      key={1}
      on.submit={
        id = await Server.questions.ask(form)
        form.reset()
        router.push("/questions/{id}")
      }
    >
      <WordingFields skills={@skills} wording={edit @draft}/>
      <drafts.Autosave name="question"/>
      <footer><button class="primary">"Ask"</button></footer>
    </form>
    <aside class="stack">
      if @chosen is some(chosen) { <CoverCard cover={chosen.cover} invitees={@invitees}/> }
    </aside>
  </div>
}

pub view WordingFields(skills: List<ListedSkill>, edit wording: Draft<Wording>) {
  <div>
    <label>
      "Skill"
      <select value={edit @wording.skill_id}>
        <option value="">"Choose a skill…"</option>
        for skill in skills {
          <option value={skill.id}>"{skill.details.name} ({cover.time_left(skill.cover)})"</option>
        }
      </select>
    </label>
  </div>
  <Field
    label="Your question"
    value={edit @wording.title}
    placeholder="How can I tell when the pitch is soft enough?"
    autocomplete="off"
    required
  />
  <TextField
    label="What you've tried, and what happened"
    value={edit @wording.details}
    placeholder="The glass, the tool, the compound, and what you saw or felt."
  />
}

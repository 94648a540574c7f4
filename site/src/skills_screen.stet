// Each skill, who has it or has been shown it, and how long it stays in the workshop.
import icons { Icon }
import ../../src/account
import ../../src/handover { Pupil }
import ../../src/roles { Role }
import ../../src/skills { ListedSkill }
import ../../src/timeline { Invitee }
import ./cover { DeadlineBadge, Holders }
import ./cover
import ./shell { Shell }
import ./skill_forms { NewSkillDialog, SkillEditor }

view SkillsScreen() at "/skills" in Shell {
  live me = await Server.account.me()
  live listed = await Server.skills.list()
  live invitees = await Server.timeline.invitees(none)
  live pupils = await Server.handover.pupils()
  var is_adding = false

  <title>"Skills"</title>
  <header>
    <hgroup>
      <h1>"Skills"</h1>
      <p>"Who can answer what, and for how much longer."</p>
    </hgroup>
    if @me.role is :foreman {
      <button class="primary" on.click={@is_adding = true}>
        <Icon name={icons.plus}/>"New skill"
      </button>
    }
  </header>
  if @listed.is_empty() {
    <p class="empty">
      "No skills are listed yet. The foreman adds them, such as polishing or cementing."
    </p>
  }
  <div class="skills">
    for skill in @listed {
      <SkillCard
        skill={skill}
        invitees={@invitees}
        pupils={@pupils.get(skill.id) else []}
        role={@me.role}
      />
    }
  </div>
  if @is_adding { <NewSkillDialog on.close={@is_adding = false}/> }
}

view SkillCard(skill: ListedSkill, invitees: List<Invitee>, pupils: List<Pupil>, role: Role) {
  var is_editing = false

  <article class="card stack skill">
    <header class="row">
      <h2>{skill.details.name}</h2>
      <DeadlineBadge cover={skill.cover}/>
    </header>
    if not skill.details.summary.is_blank() { <p class="muted">{skill.details.summary}</p> }
    if skill.cover.is_stranded {
      <p class="danger">{cover.explanation(skill.cover)}</p>
    } else {
      <Holders holders={skill.cover.holders} invitees={invitees}/>
    }
    if not pupils.is_empty() {
      <div class="pupils">
        <h3>"Shown at the bench"</h3>
        <ul>
          for pupil in pupils {
            <li>"{pupil.name}, in {pupil.lesson_count.with_noun("lesson", "lessons")}"</li>
          }
        </ul>
      </div>
    }
    <footer class="row">
      if role is :apprentice {
        <a
          class="button small"
          href="/ask?skill={skill.id}"
          aria-label="Ask about {skill.details.name}"
        >
          "Ask about this"
        </a>
      }
      if role is :foreman {
        <button
          class="ghost small end"
          aria-label="Edit {skill.details.name}"
          on.click={@is_editing = true}
        >
          "Edit"
        </button>
      }
    </footer>
    if @is_editing {
      <SkillEditor skill={skill} on.close={@is_editing = false}/>
    }
  </article>
}

// What a foreman has to do before a new workshop's questions can be answered.
import icons { Icon }
import ../../src/people
import ../../src/skills

pub view FirstSteps() {
  live skills = Server.skills.list()
  live everyone = Server.people.list()

  has_skills = @skills is some(listed) and not listed.is_empty()
  has_people =
    @everyone is some(all) and all.any(it => not it.is_me and it.access.role is not :newcomer)

  <div class="card stack first-steps">
    <h2>"Set up your workshop"</h2>
    <ol class="list">
      <Step section="skills" label="List the skills" is_done={has_skills}>
        "Such as polishing, cementing and centering."
      </Step>
      <Step section="people" label="Bring in your people" is_done={has_people}>
        "Invite them, or let in those who have made an account."
      </Step>
      <Step section="people" label="Record who has each skill" is_done={false}>
        "Add a last working day for those who plan to leave, and they'll appear here."
      </Step>
    </ol>
  </div>
}

view Step(section: Str, label: Str, is_done: Bool, children: view()) {
  <li class.done={is_done}>
    <Icon name={if is_done { icons.circle_check } else { icons.circle_dashed }}/>
    <div>
      <a href="/{section}">{label}</a>
      if is_done { <span class="sr-only">"Done"</span> }
      <small>children()</small>
    </div>
  </li>
}

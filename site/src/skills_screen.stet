// The skills that questions are about.
import ../../src/skills
import ./layout { Field }
import ./shell { Shell }

view SkillsScreen() at "/skills" in Shell {
  live listed = await Server.skills.list()

  <header>
    <h1>"Skills"</h1>
  </header>
  <ul class="list">
    for skill in @listed { <li><h2>{skill.details.name}</h2></li> }
  </ul>
  <form
    on.submit={
      _ = await Server.skills.add(form)
      form.reset()
    }
  >
    <Field label="Name" name="name" required/>
    <Field label="What it covers" name="summary"/>
    <button class="primary">"Add skill"</button>
  </form>
}

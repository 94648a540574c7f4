// Tries another leaving date for someone on the timeline, without saving it.
import locale
import time { Date }
import ../../src/roster { Holder }

// `person_id` is empty while the timeline shows the real plan.
pub view WhatIf(people: List<Holder>, edit person_id: Text, edit last_day: Date?) {
  action choose(id: Text) {
    @person_id = id
    @last_day = people.first_where(it => it.id == id)?.last_day
  }

  is_supposing = not @person_id.is_empty()

  if people.is_empty() and not is_supposing { return }

  <div class="stack what-if" class.supposing={is_supposing}>
    <div class="row">
      <label>
        "What if"
        <select value={@person_id} on.change={choose(value)}>
          <option value="">"someone…"</option>
          for person in people { <option value={person.id}>{person.name}</option> }
        </select>
      </label>
      <label>
        "left on"
        <input type="date" value={edit @last_day} disabled={not is_supposing}/>
      </label>
      if is_supposing {
        if @last_day is not none { <button on.click={@last_day = none}>"Or stayed"</button> }
        <button class="end" on.click={choose("")}>"Back to the plan"</button>
      }
    </div>
    if is_supposing {
      name = people.first_where(it => it.id == @person_id)?.name else "someone"
      <p role="status">"{supposed(name, @last_day)} Nothing is saved."</p>
    }
  </div>
}

fn supposed(name: Str, last_day: Date?) -> Text {
  day = last_day else return "This is the timeline if {name} stays."
  "This is the timeline if {name} leaves on {locale.date(day)}."
}

// The foreman's list of everyone. For anyone else the query is refused, and they get the error
// page.
import avatar { Avatar }
import fields
import icons { Icon }
import locale
import time { Date }
import extra/data_table
import ../../src/people { Person }
import ../../src/skills { ListedSkill }
import ./career_form { CareerEditor }
import ./people_actions { AccountMenu, InviteDialog, Newcomers, RenameDialog }
import ./shell { Shell }
import ./wording

// What the table sorts and searches by.
data PersonRow { id: Text, name: Text, email: Text, role: Text, skills: Text, last_day: Date? }

PersonRow is fields.Fields

fn PersonRow.new(person: Person, skills: [ListedSkill]) -> PersonRow {
  held = skills.filter(skill => person.career.skills.has(skill.id))
  PersonRow {
    id: person.id,
    name: person.name,
    email: person.email,
    role: wording.role(person.access.role),
    skills: held.map(skill => Text(skill.details.name)).join(", "),
    last_day: person.career.last_day,
  }
}

view PeopleScreen() at "/people" in Shell {
  live everyone = await Server.people.list()
  live skills = await Server.skills.list()
  var is_inviting = false
  var renaming_id: Text? = none

  <title>"People"</title>
  <header>
    <hgroup>
      <h1>"People"</h1>
      <p>"Who has each skill, and when they plan to leave. Every deadline comes from this."</p>
    </hgroup>
    <button class="primary" on.click={@is_inviting = true}>
      <Icon name={icons.user_plus}/>
      "Invite someone"
    </button>
  </header>
  <Newcomers
    people={@everyone.filter(person => is_waiting(person))}
    on.rename={@renaming_id = value}
  />
  <PeopleTable
    people={@everyone.filter(person => not is_waiting(person))}
    skills={@skills}
    on.rename={@renaming_id = value}
  />
  if @is_inviting { <InviteDialog on.close={@is_inviting = false}/> }
  if @everyone.first_where(person => @renaming_id == person.id) is some(person) {
    <RenameDialog person={person} on.close={@renaming_id = none}/>
  }
}

fn is_waiting(person: Person) -> Bool {
  person.access.role is :newcomer and person.access.status is :active
}

view PeopleTable(people: List<Person>, skills: List<ListedSkill>, on.rename: Text) {
  var editing_id: Text? = none
  live columns = [
    data_table.column("name", "Name", also_shows: ["email"]),
    data_table.column("role", "Role", width: 130),
    data_table.column("skills", "Skills", sortable: false, cell_class: "wraps"),
    data_table.column("last_day", "Last working day", width: 190),
    data_table.actions_column("Actions", width: 130),
  ]
  live rows = people.map(person => PersonRow(person, skills))
  live table =
    data_table.table(@rows, row => row.id, @columns, default_sort: "name", is_paged: false)

  <data_table.Search table={@table} label="Search people"/>
  <data_table.Table table={@table} label="People">
    view cell(row, field) {
      person = people.first_where(it => it.id == row.id) else return
      match field {
        "name" => <NameCell person={person}/>
        "role" => "{row.role}"
        "skills" => "{row.skills}"
        "last_day" => <LastDay person={person}/>
        else => <div class="row row-actions">
          if person.access.role is not :newcomer {
            <button
              class="small"
              aria-label="Edit {person.name}"
              on.click={@editing_id = person.id}
            >
              "Edit"
            </button>
          }
          <AccountMenu person={person} on.rename={on.rename(person.id)}/>
        </div>
      }
    }
  </data_table.Table>
  if people.first_where(person => @editing_id == person.id) is some(person) {
    <CareerEditor person={person} skills={skills} on.close={@editing_id = none}/>
  }
}

view NameCell(person: Person) {
  <div class="person">
    <Avatar name={person.name}/>
    <div>
      <strong>{person.name}</strong>
      match person.access.status {
        :invited => <span class="badge">"Invited"</span>
        :disabled => <span class="badge">"Disabled"</span>
        :active => {}
      }
      <small>{person.email}</small>
    </div>
  </div>
}

view LastDay(person: Person) {
  if person.access.status is :disabled {
    <span class="muted">"Has left"</span>
  } else if person.career.last_day is some(day) {
    <span class.muted={person.has_left}>
      if person.has_left { "Left on " } {locale.date(day)}
    </span>
  } else {
    <span class="muted">"No plan to leave"</span>
  }
}

// The foreman's list of everyone. For anyone else the query is refused, and they get the error
// page.
import avatar { Avatar }
import fields
import icons { Icon }
import extra/data_table
import ../../src/people { Person }
import ./people_actions { AccountMenu, InviteDialog, Newcomers }
import ./shell { Shell }
import ./wording

// What the table sorts and searches by.
data PersonRow { id: Text, name: Text, email: Text, role: Text }

PersonRow is fields.Fields

fn PersonRow.new(person: Person) -> PersonRow {
  PersonRow {
    id: person.id,
    name: person.name,
    email: person.email,
    role: wording.role(person.role),
  }
}

view PeopleScreen() at "/people" in Shell {
  live everyone = await Server.people.list()
  var is_inviting = false

  <title>"People"</title>
  <header>
    <hgroup>
      <h1>"People"</h1>
      <p>"Who has each skill, and when they plan to leave. Every deadline comes from this."</p>
    </hgroup>
    <button class="primary" on.click={@is_inviting = true}>
      <Icon name={icons.user_plus}/>
      "Invite someone"
    </button>
  </header>
  <Newcomers people={@everyone.filter(person => is_waiting(person))}/>
  <PeopleTable people={@everyone.filter(person => not is_waiting(person))}/>
  if @is_inviting { <InviteDialog on.close={@is_inviting = false}/> }
}

fn is_waiting(person: Person) -> Bool { person.role is :newcomer and person.status is :active }

view PeopleTable(people: List<Person>) {
  live columns = [
    data_table.column("name", "Name", also_shows: ["email"]),
    data_table.column("role", "Role"),
    data_table.actions_column("Actions"),
  ]
  live rows = people.map(person => PersonRow(person))
  live table =
    data_table.table(@rows, row => row.id, @columns, default_sort: "name", is_paged: false)

  <data_table.Search table={@table} label="Search people"/>
  <data_table.Table table={@table} label="People">
    view cell(row, field) {
      person = people.first_where(it => it.id == row.id) else return
      match field {
        "name" => <NameCell person={person}/>
        "role" => "{row.role}"
        else => if not person.is_me { <AccountMenu person={person}/> }
      }
    }
  </data_table.Table>
}

view NameCell(person: Person) {
  <div class="person">
    <Avatar name={person.name}/>
    <div>
      <strong>{person.name}</strong>
      match person.status {
        :invited => <span class="badge">"Invited"</span>
        :disabled => <span class="badge">"Disabled"</span>
        :active => {}
      }
      <small>{person.email}</small>
    </div>
  </div>
}

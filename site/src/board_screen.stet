// Every question in the workshop, with the most pressing first.
import fields
import icons { Icon }
import locale
import extra/data_table
import extra/data_table { DataTable, FilterOption, Query }
import ../../share/stages { Stage }
import ../../src/account
import ../../src/board
import ../../src/listing { ListedQuestion }
import ../../src/skills { ListedSkill }
import ./cover { DeadlineBadge }
import ./question_list { StageMark }
import ./shell { Shell }

// The server sorts and filters, so the table only has to tell its rows apart.
data BoardRow { id: Text, title: Text }

BoardRow is fields.Fields

fn board_columns(skills: [ListedSkill]) -> List<data_table.Column> {
  skill_options = skills.map(skill => FilterOption { value: skill.id, label: skill.details.name })
  stage_options = Stage.all.map(stage => FilterOption { value: stage.name, label: stage.label })
  [
    data_table.column("title", "Question", cell_class: "wraps"),
    data_table.column(
      "skill",
      "Skill",
      filter: true,
      options: skill_options,
      width: 160,
      cell_class: "wraps",
    ),
    data_table.column("asked", "Asked", width: 140),
    data_table.column("stage", "Stage", filter: true, options: stage_options, width: 195),
    data_table.column("deadline", "Deadline", width: 140),
  ]
}

view BoardScreen(
  edit search: Text = "",
  edit filter: Text = "",
  edit sort: Text = "",
  edit page: Int = 1,
  edit page_size: Int = 25,
) at "/questions" in Shell {
  live me = await Server.account.me()
  live skills = await Server.skills.list()
  live found = await Server.board.page(Query {
    search: @search,
    filter: @filter,
    sort: @sort,
    page: @page,
    page_size: @page_size,
  })

  live query = Query {
    search: @search,
    filter: @filter,
    sort: @sort,
    page: @page,
    page_size: @page_size,
  }

  live rows = @found.rows.map(question => BoardRow { id: question.id, title: question.title })
  live columns = board_columns(@skills)
  live table = data_table.table(
    @rows,
    row => row.id,
    @columns,
    @query,
    default_sort: "deadline",
    server_total: @found.total,
    is_loading: @found.query != @query,
    on.query: (@search, @filter, @sort, @page, @page_size) = value.parts(),
  )

  <title>"Board"</title>
  <header>
    <hgroup>
      <h1>"Board"</h1>
      <p>"Every question in the workshop, by how soon the last person who can answer it leaves."</p>
    </hgroup>
    if @me.role is :apprentice {
      <a class="button primary" href="/ask"><Icon name={icons.plus}/>"Ask a question"</a>
    }
  </header>
  <DataTable table={@table} label="Questions" empty="Nobody has asked anything yet.">
    view cell(row, field) {
      question = @found.rows.first_where(it => it.id == row.id) else return
      <Cell question={question} field={field}/>
    }
  </DataTable>
}

view Cell(question: ListedQuestion, field: Str) {
  match field {
    "title" => <a class="row-link" href="/questions/{question.id}">{question.title}</a>
    "skill" => "{question.cover.skill_name}"
    "asked" => <div class="two-lines">
      {question.asker}<small>{locale.moment_date(question.asked_at)}</small>
    </div>
    "stage" => <StageMark stage={question.stage}/>
    else => if question.stage.is_open() { <DeadlineBadge cover={question.cover}/> }
  }
}

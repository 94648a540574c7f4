// The accepted answers, by skill, to read, search or print.
import icons { Icon }
import locale
import extra/data_table/pagination { Pagination }
import ../../src/handbook { Entry }
import ../../src/skills
import ./answer_card { AdviceText }
import ./shell { Shell }

view HandbookScreen(
  edit skill: Text = "",
  edit search: Text = "",
  edit page: Int = 1,
) at "/handbook" in Shell {
  live skills = await Server.skills.list()
  live found = await Server.handbook.page(@skill, @search, @page)

  <title>"Handbook"</title>
  <hgroup>
    <h1>"Handbook"</h1>
    <p>"What stays when people have gone. Each of these has worked at the bench."</p>
  </hgroup>
  <search class="row">
    <input
      type="search"
      aria-label="Search the handbook"
      placeholder="Search"
      value={edit @search}
      on.input={@page = 1}
    />
    <select aria-label="Skill" value={edit @skill} on.change={@page = 1}>
      <option value="">"All skills"</option>
      for listed in @skills { <option value={listed.id}>{listed.details.name}</option> }
    </select>
  </search>
  if @found.entries.is_empty() {
    <p class="empty">
      if @search.is_blank() {
        "No answer has been accepted here yet."
      } else {
        "Nothing matches that search."
      }
    </p>
  }
  <div class="stack handbook">
    for i, entry in @found.entries {
      if @found.entries.get(i - 1)?.skill_name != entry.skill_name { <h2>{entry.skill_name}</h2> }
      <HandbookEntry entry={entry}/>
    }
  </div>
  if @found.page_count > 1 {
    <Pagination page={@found.number} page_count={@found.page_count} on.change={@page = value}/>
  }
}

view HandbookEntry(entry: Entry) {
  <article class="card stack entry">
    <h3><a href="/questions/{entry.question_id}">{entry.title}</a></h3>
    <AdviceText advice={entry.advice}/>
    <p class="muted credit">
      <Icon name={icons.badge_check}/>
      <span>
        "From {entry.author}. It worked for {entry.asker} on {locale.moment_date(entry.tried_at)}."
        if not entry.bench_note.is_blank() { " “{entry.bench_note}”" }
      </span>
    </p>
  </article>
}

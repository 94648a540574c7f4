// Every question, a page at a time, to search, filter and sort.
import text_search
import extra/data_table
import extra/data_table { Query }
import server/backend { Now, User }
import ./listing
import ./listing { ListedQuestion }
import ./search
import ./search { Search }
import ./state { State, Viewer }

export query page(
  user: User,
  db: State,
  now: Now,
  query: Query,
) -> data_table.ServerPage<ListedQuestion> {
  viewer = Viewer(user, now)
  (wanted, order) = (Search(query.search), search.order(query, "deadline"))
  (skills, stages) = (search.checked(query, "skill"), search.checked(query, "stage"))
  var questions = db.all_questions(viewer)
  questions.retain((_, question) => {
    (skills.is_empty() or skills.has(question.skill_id))
      and wanted.matches([question.title, question.details, db.name_of(viewer, question.asker_id)])
  })

  var found = listing.describe(db, viewer, questions)
  found.retain(question => stages.is_empty() or stages.has(question.stage.name))
  sort_by_column(edit found, order.field)
  if order.is_descending { found.reverse() }
  query.page_of(found)
}

fn sort_by_column(edit questions: List<ListedQuestion>, column: Str) {
  match column {
    "title" => questions.sort_by(it => text_search.fold(it.title))
    "skill" => questions.sort_by(it => text_search.fold(it.cover.skill_name))
    "asked" => questions.sort_by(it => it.asked_at)
    "stage" => questions.sort_by(it => Int(it.stage))
    else => {
      // A closed question's deadline no longer matters, so those come last.
      (closed, open) =
        (questions.filter(it => not it.stage.is_open()), questions.filter(it => it.stage.is_open()))
      questions = listing.most_pressing_first(open) + closed.reversed()
    }
  }
}

// Every question, a page at a time, to search, filter and sort.
import text_search
import extra/data_table
import extra/data_table { Query }
import server/backend { Now, User }
import ./listing
import ./listing { ListedQuestion }
import ./state { State, Viewer }

export query page(
  user: User,
  db: State,
  now: Now,
  query: Query,
) -> data_table.ServerPage<ListedQuestion> {
  viewer = Viewer(user, now)
  (words, skills, stages) =
    (query.search_words(), query.filter_values("skill"), query.filter_values("stage"))
  var questions = db.all_questions(viewer)
  questions.retain((_, question) => {
    (skills.is_empty() or skills.has(question.skill_id)) and has_words(words, [
      question.title,
      question.details,
      db.name_of(viewer, question.asker_id),
    ])
  })

  var found = listing.describe(db, viewer, questions)
  found.retain(question => stages.is_empty() or stages.has(question.stage.name))
  order = query.order("deadline")
  sort_by_column(edit found, order.field)
  if order.is_descending { found.reverse() }
  query.page_of(found)
}

// Whether each of a search's words is in one of `texts`, ignoring case and accents.
pub fn has_words(words: [Text], texts: [Str]) -> Bool {
  words.all(word => texts.any(text => text_search.contains(text, word)))
}

fn sort_by_column(edit questions: List<ListedQuestion>, column: Str) {
  match column {
    "title" => questions.sort_by(it => text_search.fold(it.title))
    "skill" => questions.sort_by(it => text_search.fold(it.cover.skill_name))
    "asked" => questions.sort_by(it => it.asked_at)
    "stage" => questions.sort_by(it => Int(it.stage))
    else => {
      // A closed question's deadline no longer matters, so those come last.
      (closed, open) =
        (questions.filter(it => not it.stage.is_open()), questions.filter(it => it.stage.is_open()))
      questions = listing.most_pressing_first(open) + closed.reversed()
    }
  }
}

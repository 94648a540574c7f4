// What stays when people have gone: the answers that worked at the bench and were accepted.
import text_search
import server/backend { Now, User }
import ./answers { Advice }
import ./search { Search }
import ./state { Question, State, Viewer }

// `bench_note` is what the asker wrote about the try that worked.
pub data Entry {
  key question_id: Text,
  skill_name: Text,
  title: Text,
  advice: Advice,
  author: Text,
  asker: Text,
  bench_note: Text,
  tried_at: Moment,
}

pub data HandbookPage { entries: List<Entry>, number: Size, page_count: Size }

const page_size = 25

// A blank `skill_id` means every skill. Entries are in order of their skills, and then their
// titles.
export query page(
  user: User,
  db: State,
  now: Now,
  skill_id: Text,
  search: Text,
  number: Int,
) -> HandbookPage {
  viewer = Viewer(user, now)
  wanted = Search(search)
  var entries = List<Entry>()
  for id, question in db.all_questions(viewer) {
    if not skill_id.is_empty() and question.skill_id != skill_id { continue }
    entry = entry_for(db, viewer, id, question) else continue
    texts: [Str] = [
      entry.skill_name,
      entry.title,
      question.details,
      entry.advice.steps,
      entry.advice.feel,
      entry.author,
      entry.asker,
      entry.bench_note,
    ]
    if wanted.matches(texts) { entries.push(entry) }
  }

  entries.sort_by(it => (text_search.fold(it.skill_name), text_search.fold(it.title)))
  page_count = max(1, entries.size.ceil_div(page_size))
  shown = number.clamp(1, page_count)
  start = (shown - 1) * page_size
  HandbookPage {
    entries: entries[start..min(start + page_size, entries.size)],
    number: shown,
    page_count,
  }
}

fn entry_for(db: State, viewer: Viewer, id: Str, question: Question) -> Entry? {
  :accepted(answer_id) = question.status else return none
  answer = db.answer(viewer, answer_id)
  trials = db.trials_of(viewer, answer_id)
  trial = trials.last() else panic("an accepted answer has been tried")
  Entry {
    question_id: id,
    skill_name: db.skill(viewer, question.skill_id).name,
    title: question.title,
    advice: Advice(answer),
    author: db.name_of(viewer, answer.author_id),
    asker: db.name_of(viewer, question.asker_id),
    bench_note: trial.note,
    tried_at: trial.tried_at,
  }
}

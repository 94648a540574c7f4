// Asking a question, and rewording or withdrawing it.
import calls { Edit, Seen }
import server/backend { Now, Tx, User }
import ./listing
import ./listing { ListedQuestion }
import ./state { Passage, Question, SkillId, State, Title, Viewer }

// The part of a question that its asker writes.
pub data Wording { skill_id: SkillId, title: Title, details: Passage = "" }

pub fn Wording.new(question: Question) -> Wording {
  Wording { skill_id: question.skill_id, title: question.title, details: question.details }
}

fn check_title(title: Title) {
  if not state.is_one_line(title) {
    fail calls.invalid("A title can't have a line break or a NUL character.", field: "title")
  }
}

export mutation ask(edit db: State, edit tx: Tx, wording: Wording) -> Text {
  asker = Viewer.asking_in(tx)
  Wording { skill_id, title, details } = wording
  check_title(title)
  _ = db.skill(asker, skill_id)
  id = tx.new_id()
  db.add_question(id, Question { asker_id: asker.id, skill_id, title, details, asked_at: tx.now })
  id
}

export mutation reword(edit db: State, edit tx: Tx, id: Text, change: Edit<Wording>) -> Wording {
  asker = Viewer.acting_in(tx)
  saved = db.question_to(asker, :reword, id)
  Wording { skill_id, title, details } = change.over(Wording(saved))
  if title != saved.title { check_title(title) }
  _ = db.skill(asker, skill_id)
  reworded = Question { ..saved, skill_id, title, details }
  db.put_question(id, reworded)
  Wording(reworded)
}

// What someone goes by when they withdraw a question. Anything that has just been written on it may
// change their mind. Tries and remarks are only ever added, so it's enough to count them.
pub data Standing { wording: Wording, answers: List<AnswerStanding>, remark_count: Int }

pub data AnswerStanding { revised_at: Moment?, trial_count: Int }

pub fn Standing.new(db: State, viewer: Viewer, id: Str) -> Standing {
  Standing {
    wording: Wording(db.question(viewer, id)),
    answers: db.answers_of(viewer, id).map((answer_id, answer) => AnswerStanding {
      revised_at: answer.revised_at,
      trial_count: db.trials_of(viewer, answer_id).size,
    }),
    remark_count: db.remarks_on(viewer, id).size,
  }
}

export mutation withdraw(edit db: State, edit tx: Tx, id: Text, seen: Seen<Standing>) {
  viewer = Viewer.acting_in(tx)
  _ = db.question_to(viewer, :withdraw, id)
  seen.check_unchanged(Standing(db, viewer, id))
  db.set_status(id, :withdrawn(viewer.id))
}

export mutation reopen(edit db: State, edit tx: Tx, id: Text) {
  _ = db.question_to(Viewer.acting_in(tx), :reopen, id)
  db.set_status(id, :open)
}

export query mine(user: User, db: State, now: Now) -> List<ListedQuestion> {
  viewer = Viewer(user, now)
  listing.most_pressing_first(listing.describe(db, viewer, db.own_questions(viewer)))
}

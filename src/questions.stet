// Asking a question.
import server/backend { Now, Tx, User }
import ./listing
import ./listing { ListedQuestion }
import ./state { Passage, Question, SkillId, State, Title, Viewer }

// The part of a question that its asker writes.
pub data Wording { skill_id: SkillId, title: Title, details: Passage = "" }

pub fn Wording.new(question: Question) -> Wording {
  Wording { skill_id: question.skill_id, title: question.title, details: question.details }
}

export mutation ask(edit db: State, edit tx: Tx, wording: Wording) -> Text {
  asker = Viewer.apprentice_in(tx)
  Wording { skill_id, title, details } = wording
  _ = db.skill(asker, skill_id)
  id = tx.new_id()
  db.add_question(id, Question { asker_id: asker.id, skill_id, title, details, asked_at: tx.now })
  id
}

export query mine(user: User, db: State, now: Now) -> List<ListedQuestion> {
  viewer = Viewer(user, now)
  listing.most_pressing_first(listing.describe(db, viewer, db.own_questions(viewer)))
}

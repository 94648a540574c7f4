// Questions as the lists show them, and the order that they come in.
import ./roster { Cover }
import ./state { Question, State, Viewer }

pub type Stage = unanswered

pub data ListedQuestion {
  key id: Text,
  title: Text,
  asker: Text,
  asked_at: Moment,
  stage: Stage,
  cover: Cover,
}

// Describes `questions`, which are by id, and keeps their order.
pub fn describe(db: State, viewer: Viewer, questions: Map<Text, Question>) -> List<ListedQuestion> {
  covers = db.roster(viewer).covers()
  questions.map((id, question) => ListedQuestion {
    id,
    title: question.title,
    asker: db.name_of(viewer, question.asker_id),
    asked_at: question.asked_at,
    stage: :unanswered,
    cover: covers.get(question.skill_id) else panic("a skill that's in use isn't removed"),
  })
}

// Of two with the same deadline, the one that has waited longer comes first.
pub fn most_pressing_first(questions: [ListedQuestion]) -> List<ListedQuestion> {
  claim is_permutation(result, questions)
  claim every i in 0..result.size {
    every j in i..result.size {
      result[i].cover.deadline.rank() <= result[j].cover.deadline.rank()
    }
  }

  questions.sorted_by(question => (question.cover.deadline.rank(), question.asked_at))
}

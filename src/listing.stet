// Questions as the lists show them, and the order that they come in.
import ../share/stages { Stage }
import ./roster { Cover, Roster }
import ./state { Outcome, Question, State, Status, Viewer }

// `outcomes` has each answer's latest try, or none for one that hasn't been tried.
pub fn stage_of(status: Status, outcomes: [Outcome?]) -> Stage {
  match status {
    :accepted(_) => :accepted
    :withdrawn(_) => :withdrawn
    :open if outcomes.is_empty() => :unanswered
    :open if outcomes.has(some(:worked)) => :to_accept
    :open if outcomes.has(none) => :to_try
    :open => :not_working
  }
}

pub data ListedQuestion {
  key id: Text,
  title: Text,
  asker: Text,
  asked_at: Moment,
  stage: Stage,
  cover: Cover,
}

// What decides its place in a list is the question's own.
pub spec fn ListedQuestion.describes(self, question: Question) -> Bool {
  @cover.skill_id == question.skill_id and @asked_at == question.asked_at
}

// Whether it's a saved question, with the deadline that the saved records give its skill.
pub spec fn ListedQuestion.is_true_to(self, db: State) -> Bool {
  db.saved_question(@id) is some(question)
    and @describes(question)
    and db.has_deadline(question.skill_id, @cover.deadline)
}

// Describes `questions`, which are by id, and keeps their order.
pub fn describe(db: State, viewer: Viewer, questions: Map<Text, Question>) -> List<ListedQuestion> {
  claim result.map(it => it.id) == questions.keys()
  claim every listed in result {
    questions.get(listed.id) is some(question)
      and listed.describes(question)
      and db.has_deadline(question.skill_id, listed.cover.deadline)
      and listed.cover.counts_from(viewer.today)
  }

  describe_under(db.roster(viewer), db, viewer, questions)
}

// The same, with the deadlines that follow from `roster`, which needn't be the saved one.
pub fn describe_under(
  roster: Roster,
  db: State,
  viewer: Viewer,
  questions: Map<Text, Question>,
) -> List<ListedQuestion> {
  claim result.map(it => it.id) == questions.keys()
  claim every listed in result {
    questions.get(listed.id) is some(question)
      and listed.describes(question)
      and roster.has_cover(listed.cover)
  }

  claim if db.has_roster(roster) {
    every listed in result {
      db.has_deadline(listed.cover.skill_id, listed.cover.deadline)
    }
  }

  covers = roster.covers()
  questions.map((id, question) => ListedQuestion {
    id,
    title: question.title,
    asker: db.name_of(viewer, question.asker_id),
    asked_at: question.asked_at,
    stage: stage_of(question.status, db.outcomes_of(viewer, id)),
    cover: covers.get(question.skill_id) else panic("a skill that's in use isn't removed"),
  })
}

// Whether `listed` has each open question once, and no other.
pub spec fn are_the_open_questions(listed: [ListedQuestion], db: State) -> Bool {
  (every id: Text {
    (any it in listed { it.id == id }) == db.is_open(id)
  })
    and listed.all_distinct(it => it.id)
    and every it in listed { it.is_true_to(db) }
}

pub fn open_questions(db: State, viewer: Viewer) -> List<ListedQuestion> {
  claim are_the_open_questions(result, db)
  claim every listed in result { listed.cover.counts_from(viewer.today) }

  describe(db, viewer, db.open_questions(viewer))
}

// Whether this belongs above `other`. It's written without `rank`, so that it checks that too.
spec fn ListedQuestion.is_more_pressing_than(self, other: ListedQuestion) -> Bool {
  if @cover.deadline == other.cover.deadline { return @asked_at < other.asked_at }
  match (@cover.deadline, other.cover.deadline) {
    (:on(day), :on(other_day)) => day < other_day
    (:nobody, _) | (_, :open_ended) => true
    else => false
  }
}

pub spec fn is_in_order(questions: [ListedQuestion]) -> Bool {
  every lower in 0..questions.size {
    every upper in 0..lower { not questions[lower].is_more_pressing_than(questions[upper]) }
  }
}

// Of two with the same deadline, the one that has waited longer comes first.
pub fn most_pressing_first(questions: [ListedQuestion]) -> List<ListedQuestion> {
  claim is_permutation(result, questions)
  claim is_in_order(result)

  questions.sorted_by(question => (question.cover.deadline.rank(), question.asked_at))
}

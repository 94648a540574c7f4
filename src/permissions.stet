// Who may do what to a question or an answer, and when. A mutation fails with the reason that's
// given here, and a screen asks too, so it offers only what the server would allow.
part of state

pub type QuestionAction = answer
pub type AnswerAction = revise

// Returns why the viewer may not do this, or none if they may.
pub fn State.question_refusal(
  self,
  viewer: Viewer,
  action: QuestionAction,
  question: Question,
) -> Text? {
  career = @career_of(viewer.id)
  match action {
    :answer if not career.skills.has(question.skill_id) =>
      "Only someone who has this skill can answer."
    :answer if not career.is_there_on(viewer.today) =>
      "Your last day has passed. If you're still here, tell the foreman."
    else => none
  }
}

pub fn State.answer_refusal(self, viewer: Viewer, action: AnswerAction, answer: Answer) -> Text? {
  question = @questions.get(answer.question_id) else panic("a question is never removed")
  match action {
    :revise if answer.author_id != viewer.id => "Only its author can change an answer."
    :revise => @question_refusal(viewer, :answer, question)
  }
}

// Returns the question if the viewer may do `action` to it.
pub fn State.question_to(self, viewer: Viewer, action: QuestionAction, id: Str) -> Question {
  question = @question(viewer, id)
  if @question_refusal(viewer, action, question) is some(reason) { fail calls.forbidden(reason) }
  question
}

// Returns the answer if the viewer may do `action` to it.
pub fn State.answer_to(self, viewer: Viewer, action: AnswerAction, id: Str) -> Answer {
  answer = @answers.get(id) else fail calls.not_found("There's no such answer.")
  if @answer_refusal(viewer, action, answer) is some(reason) { fail calls.forbidden(reason) }
  answer
}

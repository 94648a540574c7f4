// Who may change what, and when. A mutation fails with the reason that's given here. For a
// question, an answer or a lesson, a screen asks too, so it offers only what the server would
// allow.
part of state

// ## Roles

// For a mutation that only a foreman may make.
pub fn Viewer.foreman_in(tx: saved_state.Tx) -> Viewer {
  viewer = Viewer.acting_in(tx)
  if not viewer.is_foreman() { fail calls.forbidden("Only a foreman can do that.") }
  viewer
}

// For asking a question.
pub fn Viewer.asking_in(tx: saved_state.Tx) -> Viewer {
  viewer = Viewer.acting_in(tx)
  if viewer.role is not :apprentice {
    fail calls.forbidden("Only an apprentice can ask a question.")
  }

  viewer
}

// ## Questions and answers

pub type QuestionAction = answer | reword | withdraw | reopen
pub type AnswerAction = revise | try_out | accept

// Returns why the viewer may not do this, or none if they may.
pub fn State.question_refusal(self, viewer: Viewer, action: QuestionAction, id: Str) -> Literal? {
  // The rules would all hold if everything were refused, so this says exactly what's allowed.
  claim (result is none)
    == (@saved_question(id) is some(asked) and match action {
      :answer => asked.status is :open and @can_answer(viewer.id, asked.skill_id, viewer.today)
      :reword => asked.status is :open and asked.asker_id == viewer.id and not @is_answered(id)
      :withdraw =>
        asked.status is :open and (asked.asker_id == viewer.id or viewer.role is :foreman)
      :reopen =>
        asked.status is :withdrawn(_) and (asked.asker_id == viewer.id or viewer.role is :foreman)
    })

  question = @questions.get(id) else return "There's no such question."
  (career, is_asker) = (@effective_career_of(viewer.id), question.asker_id == viewer.id)
  match action {
    :answer if not career.skills.has(question.skill_id) =>
      "Only someone who has this skill can answer."
    :answer if not career.is_there_on(viewer.today) =>
      "Your last day has passed. If you're still here, tell the foreman."
    :reword if not is_asker => "Only the apprentice who asked can change the question."
    :reword if @has_answers(id) => "It has been answered, so it stays as it is. Add a remark."
    :withdraw | :reopen if not is_asker and not viewer.is_foreman() =>
      "Only the apprentice who asked, or a foreman, can do that."
    :reopen if question.status is :open => "This question is already open."
    :reopen if question.status is :withdrawn(_) => none
    else => refusal_if_closed(question.status)
  }
}

// Returns why the viewer may not do this to the answer that has this id, or none if they may.
pub fn State.answer_refusal(self, viewer: Viewer, action: AnswerAction, id: Str) -> Literal? {
  claim (result is none)
    == (@answers.get(id) is some(given)
      and @questions.get(given.question_id) is some(asked)
      and asked.status is :open
      and match action {
        :revise => given.author_id == viewer.id
          and not @trials.has(id)
          and @can_answer(viewer.id, asked.skill_id, viewer.today)
        :try_out => asked.asker_id == viewer.id
        :accept => asked.asker_id == viewer.id and @latest_outcome(id) == :worked
      })

  answer = @answers.get(id) else return "There's no such answer."
  question = @questions.get(answer.question_id) else panic("a question is never removed")
  is_asker = question.asker_id == viewer.id
  match action {
    :revise if answer.author_id != viewer.id => "Only its author can change an answer."
    :revise if @trials.has(id) => "This has been tried, so it stays as it is. Write another answer."
    :revise => @question_refusal(viewer, :answer, answer.question_id)
    :try_out if not is_asker => "Only the apprentice who asked can record a try."
    :accept if not is_asker => "Only the apprentice who asked can accept an answer."
    :accept if question.status is :open => refusal_at_bench(@latest_outcome(id))
    :try_out | :accept => refusal_if_closed(question.status)
  }
}

table refusal_if_closed(status: Status) -> Literal? {
  :open         => none
  :accepted(_)  => "An answer has already been accepted, so this question is closed."
  :withdrawn(_) => "This question has been withdrawn."
}

table refusal_at_bench(latest: Outcome?) -> Literal? {
  none          => "Try it at the bench first."
  some(:worked) => none
  else          => "Your latest try didn't work. Accept it once one has."
}

// Returns the question if the viewer may do `action` to it.
pub fn State.question_to(self, viewer: Viewer, action: QuestionAction, id: Str) -> Question {
  question = @question(viewer, id)
  if @question_refusal(viewer, action, id) is some(reason) { fail calls.forbidden(reason) }
  question
}

// Returns the answer if the viewer may do `action` to it.
pub fn State.answer_to(self, viewer: Viewer, action: AnswerAction, id: Str) -> Answer {
  answer = @answer(viewer, id)
  if @answer_refusal(viewer, action, id) is some(reason) { fail calls.forbidden(reason) }
  answer
}

// ## Lessons

// Returns why the viewer may not offer this lesson, or none if they may.
pub fn State.offer_refusal(self, viewer: Viewer, skill_id: Str, slot: Slot) -> Literal? {
  claim (result is none)
    == (is_ahead(slot, viewer.now()) and @can_answer(viewer.id, skill_id, slot.day))

  career = @effective_career_of(viewer.id)
  if not career.skills.has(skill_id) { return "Only someone who has this skill can teach it." }
  if slot.has_started(viewer.now()) { return "A lesson has to start in the future." }
  if not career.is_there_on(slot.day) { return "That's after your last day." }
  none
}

pub type LessonAction = take_place | give_up_place | cancel | move | record_attendance

// Returns why the viewer may not do this, or none if they may. It leaves out clashes, so that a
// screen still offers a place, and the refusal can name the lesson that's in the way.
pub fn State.lesson_refusal(
  self,
  viewer: Viewer,
  action: LessonAction,
  lesson: Lesson,
) -> Literal? {
  spec is_to_come = is_coming(lesson, viewer.now())
  claim (result is none) == match action {
    :take_place => is_to_come
      and viewer.role is :apprentice
      and lesson.teacher_id != viewer.id
      and not lesson.learner_ids.has(viewer.id)
      and lesson.learner_ids.size < lesson.places
      and @is_there(viewer.id, lesson.slot.day)
    :give_up_place => is_to_come and lesson.learner_ids.has(viewer.id)
    :cancel => is_to_come and (lesson.teacher_id == viewer.id or viewer.role is :foreman)
    :move => is_to_come and lesson.teacher_id == viewer.id
    :record_attendance =>
      lesson.teacher_id == viewer.id and lesson.cancelled is none and not is_to_come
  }

  (is_teacher, is_learner) = (lesson.teacher_id == viewer.id, lesson.learner_ids.has(viewer.id))
  has_started = lesson.slot.has_started(viewer.now())
  match action {
    :take_place if viewer.role is not :apprentice => "Only an apprentice can take a place."
    :take_place if is_teacher => "You're teaching this lesson."
    :take_place if is_learner => "You already have a place in this lesson."
    :give_up_place if not is_learner => "You have no place in this lesson."
    :cancel if not is_teacher and not viewer.is_foreman() =>
      "Only its teacher or a foreman can cancel a lesson."
    :move if not is_teacher => "Only its teacher can move a lesson."
    :record_attendance if not is_teacher => "Only its teacher can record who came."
    _ if lesson.cancelled is not none => "This lesson has been cancelled."
    :record_attendance if has_started => none
    :record_attendance => "This lesson hasn't started yet."
    _ if has_started => "This lesson has started."
    :take_place if not @effective_career_of(viewer.id).is_there_on(lesson.slot.day) =>
      "That's after your last day."
    :take_place if lesson.free_places() == 0 => "This lesson is full."
    else => none
  }
}

// Returns the lesson if the viewer may do `action` to it.
pub fn State.lesson_to(self, viewer: Viewer, action: LessonAction, id: Str) -> Lesson {
  lesson = @lesson(viewer, id)
  if @lesson_refusal(viewer, action, lesson) is some(reason) { fail calls.forbidden(reason) }
  lesson
}

// Fails, and names the lesson that's in the way, unless that person is free for all of `slot`.
// `apart_from` is the id of a lesson that's being moved, which isn't in its own way.
pub fn State.check_free_during(
  self,
  viewer: Viewer,
  person_id: Str,
  slot: Slot,
  apart_from: Str? = none,
) {
  claim succeeds == @is_free(person_id, slot, apart_from)

  clashes = @lessons_during(person_id, slot).filter((id, _) => apart_from != id).values()
  other = clashes.first() else return
  (teacher, skill) = (@name_of(viewer, other.teacher_id), @skill_name_of(viewer, other))
  hours = clock.span(other.slot.start, other.slot.end)
  who_is: Text = if person_id == viewer.id { "You're" } else { "{@name_of(viewer, person_id)} is" }
  fail calls.invalid("{who_is} already in {teacher}'s {skill} lesson that day, from {hours}.")
}

// Fails, and says why, unless the lesson's teacher could offer it for `slot`, and each of its
// learners could keep their place.
pub fn State.check_new_slot(self, teacher: Viewer, id: Str, lesson: Lesson, slot: Slot) {
  claim succeeds
    == (is_ahead(slot, teacher.now())
      and @can_answer(teacher.id, lesson.skill_id, slot.day)
      and @is_free(teacher.id, slot, id)
      and every learner_id in lesson.learner_ids {
        @is_there(learner_id, slot.day) and @is_free(learner_id, slot, id)
      })

  if @offer_refusal(teacher, lesson.skill_id, slot) is some(reason) { fail calls.forbidden(reason) }
  @check_free_during(teacher, teacher.id, slot, apart_from: id)
  for learner_id in lesson.learner_ids {
    if not @effective_career_of(learner_id).is_there_on(slot.day) {
      name = @name_of(teacher, learner_id)
      fail calls.invalid("{name} has a place, and will have left by that day.")
    }

    @check_free_during(teacher, learner_id, slot, apart_from: id)
  }
}

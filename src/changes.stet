// Writes to the tables. The caller asks permissions.stet first, and rules.stet judges the result.
part of state

pub fn State.add_name(edit self, id: Str, name: UserName) { @names.insert(id, name) }

// A newcomer may have any name, since a refusal would tell them who works here.
pub fn State.put_name(edit self, accounts: Members, id: Str, name: UserName) {
  is_own = @names.get(id) is some(saved) and unicode.name_key(saved) == unicode.name_key(name)
  if not is_own and membership.has_role(accounts, id) and @is_name_taken(accounts, id, name) {
    fail calls.invalid("Someone in the workshop already has that name.", field: "name")
  }

  @names.put(id, name)
}

pub fn State.put_career(edit self, id: Str, take career: Career) { @careers.put(id, career) }

pub fn State.remove_person(edit self, id: Str) {
  @names.remove(id)
  @careers.remove(id)
  @shut_out_after.remove(id)
}

pub fn State.shut_out(edit self, id: Str, today: Date) {
  if @shut_out_after.has(id) { return }
  @shut_out_after.put(id, deadlines.last_day_if_disabled_on(today))
}

pub fn State.let_back_in(edit self, id: Str) { @shut_out_after.remove(id) }

pub fn State.put_skill(edit self, id: Str, take skill: Skill) {
  namesake = @skills.find(it => it.name, unicode.name_key(skill.name))
  if namesake is some((other_id, _)) and other_id != id {
    fail calls.invalid("There's already a skill with that name.", field: "name")
  }

  @skills.put(id, skill)
}

pub fn State.remove_skill(edit self, id: Str) { @skills.remove(id) }

pub fn State.put_question(edit self, id: Str, take question: Question) {
  @questions.put(id, question)
}

pub fn State.put_answer(edit self, id: Str, take answer: Answer) { @answers.put(id, answer) }

pub fn State.add_question(edit self, id: Str, take question: Question) {
  @questions.insert(id, question)
}

pub fn State.add_answer(edit self, id: Str, take answer: Answer) { @answers.insert(id, answer) }

pub fn State.set_status(edit self, question_id: Str, take status: Status) {
  question = @questions.get(question_id) else panic("a question is never removed")
  @questions.put(question_id, Question { ..question, status })
}

pub fn State.add_trial(edit self, answer_id: Str, take trial: Trial) {
  var trials = @trials.get(answer_id) else []
  trials.push(trial)
  @trials.put(answer_id, trials)
}

pub fn State.add_remark(edit self, question_id: Str, id: Str, take remark: Remark) {
  @remarks.insert((question_id, id), remark)
}

pub fn State.add_lesson(edit self, id: Str, take lesson: Lesson) { @lessons.insert(id, lesson) }

pub fn State.put_lesson(edit self, id: Str, take lesson: Lesson) { @lessons.put(id, lesson) }

// Call this after changing someone's record. It cancels each lesson to come that they could no
// longer give, and frees each place that they would have left before. It fails unless that's as
// many of each as the foreman was `told`.
pub fn State.fit_lessons_to(edit self, foreman: Viewer, person_id: Str, told: Fallout) {
  claim if succeeds { @can_keep_lessons(person_id, foreman.now()) }
  claim if succeeds and (old self).can_hold_lessons_but_for(person_id, foreman.now()) {
    @can_hold_lessons(foreman.now())
  }

  claim every id: Text {
    identical(@lessons.row(id), (old @lessons).row(id))
      or ((old @lessons).row(id) is some(lesson)
        and is_coming(lesson, foreman.now())
        and not @has_people_for(lesson))
  }

  career = @effective_career_of(person_id)
  if @fallout_of(foreman, person_id, career) != told {
    fail calls.invalid(
      "Their lessons have changed since you were asked, so nothing was saved. Try again."
    )
  }

  upset = @lessons_upset_by(person_id, career, foreman.now())
  @drop_from_lessons(upset, person_id, career, @shut_out_after.has(person_id))
}

fn State.drop_from_lessons(
  edit self,
  upset: Map<Text, Lesson>,
  person_id: Str,
  career: Career,
  is_disabled: Bool,
) {
  claim identical(self, State { ..old self, lessons: @lessons })
  claim every id: Text {
    if upset.get(id) is some(lesson) {
      identical(@lessons.row(id), some(lesson.without(person_id, career, is_disabled)))
    } else {
      identical(@lessons.row(id), (old @lessons).row(id))
    }
  }

  for id, lesson in upset {
    invariant every other_id: Text {
      if upset.get(other_id) is some(done) and not _rest.has(other_id) {
        identical(@lessons.row(other_id), some(done.without(person_id, career, is_disabled)))
      } else {
        identical(@lessons.row(other_id), (old @lessons).row(other_id))
      }
    }

    @lessons.put(id, lesson.without(person_id, career, is_disabled))
  }
}

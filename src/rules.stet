// The rules that every change has to pass, whichever mutation makes it. If one is broken, nothing
// is saved, and each `proved require` shows that no mutation ever gets that far. Those are only
// proved for each mutation when they're written in `rules` itself, which is why it's long.
part of state

pub State is saved_state.Stored {
  keeps_members = true
  keeps_jobs = true
  staff_role = Role.foreman.rank()  // The lowest rank for an export that takes `Staff`.

  fn rules(before: State, after: State, edit tx: saved_state.Tx) {
    // A new table won't compile until it's listed here.
    State { names, skills, careers, shut_out_after, questions, answers, trials, remarks, lessons } =
      after
    is_foreman = tx.role >= Role.foreman.rank()

    // People and skills
    only_own_name = names.all_changes(before.names, (id, _, _) => id == tx.user_id)
    kept_names =
      tx.keeps_rule("only a foreman can set someone else's name", only_own_name or is_foreman)
    proved require kept_names

    renamed_by_foreman = names.all_changes(before.names, (id, was, _) => {
      is_foreman or was is none or not membership.has_role(tx.members, id)
    })

    kept_renaming =
      tx.keeps_rule("only a foreman changes the name of someone who has a role", renamed_by_foreman)
    proved require kept_renaming

    apart = names.all_changes(
      before.names,
      (id, was, now) => after.is_fair_name(tx.members, id, was, now),
    )
    kept_apart = tx.keeps_rule("nobody who has a role is given the name of another who does", apart)
    proved require kept_apart

    // These two are only checked, since a proof doesn't know that a change starts with no new
    // roles.
    roles_by_foreman = tx.members.new_roles()
      .all(given => is_foreman and roles.with_rank(given.role) is not :newcomer)
    tx.guard_rule("only a foreman gives a role, and never a newcomer's", roles_by_foreman)

    joined_first = tx.members.new_roles().all(given => {
      given.role < Role.foreman.rank() or not membership.is_invitee(tx.members, given.id)
    })

    tx.guard_rule("nobody is made a foreman before they've joined", joined_first)

    roster_by_foreman = skills.all_changes(before.skills, (_, _, _) => is_foreman)
      and careers.all_changes(before.careers, (_, _, _) => is_foreman)
      and shut_out_after.all_changes(before.shut_out_after, (_, _, _) => is_foreman)
    kept_roster =
      tx.keeps_rule("only a foreman records skills and leaving dates", roster_by_foreman)
    proved require kept_roster

    // A visitor's change has a newcomer's rank too.
    is_let_in = roles.with_rank(tx.role) is not :newcomer
    by_insider = questions.all_changes(before.questions, (_, _, _) => is_let_in)
      and answers.all_changes(before.answers, (_, _, _) => is_let_in)
      and trials.all_changes(before.trials, (_, _, _) => is_let_in)
      and remarks.all_changes(before.remarks, (_, _, _) => is_let_in)
      and lessons.all_changes(before.lessons, (_, _, _) => is_let_in)
    kept_out = tx.keeps_rule("a newcomer changes nothing on the board", by_insider)
    proved require kept_out

    // Questions
    askers = questions.all_changes(before.questions, (_, was, now) => is_own_question(tx, was, now))
    kept_askers = tx.keeps_rule("an apprentice asks a question, and it stays theirs", askers)
    proved require kept_askers

    edits = questions.all_changes(
      before.questions,
      (id, was, now) => before.is_fair_edit(tx, id, was, now),
    )
    kept_edits =
      tx.keeps_rule("only its asker rewords a question, and they or a foreman close it", edits)
    proved require kept_edits

    steps = questions.all_changes(before.questions, (_, was, now) => is_fair_step(tx, was, now))
    kept_steps = tx.keeps_rule("only an open question is closed, and in one's own name", steps)
    proved require kept_steps

    // The date breaks a tie in a queue, so a false one would jump it.
    dated = questions.all_changes(before.questions, (_, was, now) => {
      now?.asked_at == (was?.asked_at else tx.now)
    })

    kept_dates = tx.keeps_rule("a question keeps the time that it was asked at", dated)
    proved require kept_dates

    titled = questions.all_changes(before.questions, (_, was, now) => is_fair_title(was, now))
    kept_titles = tx.keeps_rule("a new or changed title is one line, with no NUL", titled)
    proved require kept_titles

    // Answers
    authors = answers.all_changes(before.answers, (_, was, now) => is_own_answer(tx, was, now))
    kept_authors = tx.keeps_rule("only its author writes an answer, and it stays", authors)
    proved require kept_authors

    skilled = answers.all_changes(before.answers, (_, _, now) => before.is_by_holder(tx, now))
    kept_skilled = tx.keeps_rule("only someone who has the skill and hasn't left answers", skilled)
    proved require kept_skilled

    fixed = answers.all_changes(before.answers, (id, was, _) => was is none or not trials.has(id))
    kept_fixed = tx.keeps_rule("an answer doesn't change once it has been tried", fixed)
    proved require kept_fixed

    answers_dated = answers.all_changes(before.answers, (_, was, now) => {
      now?.written_at == (was?.written_at else tx.now)
    })

    kept_answer_dates =
      tx.keeps_rule("an answer keeps the time that it was written at", answers_dated)
    proved require kept_answer_dates

    // The bench
    tried =
      trials.all_changes(before.trials, (id, was, now) => before.is_own_trial(tx, id, was, now))
    kept_trials = tx.keeps_rule("only the asker adds a try, and none is changed", tried)
    proved require kept_trials

    // The rule above only lets a try be added at the end.
    explained = trials.all_changes(before.trials, (_, _, now) => is_last_try_explained(now else []))
    kept_notes = tx.keeps_rule("a try that didn't work says what happened", explained)
    proved require kept_notes

    trials_dated =
      trials.all_changes(before.trials, (_, _, now) => (now else []).last()?.tried_at == tx.now)
    kept_trial_dates = tx.keeps_rule("a try is dated when it's recorded", trials_dated)
    proved require kept_trial_dates

    accepted =
      questions.all_changes(before.questions, (id, _, now) => after.is_fairly_accepted(tx, id, now))
    kept_accepting = tx.keeps_rule("only the asker accepts, after a try that worked", accepted)
    proved require kept_accepting

    // Otherwise a change could make up the try that it needs.
    tried_first = questions.all_changes(
      before.questions,
      (id, _, now) => before.is_fairly_accepted(tx, id, now),
    )
    kept_order = tx.keeps_rule("the try was saved before its answer is accepted", tried_first)
    proved require kept_order

    settled = questions.all_old_rows(before.questions, was => was.status is not :accepted(_))
    kept_settled = tx.keeps_rule("an accepted answer stays accepted", settled)
    proved require kept_settled

    // Remarks
    own_remarks = remarks.all_changes(
      before.remarks,
      (_, was, now) => was is none and now?.author_id == tx.user_id,
    )
    kept_remarks = tx.keeps_rule("a remark is in its writer's name, and isn't changed", own_remarks)
    proved require kept_remarks

    remarks_dated = remarks.all_changes(before.remarks, (_, _, now) => now?.written_at == tx.now)
    kept_remark_dates = tx.keeps_rule("a remark is dated when it's written", remarks_dated)
    proved require kept_remark_dates

    placed = remarks.all_changes(before.remarks, (ids, _, _) => questions.has(ids.0))
    kept_placed = tx.keeps_rule("a remark is on a question that exists", placed)
    proved require kept_placed

    // Lessons
    local = calendar.clock_at(tx.now)
    offered =
      lessons.all_changes(before.lessons, (_, was, now) => after.is_fair_offer(tx, was, now))
    kept_offers =
      tx.keeps_rule("its teacher offers a lesson, for a time when they could give it", offered)
    proved require kept_offers

    as_offered = lessons.all_changes(before.lessons, (_, was, now) => is_as_offered(was, now))
    kept_as_offered =
      tx.keeps_rule("a lesson stays, with its teacher, skill, places and note", as_offered)
    proved require kept_as_offered

    moved =
      lessons.all_changes(before.lessons, (_, was, now) => after.is_fairly_moved(tx, was, now))
    kept_moving =
      tx.keeps_rule("its teacher moves a lesson to come, to when it could be held", moved)
    proved require kept_moving

    only_moved = lessons.all_changes(before.lessons, (_, was, now) => is_only_moved(was, now))
    kept_rest =
      tx.keeps_rule("a move records the slot that it left, and keeps all else", only_moved)
    proved require kept_rest

    taken =
      lessons.all_changes(before.lessons, (_, was, now) => after.is_fairly_taken(tx, was, now))
    kept_taking =
      tx.keeps_rule("an apprentice takes one place for themselves, by their last day", taken)
    proved require kept_taking

    freed =
      lessons.all_changes(before.lessons, (_, was, now) => after.is_fairly_freed(tx, was, now))
    kept_freeing = tx.keeps_rule("a place is only freed by its learner, or by their leaving", freed)
    proved require kept_freeing

    in_time = lessons.all_changes(before.lessons, (_, was, now) => is_in_time(tx, was, now))
    kept_in_time =
      tx.keeps_rule("a lesson that has started keeps its learners, and stands", in_time)
    proved require kept_in_time

    cancelled =
      lessons.all_changes(before.lessons, (_, was, now) => after.is_fairly_cancelled(tx, was, now))
    kept_cancelling =
      tx.keeps_rule("its teacher or a foreman cancels a lesson, for a true reason", cancelled)
    proved require kept_cancelling

    stays_cancelled = lessons.all_old_rows(before.lessons, was => was.cancelled is none)
    kept_cancelled = tx.keeps_rule("a cancelled lesson never changes again", stays_cancelled)
    proved require kept_cancelled

    attended =
      lessons.all_changes(before.lessons, (_, was, now) => is_fair_attendance(tx, was, now))
    kept_attendance =
      tx.keeps_rule("only its teacher records which learners came, once it has started", attended)
    proved require kept_attendance

    no_clashes =
      lessons.all_changes(before.lessons, (id, was, now) => after.adds_no_clash(id, was, now))
    kept_clear = tx.keeps_rule("nobody is in two lessons at once", no_clashes)
    proved require kept_clear

    // Offering and taking a place have their own rules, so this is about changes to a record.
    fitted = careers.all_changes(before.careers, (id, _, _) => after.has_fitting_lessons(id, local))
      and shut_out_after.all_changes(
        before.shut_out_after,
        (id, _, _) => after.has_fitting_lessons(id, local),
      )
    kept_fitted =
      tx.keeps_rule("nobody is left with a lesson that they can't be at or give", fitted)
    proved require kept_fitted

    // Deadlines, queues and counts are worked out from just the tables in these two rules.
    is_same_board = questions.all_changes(before.questions, (_, _, _) => false)
      and answers.all_changes(before.answers, (_, _, _) => false)
      and trials.all_changes(before.trials, (_, _, _) => false)
    off_board = is_same_board or lessons.all_changes(before.lessons, (_, _, _) => false)
    kept_board = tx.keeps_rule("a lesson changes no question, answer or try", off_board)
    proved require kept_board

    is_same_roster = careers.all_changes(before.careers, (_, _, _) => false)
      and shut_out_after.all_changes(before.shut_out_after, (_, _, _) => false)
    only_upset = lessons.all_changes(before.lessons, (_, was, _) => {
      was is some(lesson) and lesson.is_to_come(local) and not after.can_hold(lesson)
    })

    kept_others = tx.keeps_rule(
      "a change to someone's record touches only the lessons that it upsets",
      is_same_roster or only_upset,
    )
    proved require kept_others

    // The harm would be a lesson to come that someone who is in it can't be at. These say so in the
    // words of records.stet, so they also check the helpers that the rules share with the code.
    if not tx.skips_proof {
      proved require if before.can_hold_lessons(local) { after.can_hold_lessons(local) }
      proved require if before.has_no_clash() { after.has_no_clash() }
    }
  }

  fn invariants(before: State, after: State, edit checks: saved_state.Checks) {
    State { skills, careers, questions, lessons, .. } = after

    skills_exist = careers.all_new_values(
      before.careers,
      career => career.skills,
      ids => ids.all(id => skills.has(id)),
    )
      and questions.all_new_values(before.questions, it => it.skill_id, id => skills.has(id))
      and lessons.all_new_values(before.lessons, it => it.skill_id, id => skills.has(id))
    kept_references = checks.keeps_rule("each skill that's referred to exists", skills_exist)
    proved require kept_references

    used_skills_stay =
      skills.all_changes(before.skills, (id, _, _) => skills.has(id) or not after.uses_skill(id))
    kept_used = checks.keeps_rule("a skill that's in use isn't removed", used_skills_stay)
    proved require kept_used
  }
}

// ## The test of each row that changes
// `was` is none for a row that's being added, and `now` for one that's being removed.

// People who already share a name may keep it.
fn State.is_fair_name(self, accounts: Members, id: Str, was: UserName?, now: UserName?) -> Bool {
  name = now else return true
  if was is some(earlier) and unicode.name_key(earlier) == unicode.name_key(name) { return true }
  not (membership.has_role(accounts, id) and @is_name_taken(accounts, id, name))
}

fn is_own_question(tx: saved_state.Tx, was: Question?, now: Question?) -> Bool {
  question = now else return false
  if was is some(earlier) { return question.asker_id == earlier.asker_id }
  tx.role == Role.apprentice.rank() and question.asker_id == tx.user_id
}

fn State.is_fair_edit(self, tx: saved_state.Tx, id: Str, was: Question?, now: Question?) -> Bool {
  (some(earlier), some(question)) = (was, now) else return true
  is_asker = earlier.asker_id == tx.user_id
  if question != (Question { ..earlier, status: question.status }) {
    return is_asker and earlier.status is :open and not @has_answers(id)
  }

  is_asker or tx.role >= Role.foreman.rank()
}

// An earlier release could save any title, which the question may keep.
fn is_fair_title(was: Question?, now: Question?) -> Bool {
  question = now else return true
  was?.title == question.title or is_one_line(question.title)
}

// A question begins open, and has to be reopened to go from one closed status to another.
fn is_fair_step(tx: saved_state.Tx, was: Question?, now: Question?) -> Bool {
  question = now else return true
  earlier = was else return question.status is :open
  if question.status == earlier.status { return true }
  match question.status {
    :open => true
    :accepted(_) => earlier.status is :open
    :withdrawn(by_id) => earlier.status is :open and by_id == tx.user_id
  }
}

fn is_own_answer(tx: saved_state.Tx, was: Answer?, now: Answer?) -> Bool {
  answer = now else return false
  earlier = was else return answer.author_id == tx.user_id
  earlier.author_id == tx.user_id
    and answer.author_id == tx.user_id
    and answer.question_id == earlier.question_id
}

fn State.is_by_holder(self, tx: saved_state.Tx, now: Answer?) -> Bool {
  answer = now else return true
  question = @questions.get(answer.question_id) else return false
  question.status is :open
    and @effective_career_of(tx.user_id).can_answer(question.skill_id, calendar.date_at(tx.now))
}

fn State.is_own_trial(
  self,
  tx: saved_state.Tx,
  answer_id: Str,
  was: List<Trial>?,
  now: List<Trial>?,
) -> Bool {
  answer = @answers.get(answer_id) else return false
  question = @questions.get(answer.question_id) else return false
  (earlier, trials) = (was else [], now else [])
  question.asker_id == tx.user_id
    and question.status is :open
    and trials.size == earlier.size + 1
    and trials[..earlier.size] == earlier[..]
}

fn is_last_try_explained(trials: [Trial]) -> Bool {
  trial = trials.last() else return true
  trial.outcome is :worked or not trial.note.is_blank()
}

fn State.is_fairly_accepted(self, tx: saved_state.Tx, id: Str, now: Question?) -> Bool {
  question = now else return true
  :accepted(answer_id) = question.status else return true
  question.asker_id == tx.user_id
    and @answers.get(answer_id)?.question_id == id
    and @trials.get(answer_id) is some(trials)
    and trials.last()?.outcome == :worked
}

fn State.is_fair_offer(self, tx: saved_state.Tx, was: Lesson?, now: Lesson?) -> Bool {
  (none, some(lesson)) = (was, now) else return true
  lesson.teacher_id == tx.user_id
    and lesson.learner_ids.is_empty()
    and lesson.cancelled is none
    and lesson.came_ids is none
    and lesson.moved_from is none
    and not lesson.slot.has_started(calendar.clock_at(tx.now))
    and @effective_career_of(tx.user_id).can_answer(lesson.skill_id, lesson.slot.day)
}

fn is_as_offered(was: Lesson?, now: Lesson?) -> Bool {
  lesson = now else return false
  earlier = was else return true
  lesson.teacher_id == earlier.teacher_id
    and lesson.skill_id == earlier.skill_id
    and lesson.places == earlier.places
    and lesson.note == earlier.note
}

fn State.is_fairly_moved(self, tx: saved_state.Tx, was: Lesson?, now: Lesson?) -> Bool {
  (some(earlier), some(lesson)) = (was, now) else return true
  if lesson.slot == earlier.slot { return true }
  local = calendar.clock_at(tx.now)
  earlier.teacher_id == tx.user_id
    and earlier.is_to_come(local)
    and lesson.is_to_come(local)
    and @can_hold(lesson)
}

fn is_only_moved(was: Lesson?, now: Lesson?) -> Bool {
  (some(earlier), some(lesson)) = (was, now) else return true
  if lesson.slot == earlier.slot { return lesson.moved_from == earlier.moved_from }
  lesson == Lesson { ..earlier, slot: lesson.slot, moved_from: earlier.slot }
}

fn State.is_fairly_taken(self, tx: saved_state.Tx, was: Lesson?, now: Lesson?) -> Bool {
  (some(earlier), some(lesson)) = (was, now) else return true
  if lesson.learner_ids.size <= earlier.learner_ids.size
      and lesson.learner_ids.all(id => earlier.learner_ids.has(id)) {
    return true
  }

  tx.role == Role.apprentice.rank()
    and lesson.learner_ids == earlier.learner_ids + [tx.user_id]
    and not earlier.learner_ids.has(tx.user_id)
    and lesson.teacher_id != tx.user_id
    and @effective_career_of(tx.user_id).is_there_on(lesson.slot.day)
}

fn State.is_fairly_freed(self, tx: saved_state.Tx, was: Lesson?, now: Lesson?) -> Bool {
  (some(earlier), some(lesson)) = (was, now) else return true
  earlier.learner_ids.all(id => {
    lesson.learner_ids.has(id)
      or id == tx.user_id
      or (tx.role >= Role.foreman.rank()
        and not @effective_career_of(id).is_there_on(lesson.slot.day))
  })
}

fn is_in_time(tx: saved_state.Tx, was: Lesson?, now: Lesson?) -> Bool {
  (some(earlier), some(lesson)) = (was, now) else return true
  (lesson.learner_ids == earlier.learner_ids and lesson.cancelled == earlier.cancelled)
    or not earlier.slot.has_started(calendar.clock_at(tx.now))
}

fn State.is_fairly_cancelled(self, tx: saved_state.Tx, was: Lesson?, now: Lesson?) -> Bool {
  (some(earlier), some(lesson)) = (was, now) else return true
  if lesson.cancelled == earlier.cancelled { return true }
  (is_foreman, career) = (tx.role >= Role.foreman.rank(), @effective_career_of(lesson.teacher_id))
  why = lesson.cancelled else return false
  match why {
    :by_person(id) => id == tx.user_id and (is_foreman or id == lesson.teacher_id)
    :teacher_disabled => is_foreman
      and @shut_out_after.has(lesson.teacher_id)
      and not career.can_answer(lesson.skill_id, lesson.slot.day)
    :teacher_leaves => is_foreman and not career.is_there_on(lesson.slot.day)
    :skill_taken => is_foreman and not career.skills.has(lesson.skill_id)
  }
}

fn is_fair_attendance(tx: saved_state.Tx, was: Lesson?, now: Lesson?) -> Bool {
  (some(earlier), some(lesson)) = (was, now) else return true
  if lesson.came_ids == earlier.came_ids { return true }
  came_ids = lesson.came_ids else return false
  earlier.teacher_id == tx.user_id
    and earlier.slot.has_started(calendar.clock_at(tx.now))
    and came_ids.all(id => earlier.learner_ids.has(id))
}

fn State.has_fitting_lessons(self, person_id: Str, now: LocalTime) -> Bool {
  claim result == @can_keep_lessons(person_id, now)

  career = @effective_career_of(person_id)
  @lessons_to_come(now).all((_, lesson) => lesson.suits(person_id, career))
}

// Whether everyone who is in that lesson could play their part.
fn State.can_hold(self, lesson: Lesson) -> Bool {
  claim result == @has_people_for(lesson)

  @effective_career_of(lesson.teacher_id).can_answer(lesson.skill_id, lesson.slot.day)
    and lesson.learner_ids.all(id => @effective_career_of(id).is_there_on(lesson.slot.day))
}

// Whether everyone who is newly in this lesson, at its time, is in no other then.
fn State.adds_no_clash(self, id: Str, was: Lesson?, now: Lesson?) -> Bool {
  lesson = now else return true
  @adds_no_clash_for(lesson.teacher_id, id, was, lesson)
    and lesson.learner_ids.all(learner_id => @adds_no_clash_for(learner_id, id, was, lesson))
}

fn State.adds_no_clash_for(self, person_id: Str, id: Str, was: Lesson?, lesson: Lesson) -> Bool {
  not lesson.occupies(person_id)
    or (was is some(earlier) and earlier.slot == lesson.slot and earlier.occupies(person_id))
    or @lessons_during(person_id, lesson.slot).all((other_id, _) => other_id == id)
}

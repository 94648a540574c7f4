// The rules that every change has to pass, whichever mutation makes it. If one is broken, nothing
// is saved, and each `proved require` shows that no mutation ever gets that far.
part of state

pub State is saved_state.Stored {
  keeps_members = true
  keeps_jobs = true
  staff_role = Role.foreman.rank()  // The lowest rank for an export that takes `Staff`.

  fn rules(before: State, after: State, edit tx: saved_state.Tx) {
    // A new table won't compile until it's listed here.
    State { names, skills, careers, shut_out_after, questions, answers } = after
    is_foreman = tx.role >= Role.foreman.rank()

    only_own_name = names.all_changes(before.names, (id, _, _) => id == tx.user_id)
    tx.guard_rule("only a foreman can set someone else's name", only_own_name or is_foreman)

    roster_by_foreman = skills.all_changes(before.skills, (_, _, _) => is_foreman)
      and careers.all_changes(before.careers, (_, _, _) => is_foreman)
      and shut_out_after.all_changes(before.shut_out_after, (_, _, _) => is_foreman)
    kept_roster =
      tx.keeps_rule("only a foreman records skills and leaving dates", roster_by_foreman)
    proved require kept_roster

    is_apprentice = tx.role == Role.apprentice.rank()
    asked_by_apprentice = questions.all_changes(before.questions, (_, was, now) => {
      question = now else return false
      if was is some(earlier) { return question.asker_id == earlier.asker_id }
      is_apprentice and question.asker_id == tx.user_id
    })

    kept_askers =
      tx.keeps_rule("an apprentice asks a question, and it stays theirs", asked_by_apprentice)
    proved require kept_askers

    only_own_answers = answers.all_changes(before.answers, (_, was, now) => {
      answer = now else return false
      answer.author_id == tx.user_id
        and (was is not some(earlier)
          or (earlier.author_id == tx.user_id and earlier.question_id == answer.question_id))
    })

    kept_authors =
      tx.keeps_rule("only its author writes an answer, and it's never removed", only_own_answers)
    proved require kept_authors

    answered_with_skill = answers.all_changes(before.answers, (_, _, now) => {
      answer = now else return true
      before.questions.get(answer.question_id) is some(question)
        and before.career_of(tx.user_id).can_answer(question.skill_id, calendar.date_at(tx.now))
    })

    kept_skilled =
      tx.keeps_rule("only someone who has the skill and hasn't left answers", answered_with_skill)
    proved require kept_skilled
  }

  fn invariants(before: State, after: State, edit checks: saved_state.Checks) {
    State { skills, careers, questions, .. } = after

    skills_exist = careers.all_new_values(
      before.careers,
      career => career.skills,
      ids => ids.all(id => skills.has(id)),
    ) and questions.all_new_values(before.questions, it => it.skill_id, id => skills.has(id))
    checks.guard_rule("each skill that's referred to exists", skills_exist)

    used_skills_stay =
      skills.all_changes(before.skills, (id, _, _) => skills.has(id) or not after.uses_skill(id))
    checks.guard_rule("a skill that's in use isn't removed", used_skills_stay)
  }
}

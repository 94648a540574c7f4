// The rules that every change has to pass, whichever mutation makes it. If one is broken, nothing
// is saved, and each `proved require` shows that no mutation ever gets that far.
part of state

pub State is saved_state.Stored {
  keeps_members = true
  keeps_jobs = true
  staff_role = Role.foreman.rank()  // The lowest rank for an export that takes `Staff`.

  fn rules(before: State, after: State, edit tx: saved_state.Tx) {
    // A new table won't compile until it's listed here.
    State { names, skills, careers, shut_out_after, questions } = after
    is_foreman = tx.role >= Role.foreman.rank()

    only_own_name = names.all_changes(before.names, (id, _, _) => id == tx.user_id)
    tx.guard_rule("only a foreman can set someone else's name", only_own_name or is_foreman)

    roster_by_foreman = skills.all_changes(before.skills, (_, _, _) => is_foreman)
      and careers.all_changes(before.careers, (_, _, _) => is_foreman)
      and shut_out_after.all_changes(before.shut_out_after, (_, _, _) => is_foreman)
    kept_roster =
      tx.keeps_rule("only a foreman records skills and leaving dates", roster_by_foreman)
    proved require kept_roster

    is_apprentice = tx.role == Role.apprentice.rank()
    asked_by_apprentice = questions.all_changes(before.questions, (_, was, now) => {
      question = now else return false
      if was is some(earlier) { return question.asker_id == earlier.asker_id }
      is_apprentice and question.asker_id == tx.user_id
    })

    kept_askers =
      tx.keeps_rule("an apprentice asks a question, and it stays theirs", asked_by_apprentice)
    proved require kept_askers
  }

  fn invariants(before: State, after: State, edit checks: saved_state.Checks) {
    State { skills, careers, questions, .. } = after

    skills_exist = careers.all_new_values(
      before.careers,
      career => career.skills,
      ids => ids.all(id => skills.has(id)),
    ) and questions.all_new_values(before.questions, it => it.skill_id, id => skills.has(id))
    checks.guard_rule("each skill that's referred to exists", skills_exist)

    used_skills_stay =
      skills.all_changes(before.skills, (id, _, _) => skills.has(id) or not after.uses_skill(id))
    checks.guard_rule("a skill that's in use isn't removed", used_skills_stay)
  }
}

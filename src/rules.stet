// The rules that every change has to pass, whichever mutation makes it. If one is broken, nothing
// is saved, and each `proved require` shows that no mutation ever gets that far.
part of state

pub State is saved_state.Stored {
  keeps_members = true
  keeps_jobs = true
  staff_role = Role.foreman.rank()  // The lowest rank for an export that takes `Staff`.

  fn rules(before: State, after: State, edit tx: saved_state.Tx) {
    // A new table won't compile until it's listed here.
    State { names, skills } = after
    is_foreman = tx.role >= Role.foreman.rank()

    only_own_name = names.all_changes(before.names, (id, _, _) => id == tx.user_id)
    tx.guard_rule("only a foreman can set someone else's name", only_own_name or is_foreman)

    skills_by_foreman = skills.all_changes(before.skills, (_, _, _) => is_foreman)
    kept_skills = tx.keeps_rule("only a foreman keeps the list of skills", skills_by_foreman)
    proved require kept_skills
  }
}

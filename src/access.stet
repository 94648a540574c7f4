// Who may see the workshop. Everyone who has been let in may read all of its rows. What each of
// them may change is in permissions.stet.
part of state

// A caller whom a foreman has let in. Only this module can make one, and the workshop's rows can't
// be read without one, so a query can't skip the check.
pub check Viewer {
  pub readonly id: Text,
  pub readonly role: Role,
  pub readonly today: Date,
  time: TimeOfDay,
}

pub fn Viewer.new(user: User, now: Moment) -> Viewer { admit(user.id, user.role, now) }

// The same for a mutation, which the rules judge by its transaction's user.
pub fn Viewer.acting_in(tx: saved_state.Tx) -> Viewer { admit(tx.user_id, tx.role, tx.now) }

fn admit(id: Str, rank: Int, now: Moment) -> Viewer {
  claim succeeds == (roles.with_rank(rank) is not :newcomer)

  role = roles.with_rank(rank)
  if role is :newcomer { fail calls.forbidden("A foreman has to let you in first.") }
  local = calendar.clock_at(now)
  Viewer { id, role, today: local.date, time: local.time }
}

pub fn Viewer.now(self) -> LocalTime { LocalTime { date: @today, time: @time } }

pub fn Viewer.is_foreman(self) -> Bool { @role is :foreman }

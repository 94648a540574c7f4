// How far a question has come, and whose turn it is.

pub type Turn = veteran | asker | nobody

pub table Stage | turn: Turn | label: Str {
  unanswered    | :veteran   | "No answer yet"
  not_working   | :veteran   | "Needs another answer"
  to_try        | :asker     | "To try at the bench"
  to_accept     | :asker     | "Worked, to accept"
  accepted      | :nobody    | "Accepted"
  withdrawn     | :nobody    | "Withdrawn"
}

pub fn Stage.is_open(self) -> Bool { @turn is not :nobody }

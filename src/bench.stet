// Trying an answer at the bench, and accepting it.
import calls { Seen }
import server/backend { Tx }
import ./answers { Advice }
import ./state { Outcome, Passage, State, Trial, Viewer }

pub data TrialReport { outcome: Outcome, note: Passage = "" }

// `seen` is the answer as it was shown, so that a try isn't recorded for words that came later.
export mutation record_trial(
  edit db: State,
  edit tx: Tx,
  answer_id: Text,
  seen: Seen<Advice>,
  report: TrialReport,
) {
  answer = db.answer_to(Viewer.acting_in(tx), :try_out, answer_id)
  seen.check_unchanged(Advice(answer))
  if report.outcome is not :worked and report.note.is_blank() {
    fail calls.invalid("Say what happened, so that they can help.", field: "note")
  }

  db.add_trial(answer_id, Trial { outcome: report.outcome, note: report.note, tried_at: tx.now })
}

// This needs no `Seen`, since an answer that has been tried can't change.
export mutation accept(edit db: State, edit tx: Tx, answer_id: Text) {
  answer = db.answer_to(Viewer.acting_in(tx), :accept, answer_id)
  db.set_status(answer.question_id, :accepted(answer_id))
}

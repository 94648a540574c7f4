// Answering a question.
import calls { Edit, Seen }
import server/backend { Tx }
import ./questions { Wording }
import ./state { Answer, Passage, State, Steps, Viewer }

// The part of an answer that its author writes. `feel` says how to tell that it's going right.
pub data Advice { steps: Steps, feel: Passage = "", offers_to_show: Bool = false }

pub fn Advice.new(answer: Answer) -> Advice {
  Advice { steps: answer.steps, feel: answer.feel, offers_to_show: answer.offers_to_show }
}

// `seen` is the question as the author read it, so that they can't answer one that's been reworded.
export mutation give(
  edit db: State,
  edit tx: Tx,
  question_id: Text,
  seen: Seen<Wording>,
  advice: Advice,
) -> Text {
  author = Viewer.acting_in(tx)
  seen.check_unchanged(Wording(db.question_to(author, :answer, question_id)))
  Advice { steps, feel, offers_to_show } = advice
  id = tx.new_id()
  db.add_answer(id, Answer {
    question_id,
    author_id: author.id,
    steps,
    feel,
    offers_to_show,
    written_at: tx.now,
  })

  id
}

export mutation revise(edit db: State, edit tx: Tx, id: Text, change: Edit<Advice>) -> Advice {
  saved = db.answer_to(Viewer.acting_in(tx), :revise, id)
  Advice { steps, feel, offers_to_show } = change.over(Advice(saved))
  revised = Answer { ..saved, steps, feel, offers_to_show, revised_at: tx.now }
  if Advice(revised) != Advice(saved) { db.put_answer(id, revised) }
  Advice(revised)
}

// Short notes on a question, as when a veteran needs to know more before answering.
import server/backend { Tx }
import ./state { Remark, RemarkText, State, Viewer }

export mutation add(edit db: State, edit tx: Tx, question_id: Text, text: RemarkText) {
  author = Viewer.acting_in(tx)
  _ = db.question(author, question_id)
  db.add_remark(question_id, tx.new_id(), Remark { author_id: author.id, text, written_at: tx.now })
}

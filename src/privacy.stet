// Proves that a newcomer learns nothing of the workshop, even from a refusal. Nothing calls this.
// The server library turns away a visitor, and turns a newcomer away from an export that takes
// `Staff`, so this has the other exports. Add a case for each new one.
import calls { Edit, Seen }
import extra/data_table { Query }
import server/backend { Now, Tx, User }
import ./answers
import ./answers { Advice }
import ./bench
import ./bench { TrialReport }
import ./board
import ./handbook
import ./handover
import ./lessons
import ./lessons { Arrangement, Attendance, Offer, Timing }
import ./questions
import ./questions { Standing, Wording }
import ./queue
import ./remarks
import ./roles { Role }
import ./schedule { Slot }
import ./skills
import ./state { RemarkText, State }
import ./supposition { Supposition }
import ./threads
import ./timeline
import ./timetable

pub type Read =
  | board(Query)
  | handbook(skill_id: Text, search: Text, number: Int)
  | own_questions
  | queue
  | waiting
  | skills
  | thread(id: Text)
  | timeline(Supposition?)
  | teachers
  | invitees(Supposition?)
  | timetable(number: Int)
  | pupils

pub type Write =
  | ask(Wording)
  | reword(id: Text, change: Edit<Wording>)
  | withdraw(id: Text, seen: Seen<Standing>)
  | reopen(id: Text)
  | answer(question_id: Text, seen: Seen<Wording>, advice: Advice)
  | revise(id: Text, change: Edit<Advice>)
  | record_trial(answer_id: Text, seen: Seen<Advice>, report: TrialReport)
  | accept(answer_id: Text)
  | remark(question_id: Text, text: RemarkText)
  | offer(Offer)
  | move(id: Text, change: Edit<Timing>)
  | cancel(id: Text, seen: Seen<Arrangement>)
  | take_place(id: Text, seen: Seen<Slot>)
  | give_up_place(id: Text)
  | record_attendance(id: Text, change: Edit<Attendance>)

// A newcomer's query is refused, and in the same words whatever is saved.
pub fn no_query_tells(
  db: State,
  other_db: State,
  user: User,
  now: Now,
  read: Read,
) -> ProofOnly<Bool> fails nothing {
  claim result

  if user.role != Role.newcomer.rank() { return proof_only(true) }
  first = refusal_of(() => send_query(db, user, now, read))
  second = refusal_of(() => send_query(other_db, user, now, read))
  proof_only(first is not none and identical(first, second))
}

// The same for a mutation.
pub fn no_mutation_tells(
  edit db: State,
  edit other_db: State,
  edit tx: Tx,
  write: Write,
) -> ProofOnly<Bool> fails nothing {
  claim result

  if tx.role != Role.newcomer.rank() { return proof_only(true) }
  first = refusal_of(() => send_mutation(edit db, edit tx, write))
  second = refusal_of(() => send_mutation(edit other_db, edit tx, write))
  proof_only(first is not none and identical(first, second))
}

fn refusal_of<E>(send: fn() fails E) -> E? {
  send() catch refusal { return refusal }
  none
}

fn send_query(db: State, user: User, now: Now, read: Read) {
  match read {
    :board(query) => _ = board.page(user, db, now, query)
    :handbook(skill_id, search, number) =>
      _ = handbook.page(user, db, now, skill_id, search, number)
    :own_questions => _ = questions.mine(user, db, now)
    :queue => _ = queue.mine(user, db, now)
    :waiting => _ = queue.waiting(user, db, now)
    :skills => _ = skills.list(user, db, now)
    :thread(id) => _ = threads.get(user, db, now, id)
    :timeline(what_if) => _ = timeline.get(user, db, now, what_if)
    :teachers => _ = timeline.teachers(user, db, now)
    :invitees(what_if) => _ = timeline.invitees(user, now, what_if)
    :timetable(number) => _ = timetable.page(user, db, now, number)
    :pupils => _ = handover.pupils(user, db, now)
  }
}

fn send_mutation(edit db: State, edit tx: Tx, write: Write) {
  match write {
    :ask(wording) => _ = questions.ask(edit db, edit tx, wording)
    :reword(id, change) => _ = questions.reword(edit db, edit tx, id, change)
    :withdraw(id, seen) => questions.withdraw(edit db, edit tx, id, seen)
    :reopen(id) => questions.reopen(edit db, edit tx, id)
    :answer(question_id, seen, advice) =>
      _ = answers.give(edit db, edit tx, question_id, seen, advice)
    :revise(id, change) => _ = answers.revise(edit db, edit tx, id, change)
    :record_trial(answer_id, seen, report) =>
      bench.record_trial(edit db, edit tx, answer_id, seen, report)
    :accept(answer_id) => bench.accept(edit db, edit tx, answer_id)
    :remark(question_id, text) => remarks.add(edit db, edit tx, question_id, text)
    :offer(details) => _ = lessons.offer(edit db, edit tx, details)
    :move(id, change) => _ = lessons.move(edit db, edit tx, id, change)
    :cancel(id, seen) => lessons.cancel(edit db, edit tx, id, seen)
    :take_place(id, seen) => lessons.take_place(edit db, edit tx, id, seen)
    :give_up_place(id) => lessons.give_up_place(edit db, edit tx, id)
    :record_attendance(id, change) => _ = lessons.record_attendance(edit db, edit tx, id, change)
  }
}

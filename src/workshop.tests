// The small workshop that most scenes start from. A scene begins on 2027-03-01.
import calls { Edit, Seen }
import server/scenarios { TestClient }
import ./account { signed_in }
import ./answers
import ./answers { Advice }
import ./bench
import ./bench { TrialReport }
import ./careers { set_career }
import ./people { invited }
import ./questions
import ./questions { Wording }
import ./skills { add_skill }
import ./state { Outcome, SkillId, Steps, Title }
import ./threads
import ./threads { Thread }

// Ann and Bo are apprentices. Greta has polishing and cementing, and leaves on June 30. Otto has
// polishing and centering, and leaves on March 11.
pub data Workshop {
  foreman: TestClient,
  ann: TestClient,
  bo: TestClient,
  greta: TestClient,
  otto: TestClient,
  polishing: SkillId,
  cementing: SkillId,
  centering: SkillId,
}

pub fn set_up() -> Workshop {
  foreman = signed_in("foreman")
  shop = Workshop {
    foreman: copy foreman,
    ann: invited("Ann").0,
    bo: invited("Bo").0,
    greta: invited("Greta", :veteran).0,
    otto: invited("Otto", :veteran).0,
    polishing: add_skill(foreman, "Polishing"),
    cementing: add_skill(foreman, "Cementing"),
    centering: add_skill(foreman, "Centering"),
  }

  set_career(foreman, "Greta", [shop.polishing, shop.cementing], "2027-06-30")
  set_career(foreman, "Otto", [shop.polishing, shop.centering], "2027-03-11")
  shop
}

pub fn ask(apprentice: TestClient, skill_id: SkillId, title: Title) -> Text {
  apprentice.send(Server.questions.ask(Wording { skill_id, title }))
}

pub fn thread(reader: TestClient, question_id: Str) -> Thread {
  reader.send(Server.threads.get(question_id))
}

pub fn reword(asker: TestClient, question_id: Str, wording: Wording) {
  change = Edit.of(thread(asker, question_id).wording, wording)
  _ = asker.send(Server.questions.reword(question_id, change))
}

pub fn answer(author: TestClient, question_id: Str, steps: Steps) -> Text {
  seen = Seen.of(thread(author, question_id).wording)
  author.send(Server.answers.give(question_id, seen, Advice { steps }))
}

pub fn try_out(apprentice: TestClient, question_id: Str, answer_id: Str, outcome: Outcome) {
  shown = thread(apprentice, question_id).answers.first_where(it => it.id == answer_id) else never
  report = TrialReport { outcome, note: "On a crown blank." }
  apprentice.send(Server.bench.record_trial(answer_id, Seen.of(shown.advice), report))
}

// Has a question answered, tried and accepted.
pub fn settle(apprentice: TestClient, veteran: TestClient, question_id: Str, steps: Steps) {
  answer_id = answer(veteran, question_id, steps)
  try_out(apprentice, question_id, answer_id, :worked)
  apprentice.send(Server.bench.accept(answer_id))
}

pub fn withdraw(client: TestClient, question_id: Str) {
  seen = Seen.of(thread(client, question_id).standing)
  client.send(Server.questions.withdraw(question_id, seen))
}

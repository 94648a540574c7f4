// An apprentice's own questions.
import icons { Icon }
import ../../share/stages { Turn }
import ../../src/account
import ../../src/listing { ListedQuestion }
import ../../src/questions
import ./question_list { QuestionList }
import ./shell { Shell }

view MyQuestionsScreen() at "/mine" in Shell {
  live me = await Server.account.me()
  live mine = await Server.questions.mine()

  <title>"My questions"</title>
  <header>
    <hgroup>
      <h1>"My questions"</h1>
      <p>"Ask while there's someone to answer. Then try it at the bench."</p>
    </hgroup>
    if @me.role is :apprentice {
      <a class="button primary" href="/ask"><Icon name={icons.plus}/>"Ask a question"</a>
    }
  </header>
  if @mine.is_empty() {
    <p class="empty">"You haven't asked anything yet. What can the veterans do that you can't?"</p>
  }
  <Group heading="Your turn" turn={:asker} questions={@mine}/>
  <Group heading="Waiting for an answer" turn={:veteran} questions={@mine}/>
  <Group heading="Closed" turn={:nobody} questions={@mine.sorted_by(it => it.asked_at).reversed()}/>
}

view Group(heading: Str, turn: Turn, questions: List<ListedQuestion>) {
  live shown = questions.filter(question => question.stage.turn == turn)

  if @shown.is_empty() { return }

  <div class="stack group">
    <h2>{heading}</h2>
    <QuestionList questions={@shown}/>
  </div>
}

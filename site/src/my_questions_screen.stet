// An apprentice's own questions.
import icons { Icon }
import ../../src/questions
import ./question_list { QuestionList }
import ./shell { Shell }

view MyQuestionsScreen() at "/mine" in Shell {
  live mine = await Server.questions.mine()

  <title>"My questions"</title>
  <header>
    <hgroup>
      <h1>"My questions"</h1>
      <p>"Ask while there's someone to answer. Then try it at the bench."</p>
    </hgroup>
    <a class="button primary" href="/ask"><Icon name={icons.plus}/>"Ask a question"</a>
  </header>
  if @mine.is_empty() {
    <p class="empty">"You haven't asked anything yet. What can the veterans do that you can't?"</p>
  } else {
    <QuestionList questions={@mine}/>
  }
}

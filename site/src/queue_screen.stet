// A veteran's queue.
import locale
import ../../src/queue { Queue }
import ./question_list { QuestionList }
import ./shell { Shell }
import ./wording

view QueueScreen(edit needs_answer: Bool = false) at "/queue" in Shell {
  live queue = await Server.queue.mine()
  live unanswered = @queue.questions.filter(question => question.stage.turn is :veteran)
  live shown = if @needs_answer { @unanswered } else { @queue.questions }

  <title>"My queue"</title>
  <hgroup>
    <h1>"My queue"</h1>
    <p>"The questions that will soonest have nobody left to answer are on top."</p>
  </hgroup>
  if @queue.skill_names.is_empty() {
    <p class="empty">
      "The foreman hasn't recorded your skills yet. Questions about them will appear here."
    </p>
  } else if @queue.last_day is some(last_day) and (@queue.days_left else 0) < 0 {
    <p class="empty">
      "Your last day was {locale.date(last_day)}. Thank you for all that you've passed on. If you're still here, tell the foreman."
    </p>
  } else {
    <QueueFigures queue={@queue} unanswered={@unanswered.size}/>
    <div class="row">
      <p class="muted">"Your skills: {locale.list(@queue.skill_names)}"</p>
      <label class="end">
        <input type="checkbox" role="switch" checked={edit @needs_answer}/>
        "Only those that need an answer"
      </label>
    </div>
    if @shown.is_empty() {
      <p class="empty">"Nobody is waiting for an answer from you."</p>
    } else {
      <QuestionList questions={@shown} is_queue={true}/>
    }
  }
}

view QueueFigures(queue: Queue, unanswered: Int) {
  <dl class="stats">
    <div>
      <dt>"Need an answer"</dt>
      <dd>"{unanswered}"</dd>
      <dd>"of {queue.questions.size} open in your skills"</dd>
    </div>
    if queue.last_day is some(last_day) and queue.days_left is some(days) {
      <div>
        <dt>"Your last day"</dt>
        <dd>{locale.date(last_day)}</dd>
        <dd>{wording.countdown(days)}</dd>
      </div>
      <div>
        <dt>"Stranded when you go"</dt>
        <dd>"{queue.leaves_with_me}"</dd>
        <dd>"unless they're settled first"</dd>
      </div>
    }
  </dl>
}

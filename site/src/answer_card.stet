// One answer on a question's screen.
import avatar { Avatar }
import icons { Icon }
import widgets/relative_time { RelativeTime }
import ../../src/answers { Advice }
import ../../src/threads { ShownAnswer }
import ./answer_forms { AnswerEditor }
import ./bench_log { BenchLog }

pub view AnswerCard(answer: ShownAnswer) {
  var is_editing = false

  <article class="card stack answer" class.accepted={answer.is_accepted}>
    <header class="row">
      <div class="person">
        <Avatar name={answer.author}/>
        <div>
          <strong>{answer.author}</strong>
          <small>
            <RelativeTime at={answer.written_at} is_past={true}/>
            if answer.revised_at is some(moment) {
              ", edited " <RelativeTime at={moment} is_past={true}/>
            }
          </small>
        </div>
      </div>
      if answer.is_accepted {
        <span class="badge success end"><Icon name={icons.check}/>"Accepted"</span>
      }
      if answer.allowed.has(:revise) and not @is_editing {
        <button class="ghost small end" on.click={@is_editing = true}>"Edit answer"</button>
      }
    </header>
    if @is_editing {
      <AnswerEditor id={answer.id} advice={answer.advice} on.close={@is_editing = false}/>
    } else {
      <AdviceText advice={answer.advice}/>
      if answer.advice.offers_to_show and answer.is_author_there {
        <p class="offer">
          <Icon name={icons.hand_helping}/>"{answer.author} will show you at the bench."
        </p>
      }
    }
    <BenchLog answer={answer}/>
  </article>
}

pub view AdviceText(advice: Advice) {
  <p class="prose">{advice.steps}</p>
  if not advice.feel.is_blank() {
    <div class="feel">
      <small>"How to tell that it's right"</small>
      <p class="prose">{advice.feel}</p>
    </div>
  }
}

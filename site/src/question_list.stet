// A list of questions, each with its stage and the time that's left to answer it.
import widgets/relative_time { RelativeTime }
import ../../share/stages { Stage }
import ../../src/listing { ListedQuestion }
import ./cover { DeadlineBadge }
import ./cover

// In a queue, the reader is one of those who can answer each question.
pub view QuestionList(questions: List<ListedQuestion>, is_queue: Bool = false) {
  <ol class="questions">
    for question in questions { <QuestionRow question={question} is_queue={is_queue}/> }
  </ol>
}

view QuestionRow(question: ListedQuestion, is_queue: Bool) {
  is_open = question.stage.is_open()

  <li class="tone-{if is_open { cover.cover_tone(question.cover) } else { "closed" }}">
    <div>
      <a href="/questions/{question.id}">{question.title}</a>
      <small>
        "{question.cover.skill_name} · {question.asker} · "
        <RelativeTime at={question.asked_at} is_past={true}/>
        if is_queue and question.cover.holders.size == 1 { " · " <b>"Only you can answer"</b> }
      </small>
    </div>
    <StageMark stage={question.stage}/>
    if is_open { <DeadlineBadge cover={question.cover}/> }
  </li>
}

table stage_tone(stage: Stage) -> Literal {
  :unanswered or :not_working => "warning"
  :to_try or :to_accept       => "primary"
  :accepted                   => "success"
  :withdrawn                  => "muted"
}

pub view StageMark(stage: Stage) {
  <span class="status stage {stage_tone(stage)}">{stage.label}</span>
}

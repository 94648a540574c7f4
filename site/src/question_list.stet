// A list of questions, each with the time that's left to answer it.
import widgets/relative_time { RelativeTime }
import ../../src/listing { ListedQuestion }
import ./cover { DeadlineBadge }
import ./cover

pub view QuestionList(questions: List<ListedQuestion>) {
  <ol class="questions">
    for question in questions { <QuestionRow question={question}/> }
  </ol>
}

view QuestionRow(question: ListedQuestion) {
  <li class="tone-{cover.cover_tone(question.cover)}">
    <div>
      <a href="/questions/{question.id}">{question.title}</a>
      <small>
        "{question.cover.skill_name} · {question.asker} · "
        <RelativeTime at={question.asked_at} is_past={true}/>
      </small>
    </div>
    <DeadlineBadge cover={question.cover}/>
  </li>
}

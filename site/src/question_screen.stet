// One question.
import widgets/relative_time { RelativeTime }
import ../../src/skills
import ../../src/threads
import ../../src/timeline
import ./answer_card { AnswerCard }
import ./answer_forms { NewAnswerForm }
import ./cover { CoverCard }
import ./question_actions { QuestionActions }
import ./question_lessons { QuestionLessons }
import ./question_list { StageMark }
import ./remarks { Remarks }
import ./shell { Shell }

view QuestionScreen(id: Text) at "/questions/{id}" in Shell {
  live skills = await Server.skills.list()
  live invitees = await Server.timeline.invitees(none)
  live thread = await Server.threads.get(id)

  <title>{@thread.wording.title}</title>
  <hgroup>
    <h1>{@thread.wording.title}</h1>
    <p class="row byline">
      <StageMark stage={@thread.stage}/>
      <span>"Asked by {@thread.asker}, " <RelativeTime at={@thread.asked_at} is_past={true}/></span>
    </p>
  </hgroup>
  <div class="with-aside">
    <div class="stack thread">
      if @thread.withdrawn_by is some(name) {
        <p class="alert">"{name} withdrew this question."</p>
      }
      if not @thread.wording.details.is_blank() { <p class="prose">{@thread.wording.details}</p> }
      for answer in @thread.answers { <AnswerCard answer={answer}/> }
      if @thread.allowed.has(:answer) { <NewAnswerForm thread={@thread}/> }
      if @thread.stage.is_open() { <QuestionLessons thread={@thread}/> }
      <Remarks question_id={id} remarks={@thread.remarks}/>
    </div>
    <aside class="stack">
      <CoverCard cover={@thread.cover} invitees={@invitees}/>
      <QuestionActions thread={@thread} skills={@skills}/>
    </aside>
  </div>
}

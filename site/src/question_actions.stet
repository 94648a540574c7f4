// Rewording, withdrawing and reopening a question.
import calls
import editing { Draft }
import widgets/dialog
import ../../src/questions
import ../../src/skills { ListedSkill }
import ../../src/threads { Thread }
import ./ask_screen { WordingFields }

pub view QuestionActions(thread: Thread, skills: List<ListedSkill>) {
  live decision = calls.deciding_on(thread.standing)
  var is_editing = false

  action withdraw() {
    skip if running

    detail = "It leaves every queue and the timeline. It can be reopened later."
    if await dialog.confirm("Withdraw this question?", detail: detail, accept: "Withdraw") {
      await Server.questions.withdraw(thread.id, @decision.seen)
    }
  }

  <div class="row">
    if thread.allowed.has(:reword) {
      <button on.click={@is_editing = true}>"Edit question"</button>
    }
    if thread.allowed.has(:withdraw) { <button on.click={withdraw()}>"Withdraw question"</button> }
    if thread.allowed.has(:reopen) {
      <button on.click={await Server.questions.reopen(thread.id)}>"Reopen question"</button>
    }
  </div>
  if @is_editing {
    <QuestionEditor thread={thread} skills={skills} on.close={@is_editing = false}/>
  }
}

view QuestionEditor(thread: Thread, skills: List<ListedSkill>, on.close) {
  var draft = Draft.of(thread.wording)

  <dialog.Dialog aria-label="Edit your question" class="roomy" on.close={on.close()}>
    <form
      edits={edit @draft}
      key={thread.id}
      on.submit={
        await Server.questions.reword(thread.id, form)
        on.close()
      }
    >
      <h2>"Edit your question"</h2>
      <WordingFields skills={skills} wording={edit @draft}/>
      <footer>
        <button type="button" on.click={on.close()}>"Cancel"</button>
        <button class="primary">"Save"</button>
      </footer>
    </form>
  </dialog.Dialog>
}

// The forms for writing an answer, and for revising one.
import calls
import drafts
import editing { Draft }
import ../../src/answers { Advice }
import ../../src/threads { Thread }
import ./layout { TextField }

pub view NewAnswerForm(thread: Thread) {
  live decision = calls.deciding_on(thread.wording)
  var draft = Draft<Advice>.blank()

  <form
    class="card"
    edits={edit @draft}
    key={thread.id}
    on.submit={
      _ = await Server.answers.give(thread.id, @decision.seen, form)
      form.reset()
    }
  >
    <h2>
      if thread.answers.is_empty() { "Your answer" } else { "Another answer" }
    </h2>
    <AdviceFields advice={edit @draft}/>
    <drafts.Autosave name="answer"/>
    <footer><button class="primary">"Send answer"</button></footer>
  </form>
}

pub view AnswerEditor(id: Text, advice: Advice, on.close) {
  var draft = Draft.of(advice)

  <form
    edits={edit @draft}
    key={id}
    on.submit={
      await Server.answers.revise(id, form)
      on.close()
    }
  >
    <AdviceFields advice={edit @draft}/>
    <footer>
      <button type="button" on.click={on.close()}>"Cancel"</button>
      <button class="primary">"Save answer"</button>
    </footer>
  </form>
}

view AdviceFields(edit advice: Draft<Advice>) {
  <TextField label="What to do" value={edit @advice.steps} required/>
  <TextField
    label="How to tell that it's right"
    value={edit @advice.feel}
    placeholder="What should they feel, hear or see?"
  />
  <label>
    <input type="checkbox" checked={edit @advice.offers_to_show}/>
    "Come and find me, and I'll show you"
  </label>
}

// What happened when an answer was tried at the bench, and the asker's next steps.
import calls
import icons { Icon }
import locale
import widgets/dialog
import ../../src/bench
import ../../src/state { Outcome }
import ../../src/threads { ShownAnswer, ShownTrial }
import ./layout { TextField }
import ./wording

pub view BenchLog(answer: ShownAnswer) {
  live decision = calls.deciding_on(answer.advice)
  var is_reporting = false

  if answer.trials.is_empty() and not answer.allowed.has(:try_out) { return }

  <div class="stack bench">
    <h3><Icon name={icons.microscope}/>"At the bench"</h3>
    if answer.trials.is_empty() {
      <p class="muted">"Try this first. You can accept it once it has worked for you."</p>
    } else {
      <TrialList trials={answer.trials}/>
    }
    if answer.allowed.has(:try_out) and @is_reporting {
      <form
        on.submit={
          await Server.bench.record_trial(answer.id, @decision.seen, form)
          form.reset()
          @is_reporting = false
        }
      >
        <TrialFields/>
        <footer>
          <button type="button" on.click={@is_reporting = false}>"Cancel"</button>
          <button class="primary">"Record this try"</button>
        </footer>
      </form>
    } else if answer.allowed.has(:try_out) {
      <div class="row">
        if answer.allowed.has(:accept) {
          <button class="primary" on.click={accept(answer)}>
            <Icon name={icons.check}/>"Accept this answer"
          </button>
        }
        <button class.primary={answer.trials.is_empty()} on.click={@is_reporting = true}>
          if answer.trials.is_empty() { "I've tried it" } else { "I've tried it again" }
        </button>
      </div>
    }
  </div>
}

action accept(answer: ShownAnswer) {
  skip if running

  detail = "This closes your question for good, and puts the answer in the handbook."
  if await dialog.confirm("Accept {answer.author}'s answer?", detail: detail, accept: "Accept") {
    await Server.bench.accept(answer.id)
  }
}

view TrialFields() {
  <fieldset name="outcome">
    <legend>"How did it go?"</legend>
    <div class="row outcomes">
      for outcome in Outcome.all key outcome {
        <label>
          <input type="radio" name="outcome" value={outcome.name} required/>
          {wording.outcome(outcome)}
        </label>
      }
    </div>
  </fieldset>
  <TextField label="What happened" name="note"/>
}

table outcome_tone(outcome: Outcome) -> Literal {
  :worked => "success"
  :partly => "warning"
  :failed => "danger"
}

view TrialList(trials: List<ShownTrial>) {
  <ol class="trials">
    for i, trial in trials key i {
      <li>
        <strong class="status {outcome_tone(trial.outcome)}">
          {wording.outcome(trial.outcome)}
        </strong>
        <small class="muted">{locale.moment_date(trial.tried_at)}</small>
        if not trial.note.is_blank() { <p>{trial.note}</p> }
      </li>
    }
  </ol>
}

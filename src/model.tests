// Takes generated steps on the real server and on a plain model of NOTES.md, and compares them
// after each one. The model knows nothing of deadlines: it goes through the days, and looks at who
// is there. It mustn't call the server's code.
import calls
import time
import server/scenarios
import server/scenarios { TestClient, kill, start, wait }
import ./account { signed_in }
import ./bench
import ./careers { set_career }
import ./deadlines { day }
import ./main { play }
import ./people { change_disabled, listed }
import ./questions
import ./queue
import ./state { Outcome, SkillId }
import ./supposition { Supposition }
import ./timeline
import ./workshop

pub table Person | shown: Str {
  ann            | "Ann"
  bo             | "Bo"
  greta          | "Greta"
  otto           | "Otto"
  foreman        | "Foreman"
}

pub table Craft | shown: Str {
  cementing     | "Cementing"
  centering     | "Centering"
  polishing     | "Polishing"
}

// Days are counted from 2027-03-01, and are few, so that people often leave on the same one.
pub type LastDay = Int where -1 <= it <= 3
const days_to_look_at = 20

// A step picks a question by counting back from the newest, and its newest answer.
pub type Pick = Int where 0 <= it <= 3

pub type Step =
  | ask(Person, Craft)
  | answer(Person, Pick)
  | try_out(Person, Pick, Outcome)
  | accept(Person, Pick)
  | withdraw(Person, Pick)
  | reopen(Person, Pick)
  | record(Person, List<Craft>, LastDay?)
  | disable_or_enable_otto
  | next_day
  | restart

type Steps = List<Step> where it.size <= 12

pub data Record { crafts: List<Craft> = [], last_day: Int? = none, disabled_on: Int? = none }
pub type Fate = open | accepted | withdrawn

// `outcomes` has each answer's latest try.
pub data Asked {
  id: Text,
  asker: Person,
  craft: Craft,
  fate: Fate = :open,
  outcomes: List<Outcome?> = [],
}

// `records` is in the order of Person, and `asked` is oldest first.
pub data Model {
  today: Int = 0,
  records: List<Record> = List.filled(5, Record {}),
  asked: List<Asked> = [],
}

pub fn Model.is_there(self, person: Person, on_day: Int) -> Bool {
  record = @records[Int(person)]
  on_day <= (record.last_day else on_day) and on_day < (record.disabled_on else on_day + 1)
}

pub fn Model.can_answer(self, person: Person, craft: Craft, on_day: Int) -> Bool {
  @records[Int(person)].crafts.has(craft) and @is_there(person, on_day)
}

fn Model.is_taught(self, craft: Craft, on_day: Int) -> Bool {
  Person.all.any(person => @can_answer(person, craft, on_day))
}

fn Model.days_taught(self, craft: Craft) -> Int {
  var count = 0
  for on_day in @today..days_to_look_at { count += Int(@is_taught(craft, on_day)) }
  count
}

fn Model.open(self) -> List<Asked> { @asked.filter(it => it.fate is :open) }

fn Model.leaves_on(self, person: Person, on_day: Int) -> Bool {
  @is_there(person, on_day) and not @is_there(person, on_day + 1)
}

pub fn Model.is_lost_on(self, craft: Craft, on_day: Int) -> Bool {
  @is_taught(craft, on_day) and not @is_taught(craft, on_day + 1)
}

fn Asked.needs_an_answer(self) -> Bool { @outcomes.all(it => it is some(:partly | :failed)) }

fn Model.index_of(self, pick: Pick) -> Int { @asked.size - 1 - pick % @asked.size }

fn Model.allows(self, step: Step) -> Bool {
  match step {
    :ask(person, _) => person is :ann | :bo
    :answer(person, pick) => {
      asked = @asked[@index_of(pick)]
      asked.fate is :open and @can_answer(person, asked.craft, @today)
    }
    :try_out(person, pick, _) | :accept(person, pick) => {
      asked = @asked[@index_of(pick)]
      latest = asked.outcomes.last() else return false
      asked.fate is :open
        and person == asked.asker
        and (step is :try_out(_, _, _) or latest == :worked)
    }
    :withdraw(person, pick) | :reopen(person, pick) => {
      asked = @asked[@index_of(pick)]
      (person == asked.asker or person is :foreman)
        and asked.fate == if step is :reopen(_, _) { :withdrawn } else { :open }
    }
    else => true
  }
}

// `new_id` is what the server called a new question.
pub fn Model.apply(edit self, step: Step, new_id: Str) {
  match step {
    :ask(asker, craft) => @asked.push(Asked { id: new_id, asker, craft })
    :answer(_, pick) => @asked[@index_of(pick)].outcomes.push(none)
    :try_out(_, pick, outcome) => {
      edit outcomes = @asked[@index_of(pick)].outcomes
      outcomes[outcomes.size - 1] = outcome
    }
    :accept(_, pick) => @asked[@index_of(pick)].fate = :accepted
    :withdraw(_, pick) => @asked[@index_of(pick)].fate = :withdrawn
    :reopen(_, pick) => @asked[@index_of(pick)].fate = :open
    :record(person, crafts, last_day) => {
      edit record = @records[Int(person)]
      record = Record { ..record, crafts, last_day: last_day.map(it => Int(it)) }
    }
    :disable_or_enable_otto => {
      edit otto = @records[Int(Person.otto)]
      otto.disabled_on = if otto.disabled_on is none { @today } else { none }
    }
    :next_day => @today += 1
    :restart => {}
  }
}

// ## The real server

// `clients` is in the order of Person, and `skill_ids` in that of Craft.
pub data Real { clients: List<TestClient>, skill_ids: List<SkillId> }

pub fn real_workshop() -> Real {
  shop = workshop.set_up()
  Real {
    clients: [shop.ann, shop.bo, shop.greta, shop.otto, shop.foreman],
    skill_ids: [shop.cementing, shop.centering, shop.polishing],
  }
}

pub fn Real.client(self, person: Person) -> TestClient { copy @clients[Int(person)] }

pub fn date_of(on_day: Int) -> time.Date { day("2027-03-01").plus_days(on_day) else never }

// Returns a new question's id, or else "".
pub fn Real.apply(edit self, step: Step, model: Model) -> Text {
  foreman = @client(:foreman)
  match step {
    :ask(person, craft) => return workshop.ask(@client(person), @skill_ids[Int(craft)], "How?")
    :answer(person, pick) => _ = workshop.answer(@client(person), model.id_of(pick), "Slowly.")
    :try_out(person, pick, outcome) => {
      id = model.id_of(pick)
      workshop.try_out(@client(person), id, newest_answer(foreman, id), outcome)
    }
    :accept(person, pick) =>
      @client(person).send(Server.bench.accept(newest_answer(foreman, model.id_of(pick))))
    :withdraw(person, pick) => workshop.withdraw(@client(person), model.id_of(pick))
    :reopen(person, pick) => @client(person).send(Server.questions.reopen(model.id_of(pick)))
    :record(person, crafts, last_day) => {
      ids = crafts.map(craft => Text(@skill_ids[Int(craft)]))
      date = last_day.map(it => Text("{date_of(it)}"))
      set_career(foreman, person.shown, ids, date)
    }
    :disable_or_enable_otto => {
      was_disabled = model.is_disabled(:otto)
      change_disabled(foreman, listed(foreman, "Otto"), not was_disabled)
      if was_disabled { @clients[Int(Person.otto)] = signed_in("Otto") }
    }
    :next_day => wait(24h)
    :restart => {
      kill()
      start([])
    }
  }

  ""
}

fn Model.id_of(self, pick: Pick) -> Text { copy @asked[@index_of(pick)].id }

pub fn Model.is_disabled(self, person: Person) -> Bool {
  @records[Int(person)].disabled_on is not none
}

fn newest_answer(reader: TestClient, question_id: Str) -> Text {
  workshop.thread(reader, question_id).answers.last()?.id
    else fail calls.forbidden("It has no answer.")
}

fn compare_queue(real: Real, model: Model, person: Person) {
  expected = model.open()
    .filter(it => model.can_answer(person, it.craft, model.today))
    .sorted_by(it => model.days_taught(it.craft))
  shown = real.client(person).send(Server.queue.mine())
  expect shown.questions.map(it => it.id) == expected.map(it => it.id)
  expect shown.leaves_with_me == expected.count(it => {
    last_day = model.today + model.days_taught(it.craft) - 1
    model.is_lost_on(it.craft, last_day) and model.leaves_on(person, last_day)
  })

  waiting = real.client(person).send(Server.queue.waiting())
  expect (waiting.to_answer else 0) == expected.count(it => it.needs_an_answer())
  expect waiting.to_try == model.open().count(it => it.asker == person and not it.needs_an_answer())
}

fn compare_timeline(real: Real, model: Model, what_if: Supposition?) {
  (shown, open) = (real.client(:ann).send(Server.timeline.get(what_if)), model.open())
  expect shown.stranded.map(it => it.id).sorted()
    == open.filter(it => not model.is_taught(it.craft, model.today)).map(it => it.id).sorted()
  expect shown.without_deadline == open.count(it => model.is_taught(it.craft, days_to_look_at))

  var departures = copy shown.departures
  for on_day in model.today..days_to_look_at {
    leavers = Person.all.filter(person => model.leaves_on(person, on_day))
    if leavers.is_empty() { continue }
    departure = departures.remove(0)
    expect departure.day == date_of(on_day) and departure.days_left == on_day - model.today
    expect departure.names == leavers.map(it => Text(it.shown)).sorted()
    expect departure.lost_skills.map(it => it.name)
      == Craft.all.filter(it => model.is_lost_on(it, on_day)).map(it => Text(it.shown))
    expect departure.strands.map(it => it.id)
      == open.filter(it => model.is_lost_on(it.craft, on_day)).map(it => it.id)
  }

  expect departures.is_empty()
}

pub fn compare_questions(real: Real, model: Model) {
  for person in Person.all {
    if not model.is_disabled(person) { compare_queue(real, model, person) }
  }

  compare_timeline(real, model, none)
}

// These give the generated steps something to work on.
pub const opening: List<Step> = [
  :record(:greta, [:polishing, :cementing], 2),
  :record(:otto, [:polishing, :centering, :cementing], 1),
  :ask(:ann, :polishing),
  :ask(:bo, :centering),
  :ask(:bo, :cementing),
  :ask(:ann, :centering),
  :answer(:otto, 0),
  :try_out(:ann, 0, :worked),
  :answer(:greta, 1),
  :withdraw(:foreman, 2),
  :answer(:greta, 3),
  :try_out(:ann, 3, :failed),
]

test "the server agrees with a plain model of the workshop" (steps: Steps, supposed_day: LastDay?)
    with scenarios {
  set_time_limit(5m)
  play(() => {
    var model = Model {}, real = real_workshop()
    for number, step in opening + steps {
      if model.allows(step) {
        model.apply(step, real.apply(step, model))
      } else {
        expect real.apply(step, model) fails e and e.kind is :forbidden | :signed_out
      }

      if number < opening.size - 1 { continue }
      compare_questions(real, model)
    }

    model.records[Int(Person.greta)].last_day = supposed_day.map(it => Int(it))
    person_id = listed(real.client(:foreman), "Greta").id
    compare_timeline(real, model, Supposition {
      person_id,
      last_day: supposed_day.map(it => date_of(it)),
    })
  })
}

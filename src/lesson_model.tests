// Does for lessons what model.tests does for questions, on top of its model of the workshop. That
// one knows nothing of lessons, so this also shows that they change no deadline, queue or count.
// It counts in whole hours, and mustn't call the server's code.
import server/scenarios
import server/scenarios { wait }
import ./attendance { record_came }
import ./careers { CareerDetails }
import ./handover
import ./lessons { book, call_off, give_up, move_to, offer_on }
import ./main { play }
import ./model { Craft, LastDay, Model, Person, Pick, Real, Step, date_of }
import ./model
import ./people { listed }
import ./schedule { Slot }
import ./supposition { Supposition }
import ./timeline
import ./timetable

// Days are counted from 2027-03-01, on which a scene starts just after 10:00.
type Day = Int where 0 <= it <= 3
type Hour = Int where 10 <= it <= 13
type OneOrTwo = Int where 1 <= it <= 2

// A step picks a lesson by counting back from the newest.
type LessonStep =
  | offer(Person, Craft, day: Day, start: Hour, hours: OneOrTwo, places: OneOrTwo)
  | move(Person?, Pick, day: Day, start: Hour, hours: OneOrTwo)  // none is its teacher
  | take_place(Person, Pick)
  | give_up(Person, Pick)
  | cancel(Person, Pick)
  | record_came(Person, Pick, List<Person>)
  | record(Person, List<Craft>, LastDay?)
  | disable_or_enable_otto
  | next_hour
  | next_day
  | restart

type LessonSteps = List<LessonStep> where it.size <= 12

// `hours` are counted from the start of day 0, and there's one for each that it takes up.
data Offered {
  id: Text,
  teacher: Person,
  craft: Craft,
  day: Int,
  hours: List<Int>,
  places: Int,
  learners: List<Person> = [],
  came: List<Person> = [],
  is_cancelled: Bool = false,
  former_hours: List<Int>? = none,
}

// `lessons` is oldest first.
data Diary { shop: Model = Model {}, hour_of_day: Int = 10, lessons: List<Offered> = [] }

fn hours_of(day: Int, start: Int, count: Int) -> List<Int> {
  List.filled_by(count, i => day * 24 + start + i)
}

fn Diary.hour(self) -> Int { @shop.today * 24 + @hour_of_day }

fn Diary.is_to_come(self, lesson: Offered) -> Bool {
  not lesson.is_cancelled and lesson.hours.all(hour => hour > @hour())
}

fn Diary.is_free(self, person: Person, hours: [Int]) -> Bool {
  @lessons
    .filter(it => not it.is_cancelled and (it.teacher == person or it.learners.has(person)))
    .all(it => it.hours.all(hour => not hours.has(hour)))
}

fn Diary.index_of(self, pick: Pick) -> Int { @lessons.size - 1 - pick % @lessons.size }

fn Diary.allows(self, step: LessonStep) -> Bool {
  match step {
    :offer(person, craft, day, start, count, _) => day * 24 + start > @hour()
      and @shop.can_answer(person, craft, day)
      and @is_free(person, hours_of(day, start, count))
    :move(person, pick, day, start, count) => {
      var others = copy self
      lesson = others.lessons.remove(@index_of(pick))
      (person else lesson.teacher) == lesson.teacher
        and @is_to_come(lesson)
        and day * 24 + start > @hour()
        and ([lesson.teacher] + lesson.learners).all(
          it => @shop.is_there(it, day) and others.is_free(it, hours_of(day, start, count))
        )
    }
    :take_place(person, pick) => {
      lesson = @lessons[@index_of(pick)]
      person is :ann | :bo
        and @is_to_come(lesson)
        and @shop.is_there(person, lesson.day)
        and @is_free(person, lesson.hours)
        and lesson.learners.size < lesson.places
    }
    :give_up(person, pick) =>
      @is_to_come(@lessons[@index_of(pick)]) and @lessons[@index_of(pick)].learners.has(person)
    :cancel(person, pick) => {
      lesson = @lessons[@index_of(pick)]
      @is_to_come(lesson) and (person == lesson.teacher or person is :foreman)
    }
    :record_came(person, pick, _) => {
      lesson = @lessons[@index_of(pick)]
      person == lesson.teacher
        and not (lesson.is_cancelled or @is_to_come(lesson) or @shop.is_disabled(person))
    }
    else => true
  }
}

// The same step in the model of the workshop, if that has it.
fn LessonStep.shop_step(self) -> Step? {
  match self {
    :record(person, crafts, last_day) => Step.record(person, crafts, last_day)
    :disable_or_enable_otto => Step.disable_or_enable_otto
    :next_day => Step.next_day
    :restart => Step.restart
    else => none
  }
}

// `new_id` is what the server called a new lesson.
fn Diary.apply(edit self, step: LessonStep, new_id: Str) {
  if step.shop_step() is some(shop_step) { @shop.apply(shop_step, "") }
  match step {
    :offer(teacher, craft, day, start, count, places) => @lessons.push(Offered {
      id: new_id,
      teacher,
      craft,
      day,
      hours: hours_of(day, start, count),
      places,
    })
    :move(_, pick, day, start, count) => {
      edit lesson = @lessons[@index_of(pick)]
      hours = hours_of(day, start, count)
      if hours != lesson.hours { lesson.former_hours = replace(edit lesson.hours, hours) }
      lesson.day = day
    }
    :take_place(person, pick) => @lessons[@index_of(pick)].learners.push(person)
    :give_up(person, pick) => @lessons[@index_of(pick)].learners.retain(it => it != person)
    :cancel(_, pick) => @lessons[@index_of(pick)].is_cancelled = true
    :record_came(_, pick, people) => {
      edit lesson = @lessons[@index_of(pick)]
      lesson.came = lesson.learners.filter(it => people.has(it))
    }
    :next_hour => @hour_of_day += 1
    else => {}
  }

  @lessons = @lessons.map(lesson => {
    if not @is_to_come(lesson) { return copy lesson }
    if not @shop.can_answer(lesson.teacher, lesson.craft, lesson.day) {
      return Offered { ..lesson, is_cancelled: true }
    }

    Offered { ..lesson, learners: lesson.learners.filter(it => @shop.is_there(it, lesson.day)) }
  })
}

fn Diary.times_shown(self, person: Person, craft: Craft) -> Int {
  @lessons.count(it => it.craft == craft and it.came.has(person))
}

// ## The real server

fn names(people: [Person]) -> List<Text> { people.map(it => Text(it.shown)) }

// Returns a new lesson's id, or else "".
fn send(edit real: Real, step: LessonStep, diary: Diary) -> Text {
  if step.shop_step() is some(shop_step) { return real.apply(shop_step, diary.shop) }
  match step {
    :offer(person, craft, day, start, count, places) => return offer_on(
      real.client(person),
      real.skill_ids[Int(craft)],
      "03-0{day + 1}",
      from: "{start}:00",
      to: "{start + count}:00",
      places: places,
    )
    :move(person, pick, day, start, count) => move_to(
      real.client(person else diary.lessons[diary.index_of(pick)].teacher),
      diary.id_of(pick),
      "03-0{day + 1}",
      from: "{start}:00",
      to: "{start + count}:00",
    )
    :take_place(person, pick) => book(real.client(person), diary.id_of(pick))
    :give_up(person, pick) => give_up(real.client(person), diary.id_of(pick))
    :cancel(person, pick) => call_off(real.client(person), diary.id_of(pick))
    :record_came(person, pick, people) =>
      record_came(real.client(person), diary.id_of(pick), names(people).map(it => it[..]))
    else => wait(1h)
  }

  ""
}

fn Diary.id_of(self, pick: Pick) -> Text { copy @lessons[@index_of(pick)].id }

// Compares what the foreman would be told before this step with what it does to the model.
fn compare_fallout(real: Real, diary: Diary, step: LessonStep) {
  foreman = real.client(:foreman)
  told = match step {
    :record(person, crafts, last_day) => {
      skills = crafts.map(it => Text(real.skill_ids[Int(it)]))
      typed = CareerDetails { skills, last_day: last_day.map(it => date_of(it)) }
      foreman.send(Server.careers.fallout(listed(foreman, person.shown).id, typed))
    }
    :disable_or_enable_otto =>
      foreman.send(Server.people.fallout_of_disabling(listed(foreman, "Otto").id))
    else => return
  }

  var after = copy diary
  after.apply(step, "")
  expect told.lessons
    == after.lessons.count(it => it.is_cancelled) - diary.lessons.count(it => it.is_cancelled)
  expect told.places
    == diary.lessons.sum(it => it.learners.size) - after.lessons.sum(it => it.learners.size)
}

fn hours_in(slot: Slot) -> List<Int> {
  day = slot.day.day_number() - date_of(0).day_number()
  hours_of(day, slot.start.hour, slot.end.hour - slot.start.hour)
}

fn compare_lessons(real: Real, diary: Diary) {
  (ann, in_order) = (real.client(:ann), diary.lessons.sorted_by(it => it.hours[0]))
  shown = ann.send(Server.timetable.page(1))
  expect shown.unended.map(it => it.id)
    == in_order.filter(it => it.hours.any(hour => hour >= diary.hour())).map(it => it.id)
  expect (shown.past.reversed() + shown.unended).map(it => it.id).sorted()
    == diary.lessons.map(it => it.id).sorted()
  expect shown.past.map(it => it.id).reversed()
    == in_order.filter(it => it.hours.all(hour => hour < diary.hour())).map(it => it.id)
  for seen in shown.unended + shown.past {
    lesson = diary.lessons.first_where(it => it.id == seen.id) else never
    expect seen.teacher == lesson.teacher.shown and seen.skill_name == lesson.craft.shown
    expect seen.learners.map(it => it.name) == names(lesson.learners)
    expect seen.free_places == lesson.places - lesson.learners.size
    expect (seen.cancelled is not none) == lesson.is_cancelled
    expect hours_in(seen.slot) == lesson.hours
    expect seen.moved_from.map(it => hours_in(it))
      == if diary.is_to_come(lesson) { lesson.former_hours } else { none }
  }

  pupils = ann.send(Server.handover.pupils())
  for craft in Craft.all {
    expect (pupils.get(real.skill_ids[Int(craft)]) else never).map(
      it => (copy it.name, it.lesson_count)
    )
      == Person.all
        .filter(
          it => diary.times_shown(it, craft) > 0 and diary.shop.is_there(it, diary.shop.today)
        )
        .map(it => (Text(it.shown), diary.times_shown(it, craft)))
  }
}

// model.tests compares which skills are lost, and when.
fn compare_lost_skills(real: Real, diary: Diary, what_if: Supposition?) {
  for departure in real.client(:ann).send(Server.timeline.get(what_if)).departures {
    next_day = departure.day.day_number() - date_of(0).day_number() + 1
    for lost in departure.lost_skills {
      craft = Craft.all.first_where(it => it.shown == lost.name) else never
      expect lost.pupils.map(it => it.name) == names(
        Person.all.filter(
          it => diary.times_shown(it, craft) > 0 and diary.shop.is_there(it, next_day)
        )
      )
      expect lost.lessons_to_come
        == diary.lessons.count(it => it.craft == craft and diary.is_to_come(it))
    }
  }
}

// These give the generated steps something to work on.
const first_steps: List<LessonStep> = [
  :record(:ann, [:cementing], none),
  :record(:bo, [], 2),
  :offer(:otto, :centering, 0, 11, 1, 2),
  :take_place(:bo, 0),
  :take_place(:ann, 0),
  :next_hour,
  :record_came(:otto, 0, [:ann, :bo]),
  :offer(:otto, :polishing, 0, 12, 2, 2),
  :take_place(:ann, 0),
  :offer(:greta, :polishing, 2, 11, 2, 1),
  :take_place(:bo, 0),
  :offer(:otto, :centering, 1, 12, 2, 2),
  :move(none, 0, 1, 11, 1),
]

test "the server agrees with a plain model of lessons" (
  steps: LessonSteps,
  who: Person,
  supposed_day: LastDay?,
) with scenarios {
  set_time_limit(5m)
  play(() => {
    var real = model.real_workshop(), diary = Diary {}
    for step in model.opening { diary.shop.apply(step, real.apply(step, diary.shop)) }
    for number, step in first_steps + steps {
      if diary.allows(step) {
        compare_fallout(real, diary, step)
        diary.apply(step, send(edit real, step, diary))
      } else {
        expect number >= first_steps.size
        expect send(edit real, step, diary) fails e
          and e.kind is :forbidden | :invalid | :signed_out
      }

      if number < first_steps.size - 1 { continue }
      compare_lessons(real, diary)
      compare_lost_skills(real, diary, none)
      model.compare_questions(real, diary.shop)
    }

    // Trying a date out shows what saving it would, and saves nothing.
    var saved = copy diary
    saved.apply(:record(who, diary.shop.records[Int(who)].crafts, supposed_day), "")
    person_id = listed(real.client(:foreman), who.shown).id
    compare_lost_skills(real, saved, Supposition {
      person_id,
      last_day: supposed_day.map(it => date_of(it)),
    })

    compare_lessons(real, diary)
  })
}

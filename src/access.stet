// Who may see and do what. Queries and mutations get their rows from these functions, and don't
// test the caller themselves.
part of state

// A caller whom a foreman has let in. Only this module can make one, and the workshop's rows can't
// be read without one, so a query can't skip the check.
pub check Viewer {
  pub readonly id: Text,
  pub readonly role: Role,
  pub readonly today: Date,
  time: TimeOfDay,
}

pub fn Viewer.new(user: User, now: Moment) -> Viewer { admit(user.id, user.role, now) }

// The same for a mutation, which the rules judge by its transaction's user.
pub fn Viewer.acting_in(tx: saved_state.Tx) -> Viewer { admit(tx.user_id, tx.role, tx.now) }

fn admit(id: Str, rank: Int, now: Moment) -> Viewer {
  claim succeeds == (roles.with_rank(rank) is not :newcomer)

  role = roles.with_rank(rank)
  if role is :newcomer { fail calls.forbidden("A foreman has to let you in first.") }
  local = calendar.clock_at(now)
  Viewer { id, role, today: local.date, time: local.time }
}

pub fn Viewer.now(self) -> LocalTime { LocalTime { date: @today, time: @time } }

pub fn Viewer.is_foreman(self) -> Bool { @role is :foreman }

// For a mutation that only a foreman may make.
pub fn Viewer.foreman_in(tx: saved_state.Tx) -> Viewer {
  viewer = Viewer.acting_in(tx)
  if not viewer.is_foreman() { fail calls.forbidden("Only a foreman can do that.") }
  viewer
}

// For asking a question.
pub fn Viewer.asking_in(tx: saved_state.Tx) -> Viewer {
  viewer = Viewer.acting_in(tx)
  if viewer.role is not :apprentice {
    fail calls.forbidden("Only an apprentice can ask a question.")
  }

  viewer
}

// ## People and skills

// This is all that a newcomer may see.
pub fn State.own_name(self, user: User) -> UserName {
  @names.get(user.id) else panic("every account is saved with a name")
}

pub fn State.account_name(self, _viewer: Viewer, id: Str) -> UserName? { @names.get(id) }

pub fn State.name_of(self, _viewer: Viewer, id: Str) -> Text { @names.get(id) else "" }

// Whether anyone who has a role, apart from `id`, is called that.
pub fn State.is_name_taken(self, accounts: Members, id: Str, name: Str) -> Bool {
  claim result == @has_namesake(accounts, id, name)

  wanted = unicode.name_key(name)
  @names.all().to_map().any((other_id, theirs) => {
    other_id != id
      and unicode.name_key(theirs) == wanted
      and membership.has_role(accounts, other_id)
  })
}

pub fn State.all_skills(self, _viewer: Viewer) -> Map<Text, Skill> { @skills.all().to_map() }

pub fn State.skill(self, _viewer: Viewer, id: Str) -> Skill {
  @skills.get(id) else fail calls.invalid("That skill has been removed.")
}

pub fn State.is_skill_in_use(self, _viewer: Viewer, id: Str) -> Bool { @uses_skill(id) }

fn State.uses_skill(self, id: Str) -> Bool {
  claim result
    == ((any person_id: Text { @has_skill(person_id, id) })
      or any question_id: Text {
        @saved_question(question_id) is some(question) and question.skill_id == id
      }
      or any lesson_id: Text {
        @saved_lesson(lesson_id) is some(lesson) and lesson.skill_id == id
      })

  @careers.count_by(it => it.skill, id) > 0
    or @questions.count_by(it => it.skill, id) > 0
    or @lessons.count_by(it => it.skill, id) > 0
}

// ## Careers
// A *recorded* career is what the foreman entered, and ignores a disabling. An *effective* one
// counts it: someone whose account is disabled can't answer, so they've left, whatever they had
// planned.

pub fn State.recorded_career(self, _viewer: Viewer, id: Str) -> Career {
  @careers.get(id) else Career {}
}

pub fn State.effective_career(self, _viewer: Viewer, id: Str) -> Career { @effective_career_of(id) }

// The same for this module's own use, since the rules have no Viewer.
fn State.effective_career_of(self, id: Str) -> Career {
  claim @has_career(id, result)

  @cut_short_if_disabled(id, @careers.get(id) else Career {})
}

// What it would be if that last day were recorded for them.
pub fn State.effective_career_until(self, viewer: Viewer, id: Str, last_day: Date?) -> Career {
  claim result.last_day == @last_day_if(id, last_day)

  @cut_short_if_disabled(id, Career { ..@recorded_career(viewer, id), last_day })
}

fn State.cut_short_if_disabled(self, id: Str, take recorded: Career) -> Career {
  var career = recorded
  if @shut_out_after.get(id) is some(day) and career.is_there_on(day) { career.last_day = day }
  career
}

pub fn State.is_still_there(self, viewer: Viewer, id: Str) -> Bool {
  @effective_career_of(id).is_there_on(viewer.today)
}

pub fn State.roster(self, viewer: Viewer) -> Roster {
  claim @has_roster(result) and result.today == viewer.today

  Roster {
    today: viewer.today,
    people: @careers.all()
      .keys()
      .map(id => Colleague { id, name: @name_of(viewer, id), career: @effective_career_of(id) }),
    skill_names: Map.of(@skills.all().to_list(), ((id, skill)) => (id, Text(skill.name))),
  }
}

// ## Questions
// Everyone who has been let in may read all of them.

pub fn State.question(self, _viewer: Viewer, id: Str) -> Question {
  @questions.get(id) else fail calls.not_found("There's no such question.")
}

pub fn State.all_questions(self, _viewer: Viewer) -> Map<Text, Question> {
  @questions.all().to_map()
}

pub fn State.open_questions(self, _viewer: Viewer) -> Map<Text, Question> {
  claim every id: Text { result.has(id) == @is_open(id) }
  claim every id, question in result { @saved_question(id) == question }
  claim result.size == @open_count() by { @counts_open(result.keys()) }

  @questions.all_with_key(it => it.is_open, true).to_map()
}

pub fn State.own_questions(self, viewer: Viewer) -> Map<Text, Question> {
  @questions.all_with_key(it => it.asker, viewer.id).to_map()
}

pub fn State.answer(self, _viewer: Viewer, id: Str) -> Answer {
  @answers.get(id) else fail calls.not_found("There's no such answer.")
}

fn State.has_answers(self, question_id: Str) -> Bool {
  claim result == @is_answered(question_id)

  @answers.count_by(it => it.question, question_id) > 0
}

// A question's answers by id, oldest first.
pub fn State.answers_of(self, _viewer: Viewer, question_id: Str) -> Map<Text, Answer> {
  @answers.all_with_key(it => it.question, question_id).to_map()
}

// An answer's tries, oldest first.
pub fn State.trials_of(self, _viewer: Viewer, answer_id: Str) -> List<Trial> {
  @trials.get(answer_id) else []
}

fn State.latest_outcome(self, answer_id: Str) -> Outcome? {
  claim result == (@trials.row(answer_id) else []).last()?.outcome

  trials = try @trials.get(answer_id)
  trials.last()?.outcome
}

// How each of a question's answers did at its latest try. One that hasn't been tried has none.
pub fn State.outcomes_of(self, _viewer: Viewer, question_id: Str) -> List<Outcome?> {
  @answers.all_with_key(it => it.question, question_id).keys().map(id => @latest_outcome(id))
}

// A question's remarks by id, oldest first.
pub fn State.remarks_on(self, _viewer: Viewer, question_id: Str) -> Map<Text, Remark> {
  Map.of(@remarks.all().under(question_id).to_list(), ((ids, remark)) => (copy ids.1, copy remark))
}

// ## Lessons
// Everyone who has been let in may read all of them.

pub fn State.lesson(self, _viewer: Viewer, id: Str) -> Lesson {
  @lessons.get(id) else fail calls.not_found("There's no such lesson.")
}

pub fn State.skill_name_of(self, _viewer: Viewer, lesson: Lesson) -> Text {
  @skills.get(lesson.skill_id)?.name else panic("a skill that's in use isn't removed")
}

// The lessons that someone is in at some time during `slot`, by id, soonest first.
fn State.lessons_during(self, person_id: Str, slot: Slot) -> Map<Text, Lesson> {
  claim @has_just(result, lesson => lesson.occupies(person_id) and lesson.slot.overlaps(slot))

  @lessons
    .all_by(it => it.start)
    .under(slot.day.day_number())
    .to_map()
    .filter((_, lesson) => lesson.occupies(person_id) and lesson.slot.overlaps(slot))
}

// The lessons from today on, by id, in order of their start and then of when they were offered.
fn State.lessons_from(self, today: Date) -> Map<Text, Lesson> {
  claim @has_just(result, lesson => today <= lesson.slot.day)

  found = @lessons.all_by(it => it.start).from(today.day_number()).to_map()
  prove @has_just(found, lesson => today.day_number() <= lesson.slot.day.day_number())
  found
}

fn State.lessons_to_come(self, now: LocalTime) -> Map<Text, Lesson> {
  claim @has_just(result, lesson => is_coming(lesson, now))

  @lessons_from(now.date).filter((_, lesson) => lesson.is_to_come(now))
}

// These are in the order that they were offered.
pub fn State.lessons_to_come_in(self, viewer: Viewer, skill_id: Str) -> Map<Text, Lesson> {
  claim @has_just(result, lesson => is_coming(lesson, viewer.now()) and lesson.skill_id == skill_id)

  @lessons
    .all_with_key(it => it.skill, skill_id)
    .to_map()
    .filter((_, lesson) => lesson.is_to_come(viewer.now()))
}

// The lessons to come in which someone with that career couldn't play their part.
fn State.lessons_upset_by(
  self,
  person_id: Str,
  career: Career,
  now: LocalTime,
) -> Map<Text, Lesson> {
  claim @has_just(result, lesson => is_coming(lesson, now) and not lesson.suits(person_id, career))

  @lessons_to_come(now).filter((_, lesson) => not lesson.suits(person_id, career))
}

// What it would do to someone's lessons if that were their career.
pub fn State.fallout_of(self, viewer: Viewer, person_id: Str, career: Career) -> Fallout {
  upset = @lessons_upset_by(person_id, career, viewer.now())
  taught = upset.count((_, lesson) => lesson.teacher_id == person_id)
  Fallout { lessons: taught, places: upset.size - taught }
}

pub fn State.unended_lessons(self, viewer: Viewer) -> Map<Text, Lesson> {
  @lessons_from(viewer.today).filter((_, lesson) => not lesson.slot.has_ended(viewer.now()))
}

pub fn State.ended_lesson_count(self, viewer: Viewer) -> Size {
  @lessons.size() - @unended_lessons(viewer).size
}

// The latest `count` lessons that have ended, by id, with the latest first.
pub fn State.ended_lessons(self, viewer: Viewer, count: Size) -> Map<Text, Lesson> {
  var ended = Map<Text, Lesson>()
  for row in @lessons.all_by(it => it.start).through(viewer.today.day_number()).reversed() {
    if ended.size == count { break }
    lesson = row.value()
    if lesson.slot.has_ended(viewer.now()) { ended[row.key()] = lesson }
  }

  ended
}

// For each person who has been shown the skill, by id, how many lessons they came to.
pub fn State.times_shown(self, _viewer: Viewer, skill_id: Str) -> Map<Text, Int> {
  claim every person_id: Text { result.has(person_id) == @was_shown(person_id, skill_id) }

  lessons = @lessons.all_with_key(it => it.skill, skill_id).to_map()
  var counts = Map<Text, Int>()
  for _, lesson in lessons {
    invariant every person_id: Text {
      counts.has(person_id)
        == any id, done in lessons { not _rest.has(id) and (done.came_ids else []).has(person_id) }
    }

    count_each(edit counts, lesson.came_ids else [])
  }

  counts
}

fn count_each(edit counts: Map<Text, Int>, ids: [Text]) {
  claim every id: Text { counts.has(id) == ((old counts).has(id) or ids.has(id)) }

  for id in ids { counts.get_or_insert(id, 0) += 1 }
}

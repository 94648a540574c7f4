// Reads the people, skills and questions. A lookup takes a Viewer even if it doesn't use it, so
// that only someone who has been let in gets the workshop's rows.
part of state

// ## Names

// This is all that a newcomer may see.
pub fn State.own_name(self, user: User) -> UserName {
  @names.get(user.id) else panic("every account is saved with a name")
}

pub fn State.account_name(self, _viewer: Viewer, id: Str) -> UserName? { @names.get(id) }

pub fn State.name_of(self, _viewer: Viewer, id: Str) -> Text { @names.get(id) else "" }

// Whether anyone who has a role, apart from `id`, is called that.
pub fn State.is_name_taken(self, accounts: Members, id: Str, name: Str) -> Bool {
  claim result == @has_namesake(accounts, id, name)

  wanted = unicode.name_key(name)
  @names.all().to_map().any((other_id, theirs) => {
    other_id != id
      and unicode.name_key(theirs) == wanted
      and membership.has_role(accounts, other_id)
  })
}

// ## Skills

pub fn State.all_skills(self, _viewer: Viewer) -> Map<Text, Skill> { @skills.all().to_map() }

pub fn State.skill(self, _viewer: Viewer, id: Str) -> Skill {
  @skills.get(id) else fail calls.invalid("That skill has been removed.")
}

pub fn State.is_skill_in_use(self, _viewer: Viewer, id: Str) -> Bool { @uses_skill(id) }

fn State.uses_skill(self, id: Str) -> Bool {
  claim result
    == ((any person_id: Text { @has_skill(person_id, id) })
      or any question_id: Text {
        @saved_question(question_id) is some(question) and question.skill_id == id
      }
      or any lesson_id: Text {
        @saved_lesson(lesson_id) is some(lesson) and lesson.skill_id == id
      })

  @careers.count_by(it => it.skill, id) > 0
    or @questions.count_by(it => it.skill, id) > 0
    or @lessons.count_by(it => it.skill, id) > 0
}

// ## Careers
// A *recorded* career is what the foreman entered, and ignores a disabling. An *effective* one
// counts it: someone whose account is disabled can't answer, so they've left, whatever they had
// planned.

pub fn State.recorded_career(self, _viewer: Viewer, id: Str) -> Career {
  @careers.get(id) else Career {}
}

pub fn State.effective_career(self, _viewer: Viewer, id: Str) -> Career { @effective_career_of(id) }

// The same for this module's own use, since the rules have no Viewer.
fn State.effective_career_of(self, id: Str) -> Career {
  claim @has_career(id, result)

  @cut_short_if_disabled(id, @careers.get(id) else Career {})
}

// What it would be if that last day were recorded for them.
pub fn State.effective_career_until(self, viewer: Viewer, id: Str, last_day: Date?) -> Career {
  claim result.last_day == @last_day_if(id, last_day)

  @cut_short_if_disabled(id, Career { ..@recorded_career(viewer, id), last_day })
}

fn State.cut_short_if_disabled(self, id: Str, take recorded: Career) -> Career {
  var career = recorded
  if @shut_out_after.get(id) is some(day) and career.is_there_on(day) { career.last_day = day }
  career
}

pub fn State.is_still_there(self, viewer: Viewer, id: Str) -> Bool {
  @effective_career_of(id).is_there_on(viewer.today)
}

pub fn State.roster(self, viewer: Viewer) -> Roster {
  claim @has_roster(result) and result.today == viewer.today

  Roster {
    today: viewer.today,
    people: @careers.all()
      .keys()
      .map(id => Colleague { id, name: @name_of(viewer, id), career: @effective_career_of(id) }),
    skill_names: Map.of(@skills.all().to_list(), ((id, skill)) => (id, Text(skill.name))),
  }
}

// ## Questions

pub fn State.question(self, _viewer: Viewer, id: Str) -> Question {
  @questions.get(id) else fail calls.not_found("There's no such question.")
}

pub fn State.all_questions(self, _viewer: Viewer) -> Map<Text, Question> {
  @questions.all().to_map()
}

pub fn State.open_questions(self, _viewer: Viewer) -> Map<Text, Question> {
  claim every id: Text { result.has(id) == @is_open(id) }
  claim every id, question in result { @saved_question(id) == question }
  claim result.size == @open_count() by { @counts_open(result.keys()) }

  @questions.all_with_key(it => it.is_open, true).to_map()
}

pub fn State.own_questions(self, viewer: Viewer) -> Map<Text, Question> {
  @questions.all_with_key(it => it.asker, viewer.id).to_map()
}

pub fn State.answer(self, _viewer: Viewer, id: Str) -> Answer {
  @answers.get(id) else fail calls.not_found("There's no such answer.")
}

fn State.has_answers(self, question_id: Str) -> Bool {
  claim result == @is_answered(question_id)

  @answers.count_by(it => it.question, question_id) > 0
}

// A question's answers by id, oldest first.
pub fn State.answers_of(self, _viewer: Viewer, question_id: Str) -> Map<Text, Answer> {
  @answers.all_with_key(it => it.question, question_id).to_map()
}

// An answer's tries, oldest first.
pub fn State.trials_of(self, _viewer: Viewer, answer_id: Str) -> List<Trial> {
  @trials.get(answer_id) else []
}

fn State.latest_outcome(self, answer_id: Str) -> Outcome? {
  claim result == (@trials.row(answer_id) else []).last()?.outcome

  trials = try @trials.get(answer_id)
  trials.last()?.outcome
}

// How each of a question's answers did at its latest try. One that hasn't been tried has none.
pub fn State.outcomes_of(self, _viewer: Viewer, question_id: Str) -> List<Outcome?> {
  @answers.all_with_key(it => it.question, question_id).keys().map(id => @latest_outcome(id))
}

// A question's remarks by id, oldest first.
pub fn State.remarks_on(self, _viewer: Viewer, question_id: Str) -> Map<Text, Remark> {
  Map.of(@remarks.all().under(question_id).to_list(), ((ids, remark)) => (copy ids.1, copy remark))
}

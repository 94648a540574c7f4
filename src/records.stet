// What the saved rows say, in the spec's words. Claims hold the code to these, so they read the
// rows for themselves, and mustn't call the code that they judge.
part of state

pub spec fn State.is_skill(self, id: Text) -> Bool { @skills.row(id) is not none }

pub spec fn State.saved_question(self, id: Text) -> Question? { @questions.row(id) }

pub spec fn State.is_open(self, id: Text) -> Bool {
  @questions.row(id) is some(question) and question.status is :open
}

pub spec fn State.open_count(self) -> Int {
  @questions.entries().count(((_, question)) => question.status is :open)
}

pub spec fn State.is_answered(self, question_id: Text) -> Bool {
  any id: Text {
    @answers.row(id) is some(answer) and answer.question_id == question_id
  }
}

// Whether someone else, who has a role, is saved under that name.
pub spec fn State.has_namesake(self, accounts: Members, person_id: Text, name: Text) -> Bool {
  any id: Text {
    id != person_id
      and membership.has_role(accounts, id)
      and @names.row(id) is some(theirs)
      and unicode.name_key(theirs) == unicode.name_key(name)
  }
}

pub spec fn State.shares_name(self, accounts: Members, person_id: Text) -> Bool {
  @names.row(person_id) is some(name) and @has_namesake(accounts, person_id, name)
}

// Whether an account has just the skills and the last day that it had `before`, and if it had a
// name then, is still that person's.
pub spec fn State.keeps_person(self, before: State, id: Text) -> Bool {
  identical(@careers.row(id), before.careers.row(id))
    and if before.names.row(id) is some(was) {
      @names.row(id) is some(name) and unicode.name_key(name) == unicode.name_key(was)
    }
}

pub spec fn State.has_record(self, person_id: Text) -> Bool { @careers.row(person_id) is not none }

pub spec fn State.has_skill(self, person_id: Text, skill_id: Text) -> Bool {
  @careers.row(person_id) is some(career) and career.skills.has(skill_id)
}

// The earlier of the day that they plan to leave and the day before their account was disabled.
pub spec fn State.last_day_of(self, person_id: Text) -> Date? {
  @last_day_if(person_id, @careers.row(person_id)?.last_day)
}

// The same, if that were their plan.
pub spec fn State.last_day_if(self, person_id: Text, plan: Date?) -> Date? {
  match (plan, @shut_out_after.row(person_id)) {
    (some(planned), some(shut_out)) => if planned < shut_out { planned } else { shut_out }
    (planned, none) => planned
    (none, shut_out) => shut_out
  }
}

pub spec fn State.can_answer(self, person_id: Text, skill_id: Text, day: Date) -> Bool {
  @has_skill(person_id, skill_id) and not (@last_day_of(person_id) is some(last) and last < day)
}

// A deadline is the latest leaving date among the people with the skill, and there's none while
// any of them has no plan to leave.
pub spec fn State.has_deadline(self, skill_id: Text, deadline: Deadline) -> Bool {
  match deadline {
    :nobody => not any id: Text { @has_skill(id, skill_id) }
    :open_ended => any id: Text { @has_skill(id, skill_id) and @last_day_of(id) is none }
    :on(latest) => (any id: Text { @has_skill(id, skill_id) and @last_day_of(id) == latest })
      and every id: Text {
        if @has_skill(id, skill_id) { @last_day_of(id) is some(day) and day <= latest }
      }
  }
}

// Whether `career` has just the skills and the last day that are saved for someone.
pub spec fn State.has_career(self, person_id: Text, career: Career) -> Bool {
  career.last_day == @last_day_of(person_id)
    and career.skills == (@careers.row(person_id)?.skills else [])
}

// Whether `roster` has just the people who have a record, and is right about each of them.
pub spec fn State.has_roster(self, roster: Roster) -> Bool {
  (every person in roster.people {
    @has_record(person.id) and @has_career(person.id, person.career)
  })
    and every id: Text {
      if @has_record(id) {
        any person in roster.people { person.id == id }
      }
    }
}

// A list that has each open question's id once is as long as their count.
proof fn State.counts_open(self, ids: [Text]) {
  require ids.all_distinct(id => id), every id: Text { ids.has(id) == @is_open(id) }
  claim ids.size == @open_count()

  spec rows = @questions.entries().filter(((_, question)) => question.status is :open)
  prove @questions.entries().all_distinct(row => row.0)
  prove rows.all_distinct(row => row.0)
  prove every id in ids { rows.map(row => row.0).has(id) }
  pigeonhole(ids, id => id, rows.map(row => row.0))
  pigeonhole(rows, row => row.0, ids)
}

// deadlines.stet proves that the code never calls a question stranded that someone can answer, or
// the other way round. This adds the same of `has_deadline`, which the replies are held to. It goes
// by the saved rows, so it covers a disabling, and would notice a slip in that definition.
pub proof fn State.has_deadline_agrees_with_can_answer(
  self,
  skill_id: Text,
  deadline: Deadline,
  day: Date,
) {
  require @has_deadline(skill_id, deadline)
  claim deadline.is_stranded_on(day) == not any id: Text { @can_answer(id, skill_id, day) }
}

// So `has_deadline` leaves the code no choice.
pub proof fn State.has_one_deadline(self, skill_id: Text, deadline: Deadline, other: Deadline) {
  require @has_deadline(skill_id, deadline)
  claim @has_deadline(skill_id, other) == (other == deadline)
}

// ## Lessons

pub spec fn State.saved_lesson(self, id: Text) -> Lesson? { @lessons.row(id) }

// Whether `found` has each saved lesson that's wanted, under its id, and no other.
pub spec fn State.has_just(self, found: Map<Text, Lesson>, is_wanted: fn(Lesson) -> Bool) -> Bool {
  (every id: Text {
    found.has(id) == (@lessons.row(id) is some(lesson) and is_wanted(lesson))
  }) and every id, lesson in found { identical(@lessons.row(id), some(lesson)) }
}

pub spec fn State.is_there(self, person_id: Text, day: Date) -> Bool {
  not (@last_day_of(person_id) is some(last) and last < day)
}

pub spec fn is_ahead(slot: Slot, now: LocalTime) -> Bool {
  now.date < slot.day or (now.date == slot.day and now.time < slot.start)
}

pub spec fn is_coming(lesson: Lesson, now: LocalTime) -> Bool {
  lesson.cancelled is none and is_ahead(lesson.slot, now)
}

pub spec fn State.was_shown(self, person_id: Text, skill_id: Text) -> Bool {
  any id: Text {
    @lessons.row(id) is some(lesson)
      and lesson.skill_id == skill_id
      and (lesson.came_ids else []).has(person_id)
  }
}

// Whether someone has to be at that lesson at that time.
spec fn is_at(lesson: Lesson, person_id: Text, day: Date, time: TimeOfDay) -> Bool {
  lesson.cancelled is none
    and (lesson.teacher_id == person_id or lesson.learner_ids.has(person_id))
    and lesson.slot.day == day
    and lesson.slot.start <= time < lesson.slot.end
}

// Whether every lesson that someone is in, apart from that one, is wholly outside `slot`.
spec fn State.is_free(self, person_id: Text, slot: Slot, apart_from: Str?) -> Bool {
  every id: Text {
    if apart_from != id
        and @lessons.row(id) is some(other)
        and other.cancelled is none
        and (other.teacher_id == person_id or other.learner_ids.has(person_id)) {
      other.slot.day != slot.day or other.slot.end <= slot.start or slot.end <= other.slot.start
    }
  }
}

// Whether its teacher has its skill, and neither they nor its learners will have left by its day.
spec fn State.has_people_for(self, lesson: Lesson) -> Bool {
  @can_answer(lesson.teacher_id, lesson.skill_id, lesson.slot.day)
    and every learner_id in lesson.learner_ids { @is_there(learner_id, lesson.slot.day) }
}

spec fn State.can_hold_lessons(self, now: LocalTime) -> Bool {
  every id: Text {
    if @lessons.row(id) is some(lesson) and is_coming(lesson, now) { @has_people_for(lesson) }
  }
}

// The same, for just one person's part in them.
spec fn State.can_keep_lessons(self, person_id: Text, now: LocalTime) -> Bool {
  every id: Text {
    if @lessons.row(id) is some(lesson) and is_coming(lesson, now) {
      (lesson.teacher_id != person_id or @can_answer(person_id, lesson.skill_id, lesson.slot.day))
        and (not lesson.learner_ids.has(person_id) or @is_there(person_id, lesson.slot.day))
    }
  }
}

// The same, for everyone else's.
spec fn State.can_hold_lessons_but_for(self, person_id: Text, now: LocalTime) -> Bool {
  every id: Text {
    if @lessons.row(id) is some(lesson) and is_coming(lesson, now) {
      (lesson.teacher_id == person_id
          or @can_answer(lesson.teacher_id, lesson.skill_id, lesson.slot.day))
        and every learner_id in lesson.learner_ids {
          learner_id == person_id or @is_there(learner_id, lesson.slot.day)
        }
    }
  }
}

// Whether nobody has to be at another lesson while they're at this one.
spec fn State.is_clear_of_others(self, id: Text, lesson: Lesson) -> Bool {
  every other_id: Text {
    if other_id != id and @lessons.row(other_id) is some(other) {
      every person_id: Text {
        every time: TimeOfDay {
          not (is_at(lesson, person_id, lesson.slot.day, time)
            and is_at(other, person_id, lesson.slot.day, time))
        }
      }
    }
  }
}

spec fn State.has_no_clash(self) -> Bool {
  every id: Text {
    if @lessons.row(id) is some(lesson) { @is_clear_of_others(id, lesson) }
  }
}

// With the claims that end `rules`, these show that both always hold.
pub proof fn holds_without_lessons(now: LocalTime) {
  claim State {}.can_hold_lessons(now) and State {}.has_no_clash()
}

pub proof fn State.holds_as_time_passes(self, now: LocalTime, later: LocalTime) {
  require @can_hold_lessons(now), (now.date, now.time) <= (later.date, later.time)
  claim @can_hold_lessons(later)
}

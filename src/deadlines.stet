// How long each skill stays in the workshop. These are plain functions of what the foreman has
// recorded, and every screen's deadlines come from them.
import time { Date }

// `skills` are ids, and `last_day` is none for someone who has no plan to leave.
pub data Career { skills: List<Text> = [], last_day: Date? = none }

// Someone still answers on their last day.
pub fn Career.is_there_on(self, day: Date) -> Bool {
  claim result == not (@last_day is some(last) and last < day)

  @last_day is not some(last_day) or day <= last_day
}

pub fn Career.stays_beyond(self, day: Date) -> Bool {
  @last_day is not some(last_day) or day < last_day
}

pub fn Career.can_answer(self, skill_id: Str, day: Date) -> Bool {
  @skills.has(skill_id) and @is_there_on(day)
}

// Someone whose account is disabled can't answer for the rest of that day, so they count as having
// left the day before.
pub fn last_day_if_disabled_on(day: Date) -> Date {
  day.plus_days(-1) else panic("it isn't the year 0")
}

// The cases are in order, from the most pressing to the least.
pub type Deadline =
  | nobody      // Nobody has been recorded with the skill.
  | on(Date)    // This is the last day on which anyone can answer.
  | open_ended  // Someone with the skill has no plan to leave.

pub fn deadline(careers: [Career], skill_id: Str) -> Deadline {
  claim (result is :nobody) == not any career in careers { career.skills.has(skill_id) }
  claim (result is :open_ended)
    == any career in careers { career.skills.has(skill_id) and career.last_day is none }
  claim if result is :on(latest) {
    (any career in careers { career.skills.has(skill_id) and career.last_day == latest })
      and every career in careers {
        if career.skills.has(skill_id) { career.last_day is some(day) and day <= latest }
      }
  }

  var found = Deadline.nobody
  for career in careers {
    if not career.skills.has(skill_id) { continue }
    last_day = career.last_day else return :open_ended
    if found is not :on(so_far) or so_far < last_day { found = :on(last_day) }
  }

  found
}

pub fn Deadline.is_stranded_on(self, day: Date) -> Bool {
  match self {
    :nobody => true
    :on(last_day) => last_day < day
    :open_ended => false
  }
}

// Sorting by this puts the most pressing deadline first.
pub fn Deadline.rank(self) -> Int {
  match self {
    :nobody => Int.min_value()
    :on(last_day) => last_day.day_number()
    :open_ended => Int.max_value()
  }
}

// The harm would be to tell an apprentice that there's time when nobody is left, or to give up on a
// question that someone could still answer. This is about the code above, for any careers at all,
// such as those with a date that's tried out.
pub proof fn stranded_means_nobody_can_answer(careers: [Career], skill_id: Str, day: Date) {
  claim deadline(careers, skill_id).is_stranded_on(day)
    == not any career in careers { career.can_answer(skill_id, day) }
}

// So a departure is only blamed for a question that could be answered until then, and never after.
pub proof fn deadline_is_the_last_chance(careers: [Career], skill_id: Str, day: Date) {
  claim if deadline(careers, skill_id) == :on(day) {
    (any career in careers { career.can_answer(skill_id, day) and career.last_day == day })
      and every later: Date {
        if day < later {
          every career in careers { not career.can_answer(skill_id, later) }
        }
      }
  }
}

// Who has each skill today, in the form that the screens show.
import time { Date }
import ./deadlines
import ./deadlines { Career, Deadline }

pub data Colleague { key id: Text, name: Text, career: Career }

pub fn Colleague.is_teaching_on(self, day: Date) -> Bool {
  not @career.skills.is_empty() and @career.is_there_on(day)
}

pub data Holder { key id: Text, name: Text, last_day: Date? }

fn Holder.new(person: Colleague) -> Holder {
  Holder { id: person.id, name: person.name, last_day: person.career.last_day }
}

// How well a skill is covered. `days_left` is negative once the deadline has passed, and `holders`
// are those who can still answer, with the first to leave first.
pub data Cover {
  key skill_id: Text,
  skill_name: Text,
  deadline: Deadline,
  days_left: Int?,
  is_stranded: Bool,
  holders: List<Holder>,
}

// Whether what a deadline's badge shows follows from the deadline.
pub spec fn Cover.counts_from(self, today: Date) -> Bool {
  match @deadline {
    :nobody => @is_stranded and @days_left is none
    :on(day) =>
      @is_stranded == (day < today) and @days_left == day.day_number() - today.day_number()
    :open_ended => not @is_stranded and @days_left is none
  }
}

// `skill_names` is by id.
pub data Roster { today: Date, people: List<Colleague>, skill_names: Map<Text, Text> }

pub fn Roster.careers(self) -> List<Career> { @people.map(person => copy person.career) }

pub fn Roster.days_until(self, day: Date) -> Int { day.day_number() - @today.day_number() }

pub fn Roster.skill_name(self, id: Str) -> Text {
  @skill_names.get(id) else panic("a skill that's in use isn't removed")
}

pub fn Roster.skill_names_of(self, career: Career) -> List<Text> {
  career.skills.map(id => @skill_name(id)).sorted()
}

// Everyone who can answer in some skill, by name.
pub fn Roster.teachers(self) -> List<Holder> {
  @people
    .filter(person => person.is_teaching_on(@today))
    .map(person => Holder(person))
    .sorted_by(it => copy it.name)
}

// The spec's rule for a deadline, about the people on this roster.
pub spec fn Roster.has_deadline(self, skill_id: Str, deadline: Deadline) -> Bool {
  match deadline {
    :nobody => not any it in @people { it.career.skills.has(skill_id) }
    :open_ended => any it in @people {
      it.career.skills.has(skill_id) and it.career.last_day is none
    }
    :on(latest) => (any it in @people {
      it.career.skills.has(skill_id) and it.career.last_day == latest
    })
      and every it in @people {
        if it.career.skills.has(skill_id) { it.career.last_day is some(day) and day <= latest }
      }
  }
}

pub spec fn Roster.has_cover(self, cover: Cover) -> Bool {
  @has_deadline(cover.skill_id, cover.deadline) and cover.counts_from(@today)
}

pub fn Roster.cover(self, skill_id: Str) -> Cover {
  claim result.skill_id == skill_id and @has_cover(result)

  deadline = deadlines.deadline(@careers(), skill_id)
  holders = @people
    .filter(person => person.career.can_answer(skill_id, @today))
    .map(person => Holder(person))

  Cover {
    skill_id,
    skill_name: @skill_name(skill_id),
    deadline,
    days_left: if deadline is :on(last_day) { @days_until(last_day) } else { none },
    is_stranded: deadline.is_stranded_on(@today),
    holders: holders.sorted_by(it => (it.last_day is none, it.last_day else @today, copy it.name)),
  }
}

// Every skill's cover, by its id.
pub fn Roster.covers(self) -> Map<Text, Cover> {
  claim every id, cover in result { cover.skill_id == id and @has_cover(cover) }

  Map.of(@skill_names.keys(), id => (copy id, @cover(id)))
}

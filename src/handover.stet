// Who has been shown each skill, and what will be left of it when its last holder goes.
import time { Date }
import unicode
import zone { LocalTime }
import server/backend { Now, User }
import ./calendar
import ./roster { Cover, Roster }
import ./state
import ./state { State, Viewer }
import ./supposition { Supposition, career_once_saved, last_day_once_saved }

// Someone who came to `lesson_count` lessons in a skill.
pub data Pupil { key id: Text, name: Text, lesson_count: Int }

// Everyone who has been shown the skill, by name, even if they've left.
fn pupils_of(db: State, viewer: Viewer, skill_id: Str) -> List<Pupil> {
  claim every id: Text {
    (any pupil in result { pupil.id == id }) == db.was_shown(id, skill_id)
  }

  db.times_shown(viewer, skill_id)
    .map((id, lesson_count) => Pupil { id, name: db.name_of(viewer, id), lesson_count })
    .sorted_by(it => unicode.name_key(it.name))
}

// Those who have been shown each skill and haven't left, by its id. This isn't part of
// `skills.list`, which many screens read, because it goes through every lesson.
export query pupils(user: User, db: State, now: Now) -> Map<Text, List<Pupil>> {
  claim if succeeds { are_the_pupils(result, db, calendar.date_at(now)) }

  pupils_by_skill(db, Viewer(user, now))
}

spec fn are_the_pupils(by_skill: Map<Text, List<Pupil>>, db: State, today: Date) -> Bool {
  (every skill_id: Text { by_skill.has(skill_id) == db.is_skill(skill_id) })
    and every skill_id, listed in by_skill {
      every id: Text {
        (any pupil in listed { pupil.id == id })
          == (db.was_shown(id, skill_id) and db.is_there(id, today))
      }
    }
}

fn pupils_by_skill(db: State, viewer: Viewer) -> Map<Text, List<Pupil>> {
  claim are_the_pupils(result, db, viewer.today)

  var by_skill = Map<Text, List<Pupil>>()
  for id, _ in db.all_skills(viewer) { by_skill[id] = pupils_still_there(db, viewer, id) }
  by_skill
}

fn pupils_still_there(db: State, viewer: Viewer, skill_id: Str) -> List<Pupil> {
  claim every id: Text {
    (any pupil in result { pupil.id == id })
      == (db.was_shown(id, skill_id) and db.is_there(id, viewer.today))
  }

  pupils_of(db, viewer, skill_id).filter(it => db.is_still_there(viewer, it.id))
}

// A skill that nobody has after `day`. `pupils` will still be there the day after.
pub data LostSkill {
  key id: Text,
  name: Text,
  day: Date,
  pupils: List<Pupil>,
  lessons_to_come: Int,
}

// Whether it names just those who have been shown it and would be there the next day, and counts no
// lesson just if none would be to come. So the timeline warns exactly when it should.
pub spec fn LostSkill.is_true_to(self, db: State, what_if: Supposition?, now: LocalTime) -> Bool {
  (every id: Text {
    (any pupil in @pupils { pupil.id == id })
      == (db.was_shown(id, @id)
        and not (last_day_once_saved(db, what_if, id) is some(last) and last <= @day))
  })
    and (@lessons_to_come > 0) == any id: Text {
      db.saved_lesson(id) is some(lesson)
        and lesson.skill_id == @id
        and state.is_coming(lesson, now)
        and not (last_day_once_saved(db, what_if, lesson.teacher_id) is some(last)
          and last < lesson.slot.day)
    }
}

fn LostSkill.new(
  db: State,
  viewer: Viewer,
  what_if: Supposition?,
  cover: Cover,
  day: Date,
) -> LostSkill {
  claim result.is_true_to(db, what_if, viewer.now())

  LostSkill {
    id: cover.skill_id,
    name: cover.skill_name,
    day,
    pupils: pupils_of(db, viewer, cover.skill_id)
      .filter(it => career_once_saved(db, viewer, what_if, it.id).stays_beyond(day)),
    lessons_to_come: db.lessons_to_come_in(viewer, cover.skill_id).count((_, lesson) => {
      career_once_saved(db, viewer, what_if, lesson.teacher_id).is_there_on(lesson.slot.day)
    }),
  }
}

// The skills that will be lost from today on, by name. `roster` has `what_if` in it, as typed.
pub fn lost_skills(
  db: State,
  viewer: Viewer,
  roster: Roster,
  what_if: Supposition?,
) -> List<LostSkill> {
  claim every skill in result { skill.is_true_to(db, what_if, viewer.now()) }

  var lost = List<LostSkill>()
  for _, cover in roster.covers() {
    if cover.deadline is :on(day) and not cover.is_stranded {
      lost.push(LostSkill(db, viewer, what_if, cover, day))
    }
  }

  lost.sorted_by(it => copy it.name)
}

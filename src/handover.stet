// Who has been shown each skill, and what will be left of it when its last holder goes.
import time { Date }
import unicode
import server/backend { Now, User }
import ./deadlines { Career }
import ./roster { Roster }
import ./state { State, Viewer }
import ./timeline { Supposition }

// Someone who came to `lesson_count` lessons in a skill.
pub data Pupil { key id: Text, name: Text, lesson_count: Int }

// Everyone who has been shown the skill, by name, even if they've left.
fn pupils_of(db: State, viewer: Viewer, skill_id: Str) -> List<Pupil> {
  db.times_shown(viewer, skill_id)
    .map((id, lesson_count) => Pupil { id, name: db.name_of(viewer, id), lesson_count })
    .sorted_by(it => unicode.name_key(it.name))
}

// Those who have been shown each skill and haven't left, by its id. This isn't part of
// `skills.list`, which many screens read, because it goes through every lesson.
export query pupils(user: User, db: State, now: Now) -> Map<Text, List<Pupil>> {
  viewer = Viewer(user, now)
  Map.of(db.all_skills(viewer).keys(), skill_id => {
    (copy skill_id, pupils_of(db, viewer, skill_id).filter(it => db.is_still_there(viewer, it.id)))
  })
}

// A skill that nobody has after `day`. `pupils` will still be there the day after.
pub data LostSkill {
  key id: Text,
  name: Text,
  day: Date,
  pupils: List<Pupil>,
  lessons_to_come: Int,
}

// The skills that will be lost from today on, by name. `roster` already has `what_if` in it.
pub fn lost_skills(
  db: State,
  viewer: Viewer,
  roster: Roster,
  what_if: Supposition?,
) -> List<LostSkill> {
  var lost = List<LostSkill>()
  for id, cover in roster.covers() {
    :on(day) = cover.deadline else continue
    if cover.is_stranded { continue }
    lost.push(LostSkill {
      id,
      name: cover.skill_name,
      day,
      pupils: pupils_of(db, viewer, id)
        .filter(it => supposed_career(db, viewer, what_if, it.id).stays_beyond(day)),
      lessons_to_come: db.lessons_to_come_in(viewer, id).count((_, lesson) => {
        supposed_career(db, viewer, what_if, lesson.teacher_id).is_there_on(lesson.slot.day)
      }),
    })
  }

  lost.sorted_by(it => copy it.name)
}

// This can't use the roster, which leaves out an apprentice who has no record.
fn supposed_career(db: State, viewer: Viewer, what_if: Supposition?, id: Str) -> Career {
  if what_if is some(change) and change.person_id == id {
    db.career_until(viewer, id, change.last_day)
  } else {
    db.career(viewer, id)
  }
}

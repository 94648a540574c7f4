// Who has been shown each skill.
import unicode
import server/backend { Now, User }
import ./state { State, Viewer }

// Someone who came to `lesson_count` lessons in a skill.
pub data Pupil { key id: Text, name: Text, lesson_count: Int }

// Everyone who has been shown the skill, by name, even if they've left.
fn pupils_of(db: State, viewer: Viewer, skill_id: Str) -> List<Pupil> {
  db.times_shown(viewer, skill_id)
    .map((id, lesson_count) => Pupil { id, name: db.name_of(viewer, id), lesson_count })
    .sorted_by(it => unicode.name_key(it.name))
}

// Those who have been shown each skill and haven't left, by its id. This isn't part of
// `skills.list`, which many screens read, because it goes through every lesson.
export query pupils(user: User, db: State, now: Now) -> Map<Text, List<Pupil>> {
  viewer = Viewer(user, now)
  Map.of(db.all_skills(viewer).keys(), skill_id => {
    (copy skill_id, pupils_of(db, viewer, skill_id).filter(it => db.is_still_there(viewer, it.id)))
  })
}

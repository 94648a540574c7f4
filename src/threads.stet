// One question, with everything that its screen shows.
import server/backend { Now, User }
import ./listing { Stage }
import ./questions { Wording }
import ./roster { Cover }
import ./state { State, Viewer }

pub data Thread {
  id: Text,
  wording: Wording,
  asker: Text,
  asked_at: Moment,
  stage: Stage,
  cover: Cover,
}

export query get(user: User, db: State, now: Now, id: Text) -> Thread {
  viewer = Viewer(user, now)
  question = db.question(viewer, id)
  Thread {
    id,
    wording: Wording(question),
    asker: db.name_of(viewer, question.asker_id),
    asked_at: question.asked_at,
    stage: :unanswered,
    cover: db.roster(viewer).cover(question.skill_id),
  }
}

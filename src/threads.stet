// One question, with everything that its screen shows.
import server/backend { Now, User }
import ../share/stages { Stage }
import ./answers { Advice }
import ./calendar
import ./listing
import ./questions { Standing, Wording }
import ./roster { Cover }
import ./state
import ./state { Answer, AnswerAction, Outcome, QuestionAction, State, Viewer }
import ./timetable
import ./timetable { ShownLesson }

pub data ShownTrial { outcome: Outcome, note: Text, tried_at: Moment }

pub data ShownAnswer {
  key id: Text,
  author: Text,
  is_author_there: Bool,
  written_at: Moment,
  revised_at: Moment?,
  advice: Advice,
  trials: List<ShownTrial>,
  is_accepted: Bool,
  allowed: List<AnswerAction>,
}

pub data ShownRemark { key id: Text, author: Text, text: Text, written_at: Moment }

// `lessons` are those to come in its skill, while it's open.
pub data Thread {
  id: Text,
  wording: Wording,
  asker: Text,
  asked_at: Moment,
  stage: Stage,
  withdrawn_by: Text?,
  cover: Cover,
  answers: List<ShownAnswer>,
  remarks: List<ShownRemark>,
  lessons: List<ShownLesson>,
  standing: Standing,
  allowed: List<QuestionAction>,
}

export query get(user: User, db: State, now: Now, id: Text) -> Thread {
  claim if succeeds {
    db.saved_question(id) is some(asked) and db.has_deadline(asked.skill_id, result.cover.deadline)
  }

  claim if succeeds { result.cover.counts_from(calendar.date_at(now)) }

  // It lists just the lessons to come in its skill, and none once it's closed.
  claim if succeeds {
    every lesson_id: Text {
      (any shown in result.lessons { shown.id == lesson_id })
        == (db.is_open(id)
          and db.saved_lesson(lesson_id) is some(lesson)
          and db.saved_question(id)?.skill_id == lesson.skill_id
          and state.is_coming(lesson, calendar.clock_at(now)))
    }
  }

  viewer = Viewer(user, now)
  question = db.question(viewer, id)
  Thread {
    id,
    wording: Wording(question),
    asker: db.name_of(viewer, question.asker_id),
    asked_at: question.asked_at,
    stage: listing.stage_of(question.status, db.outcomes_of(viewer, id)),
    withdrawn_by: if question.status is :withdrawn(by_id) {
      db.name_of(viewer, by_id)
    } else {
      none
    },
    cover: db.roster(viewer).cover(question.skill_id),
    answers: db.answers_of(viewer, id)
      .map((answer_id, answer) => show_answer(db, viewer, answer_id, answer)),
    remarks: db.remarks_on(viewer, id).map((remark_id, remark) => ShownRemark {
      id: remark_id,
      author: db.name_of(viewer, remark.author_id),
      text: remark.text,
      written_at: remark.written_at,
    }),
    lessons: if question.status is :open {
      timetable.to_come_in(db, viewer, question.skill_id)
    } else {
      []
    },
    standing: Standing(db, viewer, id),
    allowed: QuestionAction.all.filter(action => db.question_refusal(viewer, action, id) is none),
  }
}

fn show_answer(db: State, viewer: Viewer, id: Str, answer: Answer) -> ShownAnswer {
  ShownAnswer {
    id,
    author: db.name_of(viewer, answer.author_id),
    is_author_there: db.is_still_there(viewer, answer.author_id),
    written_at: answer.written_at,
    revised_at: answer.revised_at,
    advice: Advice(answer),
    trials: db.trials_of(viewer, id).map(trial => ShownTrial {
      outcome: trial.outcome,
      note: trial.note,
      tried_at: trial.tried_at,
    }),
    is_accepted: db.question(viewer, answer.question_id).status == :accepted(id),
    allowed: AnswerAction.all.filter(action => db.answer_refusal(viewer, action, id) is none),
  }
}

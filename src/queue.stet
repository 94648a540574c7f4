// A veteran's queue: the open questions in their skills, with the most pressing on top.
import time { Date }
import server/backend { Now, User }
import ./calendar
import ./deadlines { Career }
import ./listing
import ./listing { ListedQuestion }
import ./roles
import ./state { State, Viewer }

// `leaves_with_me` counts the questions that nobody can answer after `last_day`.
pub data Queue {
  skill_names: List<Text>,
  last_day: Date?,
  days_left: Int?,
  questions: List<ListedQuestion>,
  leaves_with_me: Int,
}

export query mine(user: User, db: State, now: Now) -> Queue {
  claim succeeds == (roles.with_rank(user.role) is not :newcomer)

  // It has each open question that the caller can answer today, once, and no other.
  claim if succeeds {
    every id: Text {
      (any listed in result.questions { listed.id == id })
        == (db.is_open(id)
          and db.saved_question(id) is some(question)
          and db.can_answer(user.id, question.skill_id, calendar.date_at(now)))
    }
  }

  claim if succeeds { result.questions.all_distinct(it => it.id) }
  claim if succeeds {
    every listed in result.questions {
      listed.is_true_to(db) and listed.cover.counts_from(calendar.date_at(now))
    }
  }

  claim if succeeds { listing.is_in_order(result.questions) }

  viewer = Viewer(user, now)
  (roster, career) = (db.roster(viewer), db.effective_career(viewer, viewer.id))
  questions = queue_for(career, viewer.today, listing.open_questions(db, viewer))
  prove viewer.today == calendar.date_at(now)
  Queue {
    skill_names: roster.skill_names_of(career),
    last_day: career.last_day,
    days_left: career.last_day.map(day => roster.days_until(day)),
    leaves_with_me: questions.count(question => {
      question.cover.deadline is :on(deadline) and career.last_day == deadline
    }),
    questions,
  }
}

pub fn queue_for(career: Career, today: Date, open: [ListedQuestion]) -> List<ListedQuestion> {
  claim is_permutation(result, open.filter(it => career.can_answer(it.cover.skill_id, today)))
  claim listing.is_in_order(result)

  // Someone who works from the top never spends time on a question that could have waited, while
  // one below it runs out.
  claim every upper in 0..result.size {
    every lower in upper..result.size {
      every day: Date {
        if result[lower].cover.deadline.is_stranded_on(day) {
          result[upper].cover.deadline.is_stranded_on(day)
        }
      }
    }
  }

  listing.most_pressing_first(open.filter(it => career.can_answer(it.cover.skill_id, today)))
}

// How many questions are waiting for the user, as the navigation shows. `to_answer` is none for
// someone who has no skills.
pub data Waiting { to_answer: Int?, to_try: Int }

export query waiting(user: User, db: State, now: Now) -> Waiting {
  viewer = Viewer(user, now)
  career = db.effective_career(viewer, viewer.id)
  queue = queue_for(career, viewer.today, listing.open_questions(db, viewer))
  asked = listing.describe(db, viewer, db.own_questions(viewer))
  Waiting {
    to_answer: if career.skills.is_empty() {
      none
    } else {
      queue.count(it => it.stage.turn is :veteran)
    },
    to_try: asked.count(it => it.stage.turn is :asker),
  }
}

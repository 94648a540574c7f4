// The departures to come, and the open questions that each would strand.
import time { Date }
import server/backend { Now, User }
import ./deadlines { Career }
import ./listing
import ./listing { ListedQuestion }
import ./roster { Holder, Roster }
import ./state { State, Viewer }

// Those who leave on the same day are one departure, since it takes them all to strand a question
// that they share. `lost_skills` are the ones that nobody has afterward.
pub data Departure {
  key day: Date,
  days_left: Int,
  names: List<Text>,
  lost_skills: List<Text>,
  strands: List<ListedQuestion>,
}

// Each open question is in `stranded`, in one departure, or in the count of those with no deadline.
pub data Timeline {
  today: Date,
  stranded: List<ListedQuestion>,
  departures: List<Departure>,
  without_deadline: Int,
}

// Another leaving date for someone, or none for staying, to see what it would change.
pub data Supposition { person_id: Text, last_day: Date? }

export query get(user: User, db: State, now: Now, what_if: Supposition?) -> Timeline {
  viewer = Viewer(user, now)
  var roster = db.roster(viewer)
  if what_if is some(change) { roster.set_last_day(change.person_id, change.last_day) }
  Timeline(roster, listing.describe_under(roster, db, viewer, db.open_questions(viewer)))
}

// Those whose leaving could strand a question.
export query teachers(user: User, db: State, now: Now) -> List<Holder> {
  db.roster(Viewer(user, now)).teachers()
}

fn Timeline.new(roster: Roster, open: [ListedQuestion]) -> Timeline {
  Timeline {
    today: roster.today,
    stranded: listing.most_pressing_first(open.filter(it => it.cover.is_stranded)),
    departures: leaving_days(roster.careers(), roster.today)
      .map(day => Departure(roster, open, day)),
    without_deadline: open.count(it => it.cover.deadline is :open_ended),
  }
}

fn Departure.new(roster: Roster, open: [ListedQuestion], day: Date) -> Departure {
  claim result.strands == open.filter(it => it.cover.deadline == :on(day))

  leavers = roster.people.filter(person => person.career.last_day == day)
  lost = roster.covers().values().filter(cover => cover.deadline == :on(day))
  Departure {
    day,
    days_left: roster.days_until(day),
    names: leavers.map(person => copy person.name).sorted(),
    lost_skills: lost.map(cover => copy cover.skill_name).sorted(),
    strands: open.filter(it => it.cover.deadline == :on(day)),
  }
}

// Each day from today on that's someone's last, once and in order.
fn leaving_days(careers: [Career], today: Date) -> List<Date> {
  claim every day: Date {
    result.has(day) == (today <= day and any career in careers { career.last_day == day })
  }

  claim every i in 1..result.size { result[i - 1] < result[i] }

  var days = List<Date>()
  for career in careers {
    invariant every i in 0..days.size {
      every j in 0..i { days[j] != days[i] }
    }

    if career.last_day is some(day) and today <= day and not days.has(day) { days.push(day) }
  }

  days.sorted()
}

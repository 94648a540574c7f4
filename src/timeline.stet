// The departures to come, and the open questions that each would strand.
part proofs/timeline

import time { Date }
import server/backend { Now, User }
import server/members { Members }
import ./calendar
import ./deadlines { Career }
import ./handover
import ./handover { LostSkill }
import ./listing
import ./listing { ListedQuestion }
import ./membership
import ./roles
import ./roster { Holder, Roster }
import ./state { State, Viewer, database }
import ./supposition
import ./supposition { Supposition, is_roster_as_typed, last_day_as_typed }

// Those who leave on the same day are one departure, since it takes them all to strand a question
// that they share. `lost_skills` are the ones that nobody has afterward.
pub data Departure {
  key day: Date,
  days_left: Int,
  names: List<Text>,
  lost_skills: List<LostSkill>,
  strands: List<ListedQuestion>,
}

// Each open question is in `stranded`, in one departure, or in the count of those with no deadline.
pub data Timeline {
  today: Date,
  stranded: List<ListedQuestion>,
  departures: List<Departure>,
  without_deadline: Int,
}

// The number of open questions, as the screen adds it up.
spec fn Timeline.total(self) -> Int {
  @stranded.size + @departures.sum(it => it.strands.size) + @without_deadline
}

// Whether each question that it lists has the deadline that the saved records give it.
spec fn Timeline.has_saved_deadlines(self, db: State) -> Bool {
  (every listed in @stranded { listed.is_true_to(db) }) and every departure in @departures {
    every listed in departure.strands { listed.is_true_to(db) }
  }
}

// Whether the time that's left, to each departure and on each question, is counted from today.
spec fn Timeline.counts_from_today(self) -> Bool {
  (every listed in @stranded { listed.cover.counts_from(@today) })
    and every departure in @departures {
      departure.days_left == departure.day.day_number() - @today.day_number()
        and every listed in departure.strands { listed.cover.counts_from(@today) }
    }
}

// Whether each of `open` is where its deadline puts it.
spec fn Timeline.lays_out(self, open: [ListedQuestion]) -> Bool {
  is_permutation(@stranded, open.filter(it => it.cover.deadline.is_stranded_on(@today)))
    and @without_deadline == open.count(it => it.cover.deadline is :open_ended)
    and @departures.all_distinct(it => it.day)
    and (every departure in @departures {
      @today <= departure.day
        and departure.strands == open.filter(it => it.cover.deadline == :on(departure.day))
    })
    and every listed in open {
      if listed.cover.deadline is :on(day) and @today <= day {
        any departure in @departures { departure.day == day }
      }
    }
}

// Whether anyone with the skill would still be there on that day.
spec fn would_be_taught(db: State, what_if: Supposition?, skill_id: Text, day: Date) -> Bool {
  any id: Text {
    db.has_skill(id, skill_id)
      and not (last_day_as_typed(db, what_if, id) is some(last) and last < day)
  }
}

// Whether that would be the last day on which anyone has the skill.
spec fn would_be_lost(db: State, what_if: Supposition?, skill_id: Text, day: Date) -> Bool {
  would_be_taught(db, what_if, skill_id, day) and every id: Text {
    if db.has_skill(id, skill_id) {
      last_day_as_typed(db, what_if, id) is some(last) and last <= day
    }
  }
}

// Whether `stranded` has just the open questions that nobody could answer today, and each departure
// has just those whose deadline would be its day.
spec fn Timeline.is_true_to(self, db: State, what_if: Supposition?) -> Bool {
  (every id: Text {
    (any listed in @stranded { listed.id == id })
      == (db.is_open(id)
        and db.saved_question(id) is some(question)
        and not would_be_taught(db, what_if, question.skill_id, @today))
  })
    and every departure in @departures {
      every id: Text {
        (any listed in departure.strands { listed.id == id })
          == (db.is_open(id)
            and db.saved_question(id) is some(question)
            and would_be_lost(db, what_if, question.skill_id, departure.day))
      }
    }
}

export query get(user: User, db: State, now: Now, what_if: Supposition?) -> Timeline {
  claim succeeds == (roles.with_rank(user.role) is not :newcomer)
  claim if succeeds {
    result.today == calendar.date_at(now) and result.counts_from_today()
  }

  // Each open question is counted once, whatever is supposed.
  claim if succeeds { result.total() == db.open_count() }

  claim if succeeds { result.is_true_to(db, what_if) }
  claim if succeeds and what_if is none { result.has_saved_deadlines(db) }

  claim if succeeds {
    every departure in result.departures {
      every lost in departure.lost_skills {
        lost.day == departure.day and lost.is_true_to(db, what_if, calendar.clock_at(now))
      }
    }
  }

  // Its days are the leaving dates from today on, once each and in order.
  claim if succeeds {
    every day: Date {
      (any departure in result.departures { departure.day == day })
        == (result.today <= day and any id: Text {
          db.has_record(id) and last_day_as_typed(db, what_if, id) == day
        })
    }
  }

  claim if succeeds {
    every i in 1..result.departures.size { result.departures[i - 1].day < result.departures[i].day }
  }

  viewer = Viewer(user, now)
  roster = supposition.roster_as_typed(db, viewer, what_if)
  open = listing.describe_under(roster, db, viewer, db.open_questions(viewer))
  timeline = Timeline(roster, open, handover.lost_skills(db, viewer, roster, what_if))
  proof follows_the_records(timeline, open, roster, db, what_if)
  proof if what_if is none { keeps_the_deadlines(timeline, open, db) }
  timeline
}

// Those whose leaving could strand a question.
export query teachers(user: User, db: State, now: Now) -> List<Holder> {
  db.roster(Viewer(user, now)).teachers()
}

// Someone who counts toward their skills' deadlines, though they can't answer until they've joined.
pub data Invitee { key id: Text, name: Text, skill_names: List<Text> }

// This is a query of its own because one that takes `db` can't read the accounts.
export query invitees(user: User, now: Now, what_if: Supposition?) -> List<Invitee> {
  viewer = Viewer(user, now)
  counted_invitees(database.state(), database.members(), viewer, what_if)
}

fn counted_invitees(
  db: State,
  accounts: Members,
  viewer: Viewer,
  what_if: Supposition?,
) -> List<Invitee> {
  claim every id: Text {
    (any invitee in result { invitee.id == id })
      == (membership.is_invitee(accounts, id)
        and (any skill_id: Text { db.has_skill(id, skill_id) })
        and not (last_day_as_typed(db, what_if, id) is some(last) and last < viewer.today))
  }

  roster = supposition.roster_as_typed(db, viewer, what_if)
  prove every person in roster.people {
    if person.career.skills.first() is some(skill_id) { db.has_skill(person.id, skill_id) }
  }

  roster.people
    .filter(
      person => person.is_teaching_on(roster.today) and membership.is_invitee(accounts, person.id)
    )
    .map(person => Invitee {
      id: person.id,
      name: person.name,
      skill_names: roster.skill_names_of(person.career),
    })
    .sorted_by(it => copy it.name)
}

fn Timeline.new(roster: Roster, open: [ListedQuestion], lost: [LostSkill]) -> Timeline {
  proved require every listed in open { roster.has_cover(listed.cover) }
  claim result.today == roster.today and result.lays_out(open)
  claim result.counts_from_today()
  claim every departure in result.departures {
    departure.lost_skills == lost.filter(it => it.day == departure.day)
  }

  claim result.total() == open.size by { counts_each_once(result, open) }
  claim every i in 1..result.departures.size {
    result.departures[i - 1].day < result.departures[i].day
  }

  claim every day: Date {
    (any departure in result.departures { departure.day == day })
      == (roster.today <= day and any person in roster.people { person.career.last_day == day })
  }

  Timeline {
    today: roster.today,
    stranded: listing.most_pressing_first(open.filter(it => it.cover.is_stranded)),
    departures: leaving_days(roster.careers(), roster.today)
      .map(day => Departure(roster, open, lost, day)),
    without_deadline: open.count(it => it.cover.deadline is :open_ended),
  }
}

fn Departure.new(
  roster: Roster,
  open: [ListedQuestion],
  lost: [LostSkill],
  day: Date,
) -> Departure {
  claim result.strands == open.filter(it => it.cover.deadline == :on(day))
  claim if (every listed in open { listed.cover.counts_from(roster.today) }) {
    every listed in result.strands { listed.cover.counts_from(roster.today) }
  }

  leavers = roster.people.filter(person => person.career.last_day == day)
  Departure {
    day,
    days_left: roster.days_until(day),
    names: leavers.map(person => copy person.name).sorted(),
    lost_skills: lost.filter(it => it.day == day),
    strands: open.filter(it => it.cover.deadline == :on(day)),
  }
}

// Each day from today on that's someone's last, once and in order.
fn leaving_days(careers: [Career], today: Date) -> List<Date> {
  claim every day: Date {
    result.has(day) == (today <= day and any career in careers { career.last_day == day })
  }

  claim every i in 1..result.size { result[i - 1] < result[i] }

  var days = List<Date>()
  for career in careers {
    invariant every i in 0..days.size {
      every j in 0..i { days[j] != days[i] }
    }

    if career.last_day is some(day) and today <= day and not days.has(day) { days.push(day) }
  }

  days.sorted()
}

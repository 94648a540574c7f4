// A leaving date that's tried out on the timeline, and never saved. It has two meanings, which only
// differ if that person's account is disabled:
// - *As typed*, it's their last day, whether or not they're disabled. The departures, their counts,
//   which skills are lost, and the notice about invitees go by that.
// - *Once saved*, a disabling still cuts it short, as it does any recorded date. A lost skill's
//   pupils and lessons go by that.
import time { Date }
import ./deadlines { Career }
import ./roster { Colleague, Roster }
import ./state { State, Viewer }

// Another leaving date for someone, or none for staying, to see what it would change.
pub data Supposition { person_id: Text, last_day: Date? }

// ## As typed

// Someone's last day by the saved records, unless another is supposed for them.
pub spec fn last_day_as_typed(db: State, what_if: Supposition?, id: Text) -> Date? {
  if what_if is some(change) and change.person_id == id {
    change.last_day
  } else {
    db.last_day_of(id)
  }
}

// Whether `roster` has just the people who have a record, with their skills and those last days.
pub spec fn is_roster_as_typed(roster: Roster, db: State, what_if: Supposition?) -> Bool {
  (every person in roster.people {
    db.has_record(person.id)
      and person.career.last_day == last_day_as_typed(db, what_if, person.id)
      and every skill_id: Text {
        person.career.skills.has(skill_id) == db.has_skill(person.id, skill_id)
      }
  })
    and every id: Text {
      if db.has_record(id) {
        any person in roster.people { person.id == id }
      }
    }
}

pub fn roster_as_typed(db: State, viewer: Viewer, what_if: Supposition?) -> Roster {
  claim is_roster_as_typed(result, db, what_if) and result.today == viewer.today
  claim if what_if is none { db.has_roster(result) }

  var roster = db.roster(viewer)
  if what_if is some(change) { set_last_day(edit roster, change.person_id, change.last_day) }
  roster
}

fn set_last_day(edit roster: Roster, person_id: Str, last_day: Date?) {
  claim roster.today == old roster.today
  claim roster.people == (old roster.people).map(it => if it.id == person_id {
    Colleague { ..it, career: Career { ..it.career, last_day } }
  } else {
    it
  })

  for edit person in roster.people {
    if person.id == person_id { person.career.last_day = last_day }
  }
}

// ## Once saved

// Someone's last day, as it would be if what's supposed were saved.
pub spec fn last_day_once_saved(db: State, what_if: Supposition?, id: Text) -> Date? {
  if what_if is some(change) and change.person_id == id {
    db.last_day_if(id, change.last_day)
  } else {
    db.last_day_of(id)
  }
}

// This is for one person, since a roster would leave out an apprentice who has no record.
pub fn career_once_saved(db: State, viewer: Viewer, what_if: Supposition?, id: Str) -> Career {
  claim result.last_day == last_day_once_saved(db, what_if, id)

  if what_if is some(change) and change.person_id == id {
    db.effective_career_until(viewer, id, change.last_day)
  } else {
    db.effective_career(viewer, id)
  }
}

// The foreman's record of who has each skill, and when they plan to leave.
import calls { Edit }
import time { Date }
import server/backend { Now, Staff, Tx, User }
import ./deadlines { Career }
import ./roles
import ./schedule { Fallout }
import ./state { State, Viewer }

// A Career as the page sees it.
pub data CareerDetails { skills: List<Text> = [], last_day: Date? = none }

pub fn CareerDetails.new(career: Career) -> CareerDetails {
  CareerDetails { skills: career.skills, last_day: career.last_day }
}

// What recording that would do to their lessons, for the foreman to be told first.
export query fallout(
  staff: Staff,
  db: State,
  now: Now,
  person_id: Text,
  typed: CareerDetails,
) -> Fallout {
  career = Career { skills: typed.skills, last_day: typed.last_day }
  db.fallout_of(Viewer(User.of_staff(staff), now), person_id, career)
}

export mutation record(
  _: Staff,
  edit db: State,
  edit tx: Tx,
  person_id: Text,
  told: Fallout,
  change: Edit<CareerDetails>,
) -> CareerDetails {
  foreman = Viewer.foreman_in(tx)
  member = tx.members.get(person_id) else fail calls.not_found("That person has been removed.")
  if roles.with_rank(member.role) is :newcomer {
    fail calls.invalid("Let them in first, since a newcomer can't answer questions.")
  }

  typed = change.over(CareerDetails(db.recorded_career(foreman, person_id)))
  for skill_id in typed.skills { _ = db.skill(foreman, skill_id) }
  each_once = db.all_skills(foreman).keys().filter(id => typed.skills.has(id))
  career = Career { skills: each_once, last_day: typed.last_day }
  db.put_career(person_id, career)
  db.fit_lessons_to(foreman, person_id, told)
  CareerDetails(career)
}

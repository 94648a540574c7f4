// The list of skills that questions are about.
import calls { Edit }
import unicode
import server/backend { Now, Staff, Tx, User }
import ./roster { Cover }
import ./state { Skill, SkillName, State, Summary, Viewer }

pub data SkillDetails { name: SkillName, summary: Summary = "" }

fn SkillDetails.new(skill: Skill) -> SkillDetails {
  SkillDetails { name: skill.name, summary: skill.summary }
}

fn SkillDetails.to_skill(self) -> Skill { Skill { name: @name, summary: @summary } }

pub data ListedSkill { key id: Text, details: SkillDetails, cover: Cover, is_in_use: Bool }

export query list(user: User, db: State, now: Now) -> List<ListedSkill> {
  viewer = Viewer(user, now)
  roster = db.roster(viewer)
  listed = db.all_skills(viewer).map((id, skill) => ListedSkill {
    id,
    details: SkillDetails(skill),
    cover: roster.cover(id),
    is_in_use: db.is_skill_in_use(viewer, id),
  })

  listed.sorted_by(skill => unicode.name_key(skill.details.name))
}

export mutation add(_: Staff, edit db: State, edit tx: Tx, details: SkillDetails) -> Text {
  id = tx.new_id()
  db.put_skill(id, details.to_skill())
  id
}

export mutation change(
  _: Staff,
  edit db: State,
  edit tx: Tx,
  id: Text,
  details: Edit<SkillDetails>,
) -> SkillDetails {
  typed = details.over(SkillDetails(db.skill(Viewer.foreman_in(tx), id)))
  db.put_skill(id, typed.to_skill())
  typed
}

export mutation remove(_: Staff, edit db: State, edit tx: Tx, id: Text) {
  if db.is_skill_in_use(Viewer.foreman_in(tx), id) {
    fail calls.invalid(
      "That skill can't be removed, since someone has it, has asked about it or has offered a lesson in it."
    )
  }

  db.remove_skill(id)
}

// The list of skills that questions are about.
import unicode
import server/backend { Now, Staff, Tx, User }
import ./state { Skill, SkillName, State, Summary, Viewer }

pub data SkillDetails { name: SkillName, summary: Summary = "" }

pub data ListedSkill { key id: Text, details: SkillDetails }

export query list(user: User, db: State, now: Now) -> List<ListedSkill> {
  listed = db.all_skills(Viewer(user, now)).map((id, skill) => ListedSkill {
    id,
    details: SkillDetails { name: skill.name, summary: skill.summary },
  })

  listed.sorted_by(skill => unicode.name_key(skill.details.name))
}

export mutation add(_: Staff, edit db: State, edit tx: Tx, details: SkillDetails) -> Text {
  id = tx.new_id()
  db.put_skill(id, Skill { name: details.name, summary: details.summary })
  id
}

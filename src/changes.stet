// Writes to the tables. The caller asks access.stet first, and rules.stet judges the result.
part of state

pub fn State.put_name(edit self, id: Str, name: UserName) { @names.put(id, name) }
pub fn State.remove_name(edit self, id: Str) { @names.remove(id) }

pub fn State.put_skill(edit self, id: Str, take skill: Skill) {
  namesake = @skills.find(it => it.name, unicode.name_key(skill.name))
  if namesake is some((other_id, _)) and other_id != id {
    fail calls.invalid("There's already a skill with that name.", field: "name")
  }

  @skills.put(id, skill)
}

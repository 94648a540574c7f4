// Who may see and do what. Queries and mutations get their rows from these functions, and don't
// test the caller themselves.
part of state

pub fn State.name_of(self, id: Str) -> Text { @names.get(id) else "" }

pub fn State.all_skills(self, _user: User) -> Map<Text, Skill> { @skills.all().to_map() }

// These tests break each rule in rules.stet on purpose. The mutations never do, so nothing else
// would notice if a rule were weakened or removed.
import ./deadlines { day }

fn is_allowed(user_id: Str, role: Role, make_edit: fn(edit State)) -> Bool {
  before = State {}
  var after = copy before, tx = saved_state.fake_tx(user_id, Moment.epoch(), role.rank())
  make_edit(edit after)
  saved_state.run_rules(before, after, edit tx)
  tx.broken_rule is none
}

test "only a foreman can set someone else's name" {
  expect is_allowed("ann", :veteran, db => db.names.put("ann", "Ann"))
  expect not is_allowed("bo", :veteran, db => db.names.put("ann", "Ann"))
  expect is_allowed("bo", :foreman, db => db.names.put("ann", "Ann"))
}

test "only a foreman records skills and leaving dates" {
  role = each(Role.all)
  skill = Skill { name: "Coating", summary: "" }
  expect is_allowed("bo", role, db => db.skills.put("coating", skill)) == (role is :foreman)
  expect is_allowed("bo", role, db => db.careers.put("bo", Career {})) == (role is :foreman)
  expect is_allowed("bo", role, db => db.shut_out("ann", day("2027-03-01"))) == (role is :foreman)
}

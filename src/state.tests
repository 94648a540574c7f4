// These tests break each rule in rules.stet on purpose. The mutations never do, so nothing else
// would notice if a rule were weakened or removed.
import system
import ./deadlines { day }

// Ann has asked "fresh", which has no answer, "open", which has the answers that `answer_ids`
// lists, and "settled". Greta wrote the answers. Otto has the skill too, but left yesterday.
// Ute has withdrawn two more: "dropped", which has no answer, and "shelved", whose answer worked.
fn saved() -> State {
  var db = State {}
  for id in ["polishing", "coating"] { db.skills.put(id, Skill { name: "Some {id}", summary: "" }) }
  db.careers.put("greta", Career { skills: ["polishing"], last_day: day("1970-01-01") })
  db.careers.put("ida", Career { skills: ["polishing"] })
  db.careers.put("otto", Career { skills: ["polishing"], last_day: day("1969-12-31") })
  for id in ["fresh", "open", "settled"] { db.add_question(id, question_by("ann")) }
  for id in answer_ids { db.add_answer(id, answer_by("greta")) }
  db.trials.put("worked", [trial(:failed), trial(:worked)])
  db.trials.put("stopped working", [trial(:worked), trial(:partly)])
  db.add_answer("accepted", answer_by("greta", question_id: "settled"))
  db.add_trial("accepted", trial(:worked))
  db.set_status("settled", :accepted("accepted"))
  db.add_remark("open", "first", remark_by("ann"))
  for id in ["dropped", "shelved"] {
    db.add_question(id, Question { ..question_by("ann"), status: :withdrawn("ute") })
  }

  db.add_answer("too late", answer_by("greta", question_id: "shelved"))
  db.add_trial("too late", trial(:worked))
  db
}

const answer_ids: List<Text> = ["untried", "worked", "stopped working"]

fn question_by(asker_id: Str, title: Title = "Pitch?") -> Question {
  Question { asker_id, skill_id: "polishing", title, details: "", asked_at: Moment.epoch() }
}

fn answer_by(author_id: Str, question_id: Str = "open", steps: Steps = "Warm it.") -> Answer {
  Answer {
    question_id,
    author_id,
    steps,
    feel: "",
    offers_to_show: false,
    written_at: Moment.epoch(),
  }
}

fn trial(outcome: Outcome, note: Passage = "On a crown blank.") -> Trial {
  Trial { outcome, note, tried_at: Moment.epoch() }
}

fn remark_by(author_id: Str, text: RemarkText = "Thanks.") -> Remark {
  Remark { author_id, text, written_at: Moment.epoch() }
}

fn is_allowed(user_id: Str, role: Role, make_edit: fn(edit State)) -> Bool {
  before = saved()
  var after = copy before, tx = saved_state.fake_tx(user_id, Moment.epoch(), role.rank())
  make_edit(edit after)
  saved_state.run_rules(before, after, edit tx)
  tx.broken_rule is none
}

test "only a foreman can set someone else's name" {
  expect is_allowed("ann", :veteran, db => db.names.put("ann", "Ann"))
  expect not is_allowed("bo", :veteran, db => db.names.put("ann", "Ann"))
  expect is_allowed("bo", :foreman, db => db.names.put("ann", "Ann"))
}

// Adds an account that has this role, and returns its id.
fn add_member(edit tx: saved_state.Tx, address: Str, role: Role) -> Text {
  member = members.add_account(edit tx, address, members.no_password(), database)
  if role is not :newcomer {
    members.set_role(edit tx, member.id, role.rank(), members.allowed_by_app(), database)
  }

  copy member.id
}

test "only a foreman changes the name of someone who has a role" {
  role = each(Role.all)
  var set_up = saved_state.fake_tx("ute", Moment.epoch(), Role.foreman.rank())
  id = add_member(edit set_up, "otto@example.com", role)
  var tx = saved_state.fake_tx(id, Moment.epoch(), role.rank()), before = State {}
  tx.members = set_up.members
  before.names.put(id, "Otto")
  var after = copy before
  after.names.put(id, "Otto K.")
  saved_state.run_rules(before, after, edit tx)
  expect (tx.broken_rule?.text() == "only a foreman changes the name of someone who has a role")
    == (role is :apprentice | :veteran)
}

test "nobody who has a role is given the name of another who does" {
  (role, other_role) = (each(Role.newcomer, Role.veteran), each(Role.newcomer, Role.apprentice))
  was = each<UserName>("Otto", "Greta")
  var tx = saved_state.fake_tx("ute", Moment.epoch(), Role.foreman.rank()), before = State {}
  id = add_member(edit tx, "otto@example.com", role)
  before.names.put(id, was)
  before.names.put(add_member(edit tx, "greta@example.com", other_role), "Greta")
  var after = copy before
  after.names.put(id, " GRETA")
  saved_state.run_rules(before, after, edit tx)
  expect (tx.broken_rule is none)
    == (role is :newcomer or other_role is :newcomer or was == "Greta")
}

// Hashing needs an open store.
fn chosen_password() -> members.PasswordHash {
  with Fs, Disk, FileInfo, FileControl = system.FakeDisk.new() {
    with saved_state.Store = database.open(store_options) {
      members.hash_password("a-password", database)
    }
  }
}

test "only a foreman gives a role, never a newcomer's, and never a foreman's to an invitee" {
  (role, given, has_joined) = (each(Role.all), each(Role.all), each(true, false))
  var tx = saved_state.fake_tx("ute", Moment.epoch(), role.rank())
  password = if has_joined { chosen_password() } else { members.no_password() }
  member = members.add_account(edit tx, "bo@example.com", password, database)
  members.set_role(edit tx, member.id, given.rank(), members.allowed_by_app(), database)
  saved_state.run_rules(saved(), saved(), edit tx)
  expect (tx.broken_rule is none)
    == (role is :foreman and given is not :newcomer and (has_joined or given is not :foreman))
}

test "only a foreman records skills and leaving dates" {
  role = each(Role.all)
  skill = Skill { name: "Coating", summary: "" }
  expect is_allowed("bo", role, db => db.skills.put("coating", skill)) == (role is :foreman)
  expect is_allowed("bo", role, db => db.careers.put("bo", Career {})) == (role is :foreman)
  expect is_allowed("bo", role, db => db.shut_out("ann", day("2027-03-01"))) == (role is :foreman)
}

test "a skill that's referred to has to exist, and stays" {
  expect is_allowed("ute", :foreman, db => db.remove_skill("coating"))
  expect not is_allowed("ute", :foreman, db => db.remove_skill("polishing"))
  expect not is_allowed("ute", :foreman, db => db.put_career("bo", Career { skills: ["magic"] }))
  unlisted = Question { ..question_by("bo"), skill_id: "magic" }
  expect not is_allowed("bo", :apprentice, db => db.add_question("new", unlisted))
}

test "a newcomer changes nothing on the board, even under an id that has written there" {
  role = each(Role.all)
  is_let_in = role is not :newcomer
  expect is_allowed("ann", role, db => db.set_status("open", :withdrawn("ann"))) == is_let_in
  expect is_allowed("greta", role, db => db.add_answer("new", answer_by("greta"))) == is_let_in
  expect is_allowed("ann", role, db => db.add_trial("untried", trial(:worked))) == is_let_in
  expect is_allowed("bo", role, db => db.add_remark("open", "new", remark_by("bo"))) == is_let_in
}

test "an apprentice asks a question, and it stays theirs" {
  role = each(Role.all)
  expect is_allowed("bo", role, db => db.add_question("new", question_by("bo")))
    == (role is :apprentice)
  expect not is_allowed("bo", role, db => db.add_question("new", question_by("ann")))
  expect not is_allowed("ann", role, db => db.put_question("fresh", question_by("bo")))
  expect not is_allowed("ann", role, db => db.questions.remove("fresh"))
}

test "only its asker rewords a question, until it's answered" {
  reworded = question_by("ann", title: "Rouge?")
  expect is_allowed("ann", :apprentice, db => db.put_question("fresh", reworded))
  expect not is_allowed("ute", :foreman, db => db.put_question("fresh", reworded))
  expect not is_allowed("ann", :apprentice, db => db.put_question("open", reworded))
}

test "a new or changed title has no line break and no NUL, and may have anything else" {
  for code in List.filled_by(0x100, i => i) + [0x2027, 0x2028, 0x2029, 0x202a] {
    is_fine = code is not 0 | 0xa | 0xb | 0xc | 0xd | 0x85 | 0x2028 | 0x2029
    c = Char.of(code) else never
    for title in ["{c}ab", "a{c}b", "ab{c}"] {
      titled = question_by("ann", title: title)
      expect is_allowed("ann", :apprentice, db => db.add_question("new", titled)) == is_fine
      expect is_allowed("ann", :apprentice, db => db.put_question("fresh", titled)) == is_fine
    }
  }
}

test "only its asker or a foreman withdraws a question" {
  (user_id, role) = (each("ann", "bo"), each(Role.apprentice, Role.veteran, Role.foreman))
  expect is_allowed(user_id, role, db => db.set_status("open", :withdrawn(user_id)))
    == (user_id == "ann" or role is :foreman)
}

test "only its asker or a foreman reopens a question" {
  (user_id, role) = (each("ann", "bo"), each(Role.apprentice, Role.veteran, Role.foreman))
  expect is_allowed(user_id, role, db => db.set_status("shelved", :open))
    == (user_id == "ann" or role is :foreman)
}

test "a withdrawal names the person who made it" {
  expect not is_allowed("ann", :apprentice, db => db.set_status("open", :withdrawn("ute")))
  expect not is_allowed("ute", :foreman, db => db.set_status("open", :withdrawn("ann")))
  expect not is_allowed("ann", :apprentice, db => db.set_status("shelved", :withdrawn("ann")))
  blamed = Question { ..question_by("ann", title: "Rouge?"), status: :withdrawn("ute") }
  expect not is_allowed("ann", :apprentice, db => db.put_question("fresh", blamed))
  expect not is_allowed("ann", :apprentice, db => db.add_question("new", blamed))
}

test "a withdrawn question isn't reworded, answered, tried or settled" {
  reworded = Question { ..question_by("ann", title: "Rouge?"), status: :withdrawn("ute") }
  expect not is_allowed("ann", :apprentice, db => db.put_question("dropped", reworded))
  expect not is_allowed(
    "greta",
    :veteran,
    db => db.add_answer("new", answer_by("greta", question_id: "dropped")),
  )
  expect not is_allowed("ann", :apprentice, db => db.add_trial("too late", trial(:worked)))
  expect not is_allowed("ann", :apprentice, db => db.set_status("shelved", :accepted("too late")))
}

test "a question can't jump the queue by its date" {
  redated = Question { ..question_by("ann"), asked_at: Moment.epoch() + each(-1ms, 1ms) }
  expect not is_allowed("ann", :apprentice, db => db.put_question("fresh", redated))
  expect not is_allowed("ann", :apprentice, db => db.add_question("new", redated))
}

test "only someone who has the skill and hasn't left answers, while the question is open" {
  user_id = each("greta", "ida", "otto", "ute")
  expect is_allowed(user_id, :foreman, db => db.add_answer("new", answer_by(user_id)))
    == (user_id is "greta" | "ida")
  late = answer_by(user_id, question_id: each("settled", "missing"))
  expect not is_allowed(user_id, :foreman, db => db.add_answer("new", late))
}

test "only its author writes an answer, and it stays where it is" {
  expect not is_allowed("ida", :veteran, db => db.add_answer("new", answer_by("greta")))
  expect not is_allowed("ida", :veteran, db => db.put_answer("untried", answer_by("ida")))
  expect not is_allowed("greta", :veteran, db => db.put_answer("untried", answer_by("ida")))
  expect not is_allowed("greta", :veteran, db => db.answers.remove("untried"))
  moved = answer_by("greta", question_id: "fresh")
  expect not is_allowed("greta", :veteran, db => db.put_answer("untried", moved))
}

test "an answer doesn't change once it has been tried" {
  (id, revised) = (each(answer_ids), answer_by("greta", steps: "Cool it."))
  expect is_allowed("greta", :veteran, db => db.put_answer(id, revised)) == (id == "untried")
}

test "only the asker adds a try, and none is changed" {
  expect is_allowed("ann", :apprentice, db => db.add_trial("worked", trial(:failed)))
  expect not is_allowed("bo", each(Role.all), db => db.add_trial("worked", trial(:failed)))
  expect not is_allowed("ann", :apprentice, db => db.add_trial("accepted", trial(:failed)))
  expect not is_allowed("ann", :apprentice, db => db.trials.remove("worked"))
  rewritten = [trial(:worked), trial(:worked), trial(:worked)].list()
  expect not is_allowed("ann", :apprentice, db => db.trials.put("worked", rewritten))
}

test "a try that didn't work says what happened" {
  (id, outcome, note) = (each("untried", "worked"), each(Outcome.all), each("", " \n", "It chips."))
  expect is_allowed("ann", :apprentice, db => db.add_trial(id, trial(outcome, note: note)))
    == (outcome is :worked or note == "It chips.")
}

test "only the asker accepts, after a try that worked" {
  id = each(answer_ids)
  expect is_allowed("ann", :apprentice, db => db.set_status("open", :accepted(id)))
    == (id == "worked")
  expect not is_allowed("bo", each(Role.all), db => db.set_status("open", :accepted(id)))
  expect not is_allowed("ann", :apprentice, db => db.set_status("fresh", :accepted(id)))
}

test "a change that accepts an answer can't bring its own try" {
  id = each("untried", "stopped working")
  expect not is_allowed("ann", :apprentice, db => {
    db.add_trial(id, trial(:worked))
    db.set_status("open", :accepted(id))
  })
}

test "an accepted answer stays accepted" {
  status = each(Status.open, Status.withdrawn("ann"))
  expect not is_allowed("ann", each(Role.all), db => db.set_status("settled", status))
}

test "a remark is in its writer's name, and isn't changed" {
  expect is_allowed("bo", :apprentice, db => db.add_remark("open", "new", remark_by("bo")))
  expect not is_allowed("bo", :foreman, db => db.add_remark("open", "new", remark_by("ann")))
  changed = remark_by("ann", text: "No thanks.")
  expect not is_allowed("ann", :apprentice, db => db.remarks.put(("open", "first"), changed))
  expect not is_allowed("ann", :apprentice, db => db.remarks.remove(("open", "first")))
}

test "a remark is on a question that exists, whether it's open or closed" {
  id = each("open", "settled", "dropped", "missing")
  expect is_allowed("bo", :veteran, db => db.add_remark(id, "new", remark_by("bo")))
    == (id != "missing")
}

test "an answer, a try and a remark are dated when they're written, and an answer isn't redated" {
  at = Moment.epoch() + each(-1ms, 0ms, 1ms)
  is_now = at == Moment.epoch()
  answer = Answer { ..answer_by("greta", steps: "Cool it."), written_at: at }
  expect is_allowed("greta", :veteran, db => db.add_answer("new", answer)) == is_now
  expect is_allowed("greta", :veteran, db => db.put_answer("untried", answer)) == is_now
  (id, tried) = (each("untried", "worked"), Trial { ..trial(:worked), tried_at: at })
  expect is_allowed("ann", :apprentice, db => db.add_trial(id, tried)) == is_now
  remark = Remark { ..remark_by("bo"), written_at: at }
  expect is_allowed("bo", :apprentice, db => db.add_remark("open", "new", remark)) == is_now
}

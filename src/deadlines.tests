pub fn day(text: Str) -> Date { Date.parse(text) else panic("{text} isn't a date") }

fn polisher(last_day: Str) -> Career { Career { skills: ["polishing"], last_day: day(last_day) } }

test "the deadline is the latest leaving date, in whatever order people are listed" {
  careers = [polisher("2027-06-30"), polisher("9999-12-31"), polisher("2020-01-01")]
  expect deadline(careers, "polishing") == :on(day("9999-12-31"))
  expect deadline(careers.reversed(), "polishing") == :on(day("9999-12-31"))
}

test "someone who is staying only lifts the deadline of their own skills" {
  careers = [polisher("2027-06-30"), Career { skills: ["cementing"] }]
  expect deadline(careers, "polishing") == :on(day("2027-06-30"))
  expect deadline(careers, "cementing") == :open_ended
  expect deadline(careers, "coating") == :nobody
}

test "a question is stranded from the day after its deadline" {
  june = Deadline.on(day("2027-06-30"))
  expect not june.is_stranded_on(day("2027-06-30")) and june.is_stranded_on(day("2027-07-01"))
}

// What the server saves. The tables are private to this module. Other code gets a Viewer from
// access.stet, and reads them with it through lookups.stet and lesson_lookups.stet. To write, it
// asks permissions.stet and calls changes.stet, and every write has to pass rules.stet. Claims read
// them through records.stet.
part access
part changes
part lesson_lookups
part lookups
part permissions
part records
part rules

import calls
import time { Date, TimeOfDay }
import unicode
import zone { LocalTime }
import server/backend { User }
import server/members
import server/members { Members }
import server/saved_state
import server/store
import ../share/clock
import ./calendar
import ./deadlines
import ./deadlines { Career, Deadline }
import ./membership
import ./roles
import ./roles { Role }
import ./roster { Colleague, Roster }
import ./schedule { Cancellation, Fallout, Lesson, Slot }

// A form shows the message that follows each `where`.
pub type UserName = Text
  where not it.is_blank() and it.char_count() <= 100, "Enter a name of up to 100 characters."

pub type SkillName = Text
  where not it.is_blank() and it.char_count() <= 60, "Name the skill, in up to 60 characters."

pub type Summary = Text where it.char_count() <= 300, "Keep this to 300 characters."

pub type SkillId = Text where not it.is_empty(), "Choose the skill that it's about."

pub type Title = Text
  where not it.is_blank() and it.char_count() <= 160, "Ask it in one line, of up to 160 characters."

// Whether it has no NUL, and none of Unicode's line breaks. This isn't in Title's `where`, which
// also has to hold for the titles that an earlier release saved.
pub fn is_one_line(title: Str) -> Bool {
  not title.chars.any(c => c is '\u{0}' | '\n'..='\r' | '\u{85}' | '\u{2028}' | '\u{2029}')
}

pub type Passage = Text where it.char_count() <= 5_000, "Keep this to 5,000 characters."

pub type Steps = Text
  where not it.is_blank() and it.char_count() <= 5_000, "Say what to do, in up to 5,000 characters."

pub type RemarkText = Text
  where not it.is_blank() and it.char_count() <= 1_000, "Write a remark of up to 1,000 characters."

pub data Skill { name: SkillName, summary: Summary }

pub data SkillIndexes { name: store.Index<Text> }

pub SkillIndexes is store.Indexes<Text, Skill> {
  fn add_keys(edit self, _id: Text, skill: Skill) { @name.add_unique(unicode.name_key(skill.name)) }
}

pub data CareerIndexes { skill: store.Index<Text> }

pub CareerIndexes is store.Indexes<Text, Career> {
  fn add_keys(edit self, _id: Text, career: Career) {
    claim every skill_id: Text {
      @skill.has(skill_id) == ((old @skill).has(skill_id) or career.skills.has(skill_id))
    }

    for skill_id in career.skills { @skill.add(skill_id) }
  }
}

pub type Status = open | accepted(answer_id: Text) | withdrawn(by_id: Text)

pub data Question {
  asker_id: Text,
  skill_id: SkillId,
  title: Title,
  details: Passage,
  asked_at: Moment,
  status: Status = :open,
}

pub data QuestionIndexes {
  asker: store.Index<Text>,
  skill: store.Index<Text>,
  is_open: store.Index<Bool>,
}

pub QuestionIndexes is store.Indexes<Text, Question> {
  fn add_keys(edit self, _id: Text, question: Question) {
    @asker.add(question.asker_id)
    @skill.add(question.skill_id)
    @is_open.add(question.status is :open)
  }
}

pub data Answer {
  question_id: Text,
  author_id: Text,
  steps: Steps,
  feel: Passage,
  offers_to_show: Bool,
  written_at: Moment,
  revised_at: Moment? = none,
}

pub data AnswerIndexes { question: store.Index<Text> }

pub AnswerIndexes is store.Indexes<Text, Answer> {
  fn add_keys(edit self, _id: Text, answer: Answer) { @question.add(answer.question_id) }
}

pub type Outcome = worked | partly | failed

// One try of an answer at the bench, by the apprentice who asked.
pub data Trial { outcome: Outcome, note: Passage, tried_at: Moment }

pub data Remark { author_id: Text, text: RemarkText, written_at: Moment }

// `start` is the day's number and the time in milliseconds, since a proof knows how those sort.
pub data LessonIndexes { start: store.Index<(Int, Int)>, skill: store.Index<Text> }

pub LessonIndexes is store.Indexes<Text, Lesson> {
  fn add_keys(edit self, _id: Text, lesson: Lesson) {
    @start.add((lesson.slot.day.day_number(), lesson.slot.start.ms_since_midnight()))
    @skill.add(lesson.skill_id)
  }
}

pub type State {
  names: store.Table<Text, UserName> = store.Table(),  // by account id
  skills: store.Table<Text, Skill, store.InMemory, SkillIndexes> = store.Table(),
  // by account id
  careers: store.Table<Text, Career, store.InMemory, CareerIndexes> = store.Table(),

  // For each disabled account, the day before it was disabled.
  shut_out_after: store.Table<Text, Date> = store.Table(),

  questions: store.Table<Text, Question, store.InMemory, QuestionIndexes> = store.Table(),
  answers: store.Table<Text, Answer, store.InMemory, AnswerIndexes> = store.Table(),
  trials: store.Table<Text, List<Trial>> = store.Table(),      // by answer id, oldest first
  remarks: store.Table<(Text, Text), Remark> = store.Table(),  // by question id, and then their own

  // by id, which is the order that they were offered in
  lessons: store.Table<Text, Lesson, store.InMemory, LessonIndexes> = store.Table(),
}

pub State is store.Tables

pub const database = saved_state.Database<State>.new()

// Users sign in with an email address that they've shown is theirs. Their session is in a cookie.
pub const store_options: saved_state.Options = saved_state.Options {
  members: members.Options {
    token_transport: :cookie,
    names: :confirmed_emails,
    // So that a foreman who leaves can be removed by another.
    top_role: Role.foreman.rank(),
  },
}

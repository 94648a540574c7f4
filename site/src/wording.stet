// How the screens put things into words.
import locale
import time { Date }
import ../../share/clock
import ../../src/roles { Role }
import ../../src/schedule { Fallout, Slot }
import ../../src/state { Outcome }

pub table role(role: Role) -> Str {
  :newcomer   => "Newcomer"
  :apprentice => "Apprentice"
  :veteran    => "Veteran"
  :foreman    => "Foreman"
}

// A stretch of time. Months and years are rounded down, to err on the side of hurrying.
pub table time_span(days: Int) -> Text {
  ..=60    => days.with_noun("day", "days")
  61..=729 => "{days * 12 / 365} months"
  else     => "{days / 365} years"
}

pub table countdown(days: Int) -> Text {
  0    => "today"
  1    => "tomorrow"
  else => "in {time_span(days)}"
}

pub fn leaving(last_day: Date?) -> Text {
  if last_day is some(day) { "until {locale.date(day)}" } else { "no plan to leave" }
}

pub table outcome(outcome: Outcome) -> Str {
  :worked => "It worked"
  :partly => "Better, but not right"
  :failed => "It didn't work"
}

// Such as "Wed, Mar 3, 2027, 09:00 to 10:00".
pub fn slot(slot: Slot) -> Text {
  weekday = locale.weekday_name(slot.day.weekday(), short: true)
  "{weekday}, {locale.date(slot.day)}, {clock.span(slot.start, slot.end)}"
}

pub fn fallout(fallout: Fallout) -> Text {
  lessons = fallout.lessons.with_noun("lesson", "lessons")
  places = fallout.places.with_noun("place", "places")
  "This cancels {lessons} and frees {places}. Undoing it brings nothing back."
}

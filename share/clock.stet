// How the server and the page write a lesson's times.
import time { TimeOfDay }

// Such as "09:00 to 10:30".
pub fn span(start: TimeOfDay, end: TimeOfDay) -> Text { "{reading(start)} to {reading(end)}" }

fn reading(moment: TimeOfDay) -> Text {
  with_seconds: Text = "{moment}"
  with_seconds.strip_suffix(":00") else with_seconds
}

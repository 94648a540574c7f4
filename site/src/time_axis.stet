// The scale of the timeline's chart, which runs from today to the last departure.
import locale
import time { Date }

// One date in the far future would squeeze all the others into a corner, so a bar stops here.
const longest_span = 10 * 365
const shortest_span = 90

pub type Axis { today: Date, span: Int }

pub data Tick { label: Text, percent: F64 }

pub fn Axis.new(today: Date, days_to_last: Int) -> Axis {
  Axis { today, span: (days_to_last + days_to_last / 20).clamp(shortest_span, longest_span) }
}

pub fn Axis.reaches(self, days: Int) -> Bool { days <= @span }

// How far along the axis a day is.
pub fn Axis.percent(self, days: Int) -> F64 { F64(min(days, @span)) * 100.0 / F64(@span) }

table months_between_ticks(span: Int) -> Int {
  ..=200      => 1
  201..=550   => 3
  551..=1100  => 6
  1101..=2200 => 12
  else        => 24
}

// The first days of some months, leaving room for the labels at both ends.
pub fn Axis.ticks(self) -> List<Tick> {
  step = months_between_ticks(@span)
  new_year = Date.of(@today.year, 1, 1) else never
  var ticks = List<Tick>()
  for months in 0..=(@span / 28 + 12) by step {
    day = new_year.plus_months(months) else break
    percent = @percent(day.day_number() - @today.day_number())
    if 9.0 <= percent <= 96.0 { ticks.push(Tick { label: tick_label(day), percent }) }
  }

  ticks
}

fn tick_label(day: Date) -> Text {
  if day.month == 1 { "{day.year}" } else { locale.date(day, :short_month) }
}

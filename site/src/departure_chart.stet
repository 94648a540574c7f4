// A bar for each departure, from today to its day, and a dot for each question that it strands.
import locale
import ../../src/timeline { Departure, Timeline }
import ./cover
import ./time_axis { Axis }

const most_dots = 12

pub view DepartureChart(timeline: Timeline) {
  live axis = Axis(timeline.today, timeline.departures.last()?.days_left else 0)

  <figure class="card chart" aria-label="Departures over time">
    <div class="lane axis" aria-hidden="true">
      <span class="who"></span>
      <div class="track">
        <span class="today">"Today"</span>
        for i, tick in @axis.ticks() key i {
          <span class="tick" style.left="{tick.percent.round_to(1)}%">{tick.label}</span>
        }
      </div>
      <span class="toll">"Would strand"</span>
    </div>
    for departure in timeline.departures { <Lane departure={departure} axis={@axis}/> }
  </figure>
}

view Lane(departure: Departure, axis: Axis) {
  count = departure.strands.size

  <a class="lane tone-{departure_tone(departure)}" href="#leaves-{departure.day}">
    <span class="who">
      <strong>{locale.list(departure.names)}</strong>
      <small>{locale.date(departure.day)}</small>
    </span>
    <div class="track">
      for i, tick in axis.ticks() key i {
        <i class="rule" style.left="{tick.percent.round_to(1)}%"></i>
      }
      <div
        class="bar"
        class.runs-on={not axis.reaches(departure.days_left)}
        style.width="{axis.percent(departure.days_left).round_to(1)}%"
      ></div>
    </div>
    <span class="toll">
      <strong>"{count}"</strong>
      <span class="sr-only">"stranded"</span>
      <span class="dots">
        for _ in 0..min(count, most_dots) { <i></i> }
      </span>
    </span>
  </a>
}

pub fn departure_tone(departure: Departure) -> Literal {
  if departure.strands.is_empty() { "harmless" } else { cover.tone(departure.days_left) }
}

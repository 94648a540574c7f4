// How a skill's deadline, and the people behind it, are shown on every screen.
import avatar { Avatar }
import locale
import ../../src/roster { Cover, Holder }
import ../../src/timeline { Invitee }
import ./wording

// The class that colors something by how much time is left.
pub table tone(days_left: Int) -> Literal {
  ..=45    => "danger"
  46..=183 => "warning"
  else     => "calm"
}

pub fn cover_tone(cover: Cover) -> Literal {
  if cover.is_stranded {
    "stranded"
  } else if cover.days_left is some(days) {
    tone(days)
  } else {
    "success"
  }
}

pub fn time_left(cover: Cover) -> Text {
  if cover.is_stranded { return "Stranded" }
  days = cover.days_left else return "No deadline"
  if days == 0 { "Last day" } else { "{wording.time_span(days)} left" }
}

pub fn explanation(cover: Cover) -> Text {
  match cover.deadline {
    :nobody => "Nobody in the workshop has this skill."
    :open_ended => "Someone with this skill has no plan to leave."
    :on(day) if cover.is_stranded => "The last person with this skill left on {locale.date(day)}."
    :on(day) => "After {locale.date(day)}, nobody is left to answer."
  }
}

pub view DeadlineBadge(cover: Cover) {
  <span class="badge deadline {cover_tone(cover)}">{time_left(cover)}</span>
}

pub view Holders(holders: List<Holder>, invitees: List<Invitee>) {
  <ul class="holders">
    for holder in holders {
      <li class="person">
        <Avatar name={holder.name}/>
        <div>
          {holder.name}
          <small>{wording.leaving(holder.last_day)}</small>
          if invitees.any(it => it.id == holder.id) {
            <span class="badge warning">"Hasn't joined yet"</span>
          }
        </div>
      </li>
    }
  </ul>
}

pub view CoverCard(cover: Cover, invitees: List<Invitee>) {
  <div class="card stack cover">
    <header class="row">
      <h2>{cover.skill_name}</h2>
      <DeadlineBadge cover={cover}/>
    </header>
    <p class="muted">{explanation(cover)}</p>
    if not cover.is_stranded { <Holders holders={cover.holders} invitees={invitees}/> }
  </div>
}

// How many open questions each departure would strand.
import locale
import time { Date }
import ../../src/account
import ../../src/handover { LostSkill }
import ../../src/supposition { Supposition }
import ../../src/timeline { Departure, Invitee, Timeline }
import ./departure_chart { DepartureChart, departure_tone }
import ./first_steps { FirstSteps }
import ./question_list { QuestionList }
import ./shell { Shell }
import ./what_if { WhatIf }
import ./wording

// What's supposed is in the address, so that it can be sent to someone.
view TimelineScreen(
  edit person_id: Text = "",
  edit last_day: Date? = none,
) at "/timeline" in Shell {
  live me = await Server.account.me()
  live teachers = await Server.timeline.teachers()
  live timeline = await Server.timeline.get(supposition(@person_id, @last_day))
  live invitees = await Server.timeline.invitees(supposition(@person_id, @last_day))

  <title>"Timeline"</title>
  <hgroup>
    <h1>"Timeline"</h1>
    <p>"A question is stranded when the last person with its skill leaves before it's settled."</p>
  </hgroup>
  if @me.role is :foreman and @teachers.is_empty() { <FirstSteps/> }
  <WhatIf people={@teachers} person_id={edit @person_id} last_day={edit @last_day}/>
  <Figures timeline={@timeline}/>
  if not @invitees.is_empty() { <InviteeNotice invitees={@invitees}/> }
  if @timeline.departures.is_empty() {
    <p class="empty">
      "No departures are planned. The foreman records skills and leaving dates under People."
    </p>
  } else {
    <DepartureChart timeline={@timeline}/>
  }
  <ol class="departures">
    if not @timeline.stranded.is_empty() {
      <li class="stack tone-stranded">
        <hgroup>
          <h2>"Stranded already"</h2>
          <p>"Nobody who is still here has the skill."</p>
        </hgroup>
        <QuestionList questions={@timeline.stranded}/>
      </li>
    }
    for departure in @timeline.departures { <DepartureEntry departure={departure}/> }
  </ol>
}

fn supposition(person_id: Str, last_day: Date?) -> Supposition? {
  if person_id.is_empty() { none } else { Supposition { person_id, last_day } }
}

view InviteeNotice(invitees: List<Invitee>) {
  <div class="alert warning invitees">
    <p>"These counts rely on people who haven't joined yet, and can't answer until they do:"</p>
    <ul>
      for invitee in invitees {
        <li><strong>{invitee.name}</strong> " has {locale.list(invitee.skill_names)}"</li>
      }
    </ul>
  </div>
}

view Figures(timeline: Timeline) {
  at_risk = timeline.departures.sum(departure => departure.strands.size)

  <dl class="stats">
    <div>
      <dt>"Open questions"</dt>
      <dd>"{timeline.stranded.size + at_risk + timeline.without_deadline}"</dd>
    </div>
    <div><dt>"Stranded already"</dt><dd>"{timeline.stranded.size}"</dd></div>
    <div><dt>"With a deadline ahead"</dt><dd>"{at_risk}"</dd></div>
    <div><dt>"With no deadline"</dt><dd>"{timeline.without_deadline}"</dd></div>
  </dl>
}

view DepartureEntry(departure: Departure) {
  <li id="leaves-{departure.day}" class="stack tone-{departure_tone(departure)}">
    <hgroup>
      <h2>{headline(departure)}</h2>
      <p>
        "{locale.date(departure.day)}, {wording.countdown(departure.days_left)}. "
        if departure.lost_skills.is_empty() {
          "No skill is lost."
        } else {
          names = departure.lost_skills.map(it => copy it.name)
          "After that, nobody has {locale.list(names, :disjunction)}."
        }
      </p>
    </hgroup>
    if not departure.lost_skills.is_empty() {
      <ul class="handovers">
        for skill in departure.lost_skills { <Handover skill={skill}/> }
      </ul>
    }
    if not departure.strands.is_empty() { <QuestionList questions={departure.strands}/> }
  </li>
}

view Handover(skill: LostSkill) {
  if skill.pupils.is_empty() and skill.lessons_to_come == 0 {
    <li class="alert warning">
      "Nobody who stays has been shown {skill.name}, and no lesson is to come."
    </li>
  } else {
    <li>
      <strong>{skill.name}</strong>
      if skill.pupils.is_empty() {
        " hasn't been shown to anyone who stays. "
      } else {
        " has been shown to {locale.list(skill.pupils.map(it => copy it.name))}. "
      }
      {lessons_to_come(skill.lessons_to_come)}
    </li>
  }
}

table lessons_to_come(count: Int) -> Text {
  0    => "No lesson is to come."
  1    => "1 lesson is to come."
  else => "{count} lessons are to come."
}

fn headline(departure: Departure) -> Text {
  who = locale.list(departure.names)
  if departure.strands.is_empty() { return "Losing {who} would strand nothing" }
  "Losing {who} would strand {departure.strands.size.with_noun("question", "questions")}"
}

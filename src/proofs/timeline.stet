// The lemmas behind the claims in ../timeline.stet.
part of timeline

proof fn counts_each_once(timeline: Timeline, open: [ListedQuestion]) {
  require timeline.lays_out(open)
  claim timeline.total() == open.size

  strands_add_up(timeline.departures, open)
  prove timeline.stranded.size == open.count(it => it.cover.deadline.is_stranded_on(timeline.today))
  count_same(
    open,
    it => timeline.departures.any(departure => it.cover.deadline == :on(departure.day)),
    it => it.cover.deadline is :on(day) and timeline.today <= day,
  )
  prove open.size
    == open.count(it => it.cover.deadline.is_stranded_on(timeline.today))
      + open.count(it => it.cover.deadline is :on(day) and timeline.today <= day)
      + open.count(it => it.cover.deadline is :open_ended)
}

proof fn strands_add_up(departures: [Departure], open: [ListedQuestion]) {
  require departures.all_distinct(it => it.day)
  require every departure in departures {
    departure.strands == open.filter(it => it.cover.deadline == :on(departure.day))
  }

  claim departures.sum(it => it.strands.size)
    == open.count(it => departures.any(departure => it.cover.deadline == :on(departure.day)))

  if departures.last() is some(last) {
    spec earlier = departures[..departures.size - 1]
    strands_add_up(earlier, open)
    prove open.count(it => departures.any(departure => it.cover.deadline == :on(departure.day)))
      == open.count(it => earlier.any(departure => it.cover.deadline == :on(departure.day)))
        + open.count(it => it.cover.deadline == :on(last.day))
  }
}

proof fn follows_the_records(
  timeline: Timeline,
  open: [ListedQuestion],
  roster: Roster,
  db: State,
  what_if: Supposition?,
) {
  require timeline.lays_out(open), is_roster_as_typed(roster, db, what_if)
  require every id: Text {
    (any listed in open { listed.id == id }) == db.is_open(id)
  }

  require every listed in open {
    db.saved_question(listed.id) is some(question)
      and listed.describes(question)
      and roster.has_cover(listed.cover)
  }

  claim timeline.is_true_to(db, what_if)

  prove every listed in open {
    every day: Date {
      listed.cover.deadline.is_stranded_on(day)
        == not would_be_taught(db, what_if, listed.cover.skill_id, day)
    }
  }

  prove every listed in open {
    every day: Date {
      would_be_lost(db, what_if, listed.cover.skill_id, day) == (listed.cover.deadline == :on(day))
    }
  }
}

proof fn keeps_the_deadlines(timeline: Timeline, open: [ListedQuestion], db: State) {
  require timeline.lays_out(open), every listed in open { listed.is_true_to(db) }
  claim timeline.has_saved_deadlines(db)
}

// The lemmas behind the claims in ../timeline.stet.
part of timeline

proof fn counts_each_once(timeline: Timeline, open: [ListedQuestion]) {
  require timeline.lays_out(open)
  claim timeline.total() == open.size

  strands_add_up(timeline.departures, open)
  prove timeline.stranded.size == open.count(it => it.cover.deadline.is_stranded_on(timeline.today))
  count_same(
    open,
    it => timeline.departures.any(departure => it.cover.deadline == :on(departure.day)),
    it => it.cover.deadline is :on(day) and timeline.today <= day,
  )
  prove open.size
    == open.count(it => it.cover.deadline.is_stranded_on(timeline.today))
      + open.count(it => it.cover.deadline is :on(day) and timeline.today <= day)
      + open.count(it => it.cover.deadline is :open_ended)
}

proof fn strands_add_up(departures: [Departure], open: [ListedQuestion]) {
  require departures.all_distinct(it => it.day)
  require every departure in departures {
    departure.strands == open.filter(it => it.cover.deadline == :on(departure.day))
  }

  claim departures.sum(it => it.strands.size)
    == open.count(it => departures.any(departure => it.cover.deadline == :on(departure.day)))

  if departures.last() is some(last) {
    spec earlier = departures[..departures.size - 1]
    strands_add_up(earlier, open)
    prove open.count(it => departures.any(departure => it.cover.deadline == :on(departure.day)))
      == open.count(it => earlier.any(departure => it.cover.deadline == :on(departure.day)))
        + open.count(it => it.cover.deadline == :on(last.day))
  }
}

proof fn follows_the_records(timeline: Timeline, open: [ListedQuestion], db: State) {
  require timeline.lays_out(open), listing.are_the_open_questions(open, db)
  claim timeline.is_true_to(db)

  prove every listed in open {
    listed.cover.deadline.is_stranded_on(timeline.today)
      == not db.can_be_answered(listed.id, timeline.today)
  } by {
    db.stranded_means_nobody_can_answer(
      listed.cover.skill_id, listed.cover.deadline, timeline.today,
    )
  }

  prove every listed in open {
    every day: Date {
      db.has_deadline(listed.cover.skill_id, :on(day)) == (listed.cover.deadline == :on(day))
    }
  }
}

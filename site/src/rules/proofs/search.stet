// From one knob in one direction to the whole list.
part of search

proof fn is_nearest(trial: Trial, knob: Knob, direction: Direction) {
  spec found = nearest_miss(trial, knob, direction)
  claim if found is some(miss) {
    miss.nudge.knob == knob and is_nearest_of_its_kind(trial, miss)
  }

  claim every amount: Amount {
    nudge = Nudge { knob, amount }
    if (amount > 0) == (direction is :higher)
        and is_within(nudge, 100)
        and changes_outcome(trial, nudge) {
      found is some(miss)
        and share(miss.nudge) <= share(nudge)
        and leads_to(trial, nudge, miss.touch)
    }
  } by {
    stands_for(trial, Nudge { knob, amount }, direction)
  }

  miss = found else return
  prove every part: Nudge {
    if is_part_of(part, miss.nudge) and part != miss.nudge { not changes_outcome(trial, part) }
  } by {
    prove is_part_of(part, direction.of(knob, knob.reach))
  }
}

proof fn stands_for(trial: Trial, nudge: Nudge, direction: Direction) {
  require (nudge.amount > 0) == (direction is :higher)
  require is_within(nudge, 100) and changes_outcome(trial, nudge)

  spec found = nearest_miss(trial, nudge.knob, direction)
  claim found is some(miss)
    and share(miss.nudge) <= share(nudge)
    and leads_to(trial, nudge, miss.touch)

  prove is_part_of(nudge, direction.of(nudge.knob, nudge.knob.reach))
  prove found is some(miss) and is_part_of(miss.nudge, nudge)
}

proof fn still_covers(trial: Trial, before: [NearMiss], after: [NearMiss], knob: Knob) {
  require covers_knob(trial, before, knob) and every miss in before { has_twin(after, miss) }
  claim covers_knob(trial, after, knob)
}

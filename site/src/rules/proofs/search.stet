// From one knob in one direction to the whole list.
part of search

proof fn is_nearest(trial: Trial, knob: Knob, direction: Direction) {
  spec found = nearest_miss(trial, knob, direction)
  claim if found is some(miss) {
    miss.nudge.knob == knob and is_nearest_of_its_kind(trial, miss)
  }

  claim every amount: Amount {
    nudge = Nudge { knob, amount }
    if (amount > 0) == (direction is :higher)
        and is_within(nudge, 100)
        and changes_outcome(trial, nudge) {
      found is some(miss)
        and share(miss.nudge) <= share(nudge)
        and leads_to(trial, nudge, miss.touch)
    }
  }
}

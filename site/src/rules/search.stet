// Looks for touches close to a trial's that end differently.
import ./nudge { Knob, Nudge, nudged, whole_reach }
import ./replay { Outcome, Trial, outcome }
import ./touch { Touch }

pub data NearMiss { nudge: Nudge, touch: Touch, outcome: Outcome }

pub type Direction = lower | higher

fn Direction.of(self, knob: Knob, steps: Int) -> Nudge {
  Nudge { knob, amount: if self is :higher { steps } else { -steps } }
}

spec fn changes_outcome(trial: Trial, nudge: Nudge) -> Bool {
  touch = nudged(trial.touch, nudge) else return false
  outcome(trial.scene, touch) != outcome(trial.scene, trial.touch)
}

// Tries every whole step in turn, since an outcome may change and then change back.
pub fn nearest_miss(trial: Trial, knob: Knob, direction: Direction) -> NearMiss? {
  claim if result is some(miss) {
    miss.nudge == direction.of(knob, miss.nudge.amount.abs())
      and 1 <= miss.nudge.amount.abs() <= knob.reach
      and nudged(trial.touch, miss.nudge) == miss.touch
      and miss.outcome == outcome(trial.scene, miss.touch)
      and miss.outcome != outcome(trial.scene, trial.touch)
  }

  // No smaller step changes the outcome, and if there's no miss, then none within reach does.
  claim every steps in 1..=knob.reach {
    if changes_outcome(trial, direction.of(knob, steps)) {
      result is some(miss) and miss.nudge.amount.abs() <= steps
    }
  }

  usual = outcome(trial.scene, trial.touch)
  for steps in 1..=knob.reach {
    nudge = direction.of(knob, steps)
    touch = nudged(trial.touch, nudge) else continue
    found = outcome(trial.scene, touch)
    if found != usual { return NearMiss { nudge, touch, outcome: found } }
  }

  none
}

pub fn misses_along(trial: Trial, knob: Knob) -> List<NearMiss> {
  Direction.all.filter_map(direction => nearest_miss(trial, knob, direction))
}

// Puts the nearest first, and keeps only one of several nudges that lead to the same touch.
pub fn ranked(misses: [NearMiss]) -> List<NearMiss> {
  var kept = List<NearMiss>()
  for miss in misses.sorted_by(it => it.nudge.share_of_reach()) {
    if not kept.any(other => other.touch == miss.touch) { kept.push(miss) }
  }

  kept
}

pub table Closeness | label: Str {
  knife_edge        | "Knife edge"
  narrow            | "Narrow"
  comfortable       | "Comfortable"
  clear             | "Clear"
}

pub fn closeness(misses: [NearMiss]) -> Closeness {
  nearest = misses.map(miss => miss.nudge.share_of_reach()).min() else return :clear
  if nearest <= whole_reach * 15 / 100 { return :knife_edge }
  if nearest <= whole_reach / 2 { :narrow } else { :comfortable }
}

// Looks for touches close to a trial's that end differently.
import ./nudge { Amount, Knob, Nudge, all_knobs, has_knob, nudged, whole_reach }
import ./nudge_names { describe }
import ./preview { Preview }
import ./replay { Outcome, Trial, outcome }
import ./touch { Touch }

part proofs/search

pub data NearMiss { nudge: Nudge, touch: Touch, outcome: Outcome }

pub type Direction = lower | higher

fn Direction.of(self, knob: Knob, steps: Int) -> Nudge {
  Nudge { knob, amount: if self is :higher { steps } else { -steps } }
}

spec fn changes_outcome(trial: Trial, nudge: Nudge) -> Bool {
  opaque

  touch = nudged(trial.touch, nudge) else return false
  outcome(trial.scene, touch) != outcome(trial.scene, trial.touch)
}

// Tries every whole step in turn, since an outcome may change and then change back.
pub fn nearest_miss(trial: Trial, knob: Knob, direction: Direction) -> NearMiss? {
  claim if result is some(miss) {
    miss.nudge == direction.of(knob, miss.nudge.amount.abs())
      and 1 <= miss.nudge.amount.abs() <= knob.reach
      and nudged(trial.touch, miss.nudge) == miss.touch
      and miss.outcome == outcome(trial.scene, miss.touch)
      and miss.outcome != outcome(trial.scene, trial.touch)
  }

  // No smaller step changes the outcome, and if there's no miss, then none within reach does.
  claim every steps in 1..=knob.reach {
    if changes_outcome(trial, direction.of(knob, steps)) {
      result is some(miss) and miss.nudge.amount.abs() <= steps
    }
  }

  // The same, of nudges, which is how the list's claims are worded.
  claim every nudge: Nudge {
    if is_part_of(nudge, direction.of(knob, knob.reach)) and changes_outcome(trial, nudge) {
      result is some(miss) and is_part_of(miss.nudge, nudge)
    }
  }

  claim terminates
  claim never panics

  usual = outcome(trial.scene, trial.touch)
  for steps in 1..knob.reach + 1 {
    invariant every part: Nudge {
      if is_part_of(part, direction.of(knob, steps - 1)) { not changes_outcome(trial, part) }
    }

    nudge = direction.of(knob, steps)
    touch = nudged(trial.touch, nudge) else continue
    found = outcome(trial.scene, touch)
    if found != usual { return NearMiss { nudge, touch, outcome: found } }
  }

  none
}

pub fn misses_along(trial: Trial, knob: Knob) -> List<NearMiss> {
  claim every miss in result {
    miss.nudge.knob == knob and is_nearest_of_its_kind(trial, miss)
  }

  claim covers_knob(trial, result, knob)

  var misses = List<NearMiss>()
  if nearest_miss(trial, knob, :lower) is some(miss) { misses.push(miss) }
  if nearest_miss(trial, knob, :higher) is some(miss) { misses.push(miss) }
  proof is_nearest(trial, knob, :lower)
  proof is_nearest(trial, knob, :higher)
  misses
}

// Puts the nearest first, and keeps only one of several nudges that lead to the same touch.
pub fn ranked(misses: [NearMiss]) -> List<NearMiss> {
  claim every miss in result { misses.has(miss) }
  claim every miss in misses { has_twin(result, miss) }
  claim is_nearest_first(result)

  var kept = List<NearMiss>()
  sorted = misses.sorted_by(it => it.nudge.share_of_reach())
  prove every it in sorted { it.nudge.share_of_reach() == share(it.nudge) }
  prove every j in 0..sorted.size {
    every i in 0..j { share(sorted[i].nudge) <= share(sorted[j].nudge) }
  }

  for done, miss in sorted {
    invariant every it in kept { sorted[..done].has(it) }
    invariant every it in sorted[..done] { has_twin(kept, it) }

    if not kept.any(other => other.touch == miss.touch) { kept.push(miss) }
  }

  kept
}

// The list that the page shows. It stays with its trial, which may since have been edited.
pub type Findings { pub readonly trial: Trial, pub readonly misses: List<NearMiss> }
  claim every miss in @misses {
    has_knob(@trial.touch, miss.nudge.knob) and is_nearest_of_its_kind(@trial, miss)
  }
  claim every knob: Knob {
    if has_knob(@trial.touch, knob) { covers_knob(@trial, @misses, knob) }
  }
  claim is_nearest_first(@misses)

pub fn Findings.new(take trial: Trial) -> Findings {
  claim identical(result.trial, trial)
  claim terminates
  claim never panics

  var found = List<NearMiss>()
  knobs = all_knobs(trial.touch)
  for done, knob in knobs {
    // Every miss so far is true, and each knob so far has all of its own.
    invariant every miss in found {
      has_knob(trial.touch, miss.nudge.knob) and is_nearest_of_its_kind(trial, miss)
    }

    invariant every it in knobs[..done] { covers_knob(trial, found, it) }

    found.extend(misses_along(trial, knob))
  }

  Findings { trial, misses: ranked(found) }
}

pub fn Findings.preview_of(self, miss: NearMiss) -> Preview {
  Preview {
    title: describe(miss.nudge, @trial.touch),
    trial: Trial { ..@trial, touch: miss.touch },
    origin: @trial,
  }
}

pub table Closeness | label: Str {
  knife_edge        | "Knife edge"
  narrow            | "Narrow"
  comfortable       | "Comfortable"
  clear             | "Clear"
}

pub fn Findings.rating(self) -> Closeness {
  claim (result is :knife_edge) == can_be_changed(@trial, 15)
  claim (result is :knife_edge | :narrow) == can_be_changed(@trial, 50)
  claim (result is not :clear) == can_be_changed(@trial, 100)
  claim (result is :clear) == @misses.is_empty()

  closeness(@misses)
}

fn closeness(misses: [NearMiss]) -> Closeness {
  nearest = misses.map(miss => miss.nudge.share_of_reach()).min() else return :clear
  if nearest <= whole_reach * 15 / 100 { return :knife_edge }
  if nearest <= whole_reach / 2 { :narrow } else { :comfortable }
}

// Whether a nudge does something, and takes at most this percentage of its knob's reach.
spec fn is_within(nudge: Nudge, percent: Int) -> Bool {
  nudge.amount != 0 and nudge.amount.abs() * 100 <= nudge.knob.reach * percent
}

// How much of its knob's reach a nudge takes, in 600ths.
spec fn share(nudge: Nudge) -> Int {
  claim result * nudge.knob.reach == nudge.amount.abs() * 600

  nudge.amount.abs() * (600 / nudge.knob.reach)
}

// Whether `part` turns the same knob as `whole`, the same way and no further.
spec fn is_part_of(part: Nudge, whole: Nudge) -> Bool {
  part.knob == whole.knob and (0 < part.amount <= whole.amount or whole.amount <= part.amount < 0)
}

spec fn can_be_changed(trial: Trial, percent: Int) -> Bool {
  any nudge: Nudge {
    has_knob(trial.touch, nudge.knob)
      and is_within(nudge, percent)
      and changes_outcome(trial, nudge)
  }
}

// The miss is what it says that it is, and no smaller part of its nudge changes who wins.
spec fn is_nearest_of_its_kind(trial: Trial, miss: NearMiss) -> Bool {
  opaque

  is_within(miss.nudge, 100)
    and nudged(trial.touch, miss.nudge) == miss.touch
    and miss.outcome == outcome(trial.scene, miss.touch)
    and miss.outcome != outcome(trial.scene, trial.touch)
    and every part: Nudge {
      if is_part_of(part, miss.nudge) and part != miss.nudge { not changes_outcome(trial, part) }
    }
}

// Whether each nudge of this knob that changes who wins has a miss that stands for it.
spec fn covers_knob(trial: Trial, misses: [NearMiss], knob: Knob) -> Bool {
  every amount: Amount {
    nudge = Nudge { knob, amount }
    if is_within(nudge, 100) and changes_outcome(trial, nudge) {
      any miss in misses {
        share(miss.nudge) <= share(nudge) and leads_to(trial, nudge, miss.touch)
      }
    }
  }
}

// Whether this nudge, or a part of it, gives that touch.
spec fn leads_to(trial: Trial, nudge: Nudge, touch: Touch) -> Bool {
  opaque

  any part: Nudge {
    is_part_of(part, nudge) and nudged(trial.touch, part) == touch
  }
}

// Whether one of the misses has the same touch as this one, and is no farther away.
spec fn has_twin(misses: [NearMiss], miss: NearMiss) -> Bool {
  any twin in misses {
    twin.touch == miss.touch and share(twin.nudge) <= share(miss.nudge)
  }
}

spec fn is_nearest_first(misses: [NearMiss]) -> Bool {
  every later in 0..misses.size {
    every earlier in 0..later {
      share(misses[earlier].nudge) <= share(misses[later].nudge)
        and misses[earlier].touch != misses[later].touch
    }
  }
}

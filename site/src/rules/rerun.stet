// Says who would win a touch after one change to its scene, without replaying all of it. A search
// for fixes asks that thousands of times for each case.
import ./arena { Candidate, settle }
import ./change { Change, applied }
import ./gesture { Gesture }
import ./recognizer { recognize_along }
import ./replay {
  Outcome, fingers_are_kept, fingers_on, landings, outcome, own_verdict, priority_is_kept, replay,
  sees_its_own_fingers, win_alike, winners,
}
import ./scene { Scene, ids_differ }
import ./thresholds { Setting, tuned }
import ./touch { Touch }

part proofs/rerun

pub type Rerun { pub readonly scene: Scene, pub readonly touch: Touch, candidates: List<Candidate> }
  claim identical(@candidates, replay(@scene, @touch).candidates)

pub fn Rerun.new(take scene: Scene, take touch: Touch) -> Rerun {
  claim identical(result.scene, scene) and identical(result.touch, touch)

  candidates = replay(scene, touch).candidates
  Rerun { scene, touch, candidates }
}

// A wait or a partner changes no gesture's own verdict.
pub fn Rerun.outcome_after(self, change: Change) -> Outcome {
  proved require change is not :threshold(_, _, _)
  claim if applied(@scene, change) returns changed { result == outcome(changed, @touch) }

  candidates = @candidates.map(it => Candidate { ..it, gesture: change.made_to(it.gesture) })
  proof win_as_replayed(candidates, @scene, @touch, change)
  winners(settle(candidates))
}

// The outcome at each value of one threshold, from the least. Only that gesture's verdict depends
// on the value, and the winners stay the same for as long as it does.
pub fn Rerun.outcomes_along(self, gesture: Gesture, setting: Setting) -> List<Outcome> {
  proved require @scene.gestures.has(gesture) and setting is not :count
  claim result.size == setting.highest() - setting.least + 1
  claim every i, found in result {
    if applied(@scene, :threshold(gesture.id, setting, setting.least + i)) returns changed {
      found == outcome(changed, @touch)
    }
  }

  landed = landings(@scene, @touch)
  fingers = fingers_on(landed, gesture.control)
  own = @candidates.find_where(it => it.gesture.id == gesture.id)
    else panic("each gesture is a candidate")
  var candidates = @candidates, found = winners(settle(@candidates)), outcomes = List<Outcome>()
  proof sees_its_own_fingers(@scene, @touch, landed, gesture)
  for done, verdict in recognize_along(gesture.rule, setting, fingers) {
    invariant differs_in_a_verdict(@candidates, candidates, own)
      and found == winners(settle(candidates))
    invariant outcomes.size == done
    invariant every i, it in outcomes {
      if applied(@scene, :threshold(gesture.id, setting, setting.least + i)) returns changed {
        it == outcome(changed, @touch)
      }
    }

    if verdict != candidates[own].verdict {
      candidates[own].verdict = verdict
      found = winners(settle(copy candidates))
    }

    spec value = setting.least + done
    proof follows_a_threshold(candidates, @scene, @touch, gesture, setting, value, own)
    proof win_as_replayed(candidates, @scene, @touch, :threshold(gesture.id, setting, value))
    outcomes.push(found)
  }

  outcomes
}

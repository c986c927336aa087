// Why a rerun has the winners that a replay of the changed scene would.
part of rerun

spec fn is_made(scene: Scene, change: Change, changed: Scene) -> Bool {
  identical(changed.controls, scene.controls)
    and changed.includes_edges == scene.includes_edges
    and changed.gestures.size == scene.gestures.size
    and every i, it in scene.gestures {
      change.made_to(it) returns _ and identical(changed.gestures[i], change.made_to(it))
    }
}

spec fn differs_in_a_verdict(before: [Candidate], after: [Candidate], own: Int) -> Bool {
  0 <= own < before.size == after.size and every i, it in before {
    identical(after[i].gesture, it.gesture) and (i == own or after[i].verdict == it.verdict)
  }
}

// Each candidate keeps its place.
proof fn lines_up(scene: Scene, touch: Touch, change: Change, changed: Scene, i: Int) {
  require is_made(scene, change, changed)

  spec before = replay(scene, touch).candidates
  spec after = replay(changed, touch).candidates
  claim before.size == after.size
  claim if 0 <= i < before.size {
    identical(after[i].gesture, change.made_to(before[i].gesture))
  }

  priority_is_kept(scene, changed, touch)
  ids_differ(changed)
  if 0 <= i < before.size {
    prove after[i].gesture.id == before[i].gesture.id
    prove scene.gestures.has(before[i].gesture) and changed.gestures.has(after[i].gesture)
  }
}

// Whether these are the candidates from before a change, with its waits, partners and verdicts.
spec fn follow(candidates: [Candidate], scene: Scene, touch: Touch, change: Change) -> Bool {
  before = replay(scene, touch).candidates
  candidates.size == before.size and every i, it in candidates {
    made = change.made_to(before[i].gesture)
    identical(made, Gesture { ..it.gesture, rule: made.rule })
      and it.verdict == own_verdict(scene, touch, made)
  }
}

proof fn win_as_replayed(candidates: List<Candidate>, scene: Scene, touch: Touch, change: Change) {
  require follow(candidates, scene, touch, change)
  claim if applied(scene, change) returns changed {
    winners(settle(candidates)) == outcome(changed, touch)
  }

  if applied(scene, change) returns changed {
    after = replay(changed, touch).candidates
    lines_up(scene, touch, change, changed, 0)
    prove every i, it in after {
      identical(it.gesture, change.made_to(replay(scene, touch).candidates[i].gesture))
    } by {
      lines_up(scene, touch, change, changed, i)
    }

    prove every it in after { it.verdict == own_verdict(scene, touch, it.gesture) } by {
      fingers_are_kept(scene, changed, touch, it.gesture, it.gesture)
    }

    win_alike(candidates, changed, touch)
  }
}

proof fn takes_part_once(scene: Scene, touch: Touch, gesture: Gesture, own: Int) {
  spec candidates = replay(scene, touch).candidates

  require scene.gestures.has(gesture)
    and 0 <= own < replay(scene, touch).candidates.size
    and replay(scene, touch).candidates[own].gesture.id == gesture.id

  claim identical(candidates[own].gesture, gesture)
  claim every i, it in candidates { it.gesture.id != gesture.id or i == own }

  ids_differ(scene)
  prove candidates.map(it => it.gesture).all_distinct(it => it.id)
}

proof fn follows_a_threshold(
  candidates: [Candidate],
  scene: Scene,
  touch: Touch,
  gesture: Gesture,
  setting: Setting,
  value: Int,
  own: Int,
) {
  require scene.gestures.has(gesture)
    and differs_in_a_verdict(replay(scene, touch).candidates, candidates, own)
  require candidates[own].gesture.id == gesture.id
  require candidates[own].verdict
    == own_verdict(scene, touch, Gesture { ..gesture, rule: tuned(gesture.rule, setting, value) })
  claim follow(candidates, scene, touch, :threshold(gesture.id, setting, value))

  takes_part_once(scene, touch, gesture, own)
}

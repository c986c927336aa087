// Why finding each finger's controls just once gives every gesture its own fingers.
part of replay

spec fn are_landings(landed: [Landing], scene: Scene, touch: Touch) -> Bool {
  identical(landed.map(it => it.finger), touch.in_landing_order()) and every it in landed {
    identical(it.controls, scene.controls_under(it.finger.keyframes[0].place()))
  }
}

proof fn filters_agree(scene: Scene, landed: [Landing], gesture: Gesture) {
  require every it in landed {
    it.controls.has(gesture.control) == is_under(scene, it.finger, gesture)
  }

  claim identical(
    landed.filter(it => it.controls.has(gesture.control)).map(it => it.finger),
    landed.map(it => it.finger).filter(finger => is_under(scene, finger, gesture)),
  )
}

pub proof fn sees_its_own_fingers(scene: Scene, touch: Touch, landed: [Landing], gesture: Gesture) {
  require are_landings(landed, scene, touch)
  claim identical(fingers_on(landed, gesture.control), own_fingers(scene, touch, gesture))
  claim own_fingers(scene, touch, gesture).is_sorted_by(finger => finger.lands_at())

  filters_agree(scene, landed, gesture)
}

// Whether a touch meets the same gestures on the same controls in two scenes, however those are
// set.
pub spec fn is_laid_out_alike(a: Scene, b: Scene, touch: Touch) -> Bool {
  lands_alike(a, b, touch) and a.gestures.size == b.gestures.size and every i, it in a.gestures {
    it.id == b.gestures[i].id and it.control == b.gestures[i].control
  }
}

pub spec fn ids_by_priority(scene: Scene, touch: Touch) -> [Id] {
  replay(scene, touch).candidates.map(it => it.gesture.id)
}

// A number that's lower for a gesture that has priority.
spec fn rank(scene: Scene, touch: Touch, id: Id) -> Int {
  opaque

  position = scene.gestures.find_where(it => it.id == id) else return 0
  position - 100 * depth(scene, touch, scene.gestures[position])
}

proof fn has_its_rank(scene: Scene, touch: Touch, position: Int) {
  require 0 <= position < scene.gestures.size

  spec gesture = scene.gestures[position]
  claim rank(scene, touch, gesture.id) == position - 100 * depth(scene, touch, gesture)
}

proof fn outranks(scene: Scene, touch: Touch, a: Gesture, b: Gesture) {
  require scene.gestures.has(a) and scene.gestures.has(b)
  require depth(scene, touch, a) > depth(scene, touch, b)
    or (depth(scene, touch, a) == depth(scene, touch, b) and appears_before(scene.gestures, a, b))
  claim rank(scene, touch, a.id) < rank(scene, touch, b.id)
}

proof fn goes_by_rank(scene: Scene, touch: Touch) {
  spec ids = ids_by_priority(scene, touch)
  claim every j in 0..ids.size {
    every i in 0..j { rank(scene, touch, ids[i]) < rank(scene, touch, ids[j]) }
  }

  claim is_permutation(ids, scene.gestures.map(it => it.id))

  ranked = replay(scene, touch).candidates.map(it => it.gesture)
  permutation_map(ranked, scene.gestures, it => it.id)
  prove identical(ids, ranked.map(it => it.id))
  prove every j in 0..ids.size {
    every i in 0..j {
      rank(scene, touch, ranked[i].id) < rank(scene, touch, ranked[j].id)
    }
  } by {
    outranks(scene, touch, ranked[i], ranked[j])
  }
}

// How gestures are set doesn't change their priority.
pub proof fn priority_is_kept(a: Scene, b: Scene, touch: Touch) {
  require is_laid_out_alike(a, b, touch)
  claim identical(ids_by_priority(a, touch), ids_by_priority(b, touch))

  goes_by_rank(a, touch)
  goes_by_rank(b, touch)
  prove identical(a.gestures.map(it => it.id), b.gestures.map(it => it.id))
  prove every position, it in a.gestures { rank(a, touch, it.id) == rank(b, touch, it.id) } by {
    has_its_rank(b, touch, position)
  }

  prove every id in ids_by_priority(b, touch) { rank(a, touch, id) == rank(b, touch, id) }
  permutation_sorted(
    ids_by_priority(b, touch),
    ids_by_priority(a, touch),
    (x, y) => rank(a, touch, x) < rank(a, touch, y),
  )
}

// The winners among the first `count` candidates.
spec fn won_ids(contest: Contest, count: Int) -> [Id] {
  require 0 <= count <= contest.fates.size

  if count == 0 { return [] }
  last = count - 1
  won_ids(contest, last)
    + if contest.fates[last] is :won(_) { [contest.candidates[last].gesture.id] } else { [] }
}

// Candidates that are a replay's in all but their rules have that replay's winners.
pub proof fn win_alike(candidates: List<Candidate>, scene: Scene, touch: Touch) {
  require are_alike(candidates, replay(scene, touch).candidates)
  claim winners(settle(candidates)) == outcome(scene, touch)

  rules_are_ignored(candidates, replay(scene, touch).candidates)
  (a, b) = (settle(candidates), replay(scene, touch))
  prove every count in 0..=a.fates.size { identical(won_ids(a, count), won_ids(b, count)) }
}

pub proof fn fingers_are_kept(a: Scene, b: Scene, touch: Touch, before: Gesture, after: Gesture) {
  require lands_alike(a, b, touch) and before.control == after.control
  claim identical(own_fingers(a, touch, before), own_fingers(b, touch, after))

  filter_same(touch.in_landing_order(), it => is_under(a, it, before), it => is_under(b, it, after))
}

pub proof fn wins_alike_if_it_lands_alike(a: Scene, b: Scene, touch: Touch) {
  require lands_alike(a, b, touch) and identical(a.gestures, b.gestures)
  claim outcome(a, touch) == outcome(b, touch)

  priority_is_kept(a, b, touch)
  ids_differ(a)
  (these, those) = (replay(a, touch).candidates, replay(b, touch).candidates)
  prove every i, it in these { identical(it.gesture, those[i].gesture) } by {
    prove it.gesture.id == those[i].gesture.id
  }

  prove every i, it in these { it.verdict == those[i].verdict } by {
    fingers_are_kept(a, b, touch, it.gesture, it.gesture)
  }

  // The same candidates, in the same order, settle in the same way.
  win_alike(these, b, touch)
}

// The rules about winners, said of a scene and a touch as the engineer sees them. The arena proves
// them of its candidates, and these carry them through to the outcome that the page shows.
import ./arena { Contest }
import ./definitions { completes }
import ./gesture { Gesture, Id }
import ./measure
import ./replay { outcome, own_fingers, own_verdict, replay, winners }
import ./scene { Scene, ids_differ }
import ./touch { Touch }

part proofs/promises

// Where a gesture is among the candidates.
spec fn position(contest: Contest, gesture: Gesture) -> Int {
  contest.candidates.find_where(it => it.gesture.id == gesture.id) else -1
}

spec fn fires_at(contest: Contest, gesture: Gesture) -> Int? {
  :won(at) = try contest.fates.get(position(contest, gesture)) else return none
  at
}

spec fn fires_by(contest: Contest, gesture: Gesture, time: Int) -> Bool {
  fires_at(contest, gesture) is some(at) and at <= time
}

// How many winners fire before this one.
spec fn turn(contest: Contest, gesture: Gesture) -> Int {
  contest.firing_order.find(position(contest, gesture)) else -1
}

spec fn are_partners(a: Gesture, b: Gesture) -> Bool {
  a.runs_with.has(b.id) or b.runs_with.has(a.id)
}

// Whether a gesture that `loser` can't share the touch with has fired before `later`.
spec fn is_beaten_before(scene: Scene, contest: Contest, loser: Gesture, later: Gesture) -> Bool {
  any third in scene.gestures {
    fires_by(contest, third, fires_at(contest, later) else -1)
      and turn(contest, third) < turn(contest, later)
      and (loser.waits_for.has(third.id) or not are_partners(loser, third))
  }
}

// Whether another gesture that this one may not run with has fired by then.
spec fn is_beaten_by(scene: Scene, contest: Contest, gesture: Gesture, time: Int) -> Bool {
  any rival in scene.gestures {
    rival.id != gesture.id and fires_by(contest, rival, time) and not are_partners(gesture, rival)
  }
}

pub proof fn winners_were_allowed_together(scene: Scene, touch: Touch, a: Gesture, b: Gesture) {
  require scene.gestures.has(a) and scene.gestures.has(b) and a != b
  claim if outcome(scene, touch).has(a.id) and outcome(scene, touch).has(b.id) {
    are_partners(a, b)
  }

  contest = replay(scene, touch)
  takes_part_once(scene, contest, a)
  takes_part_once(scene, contest, b)
}

// The harm that the rule about winners is there to prevent: one touch doing two things, in an app
// whose engineer never asked for that.
pub proof fn one_touch_does_one_thing(scene: Scene, touch: Touch, a: Id, b: Id) {
  require scene.gestures.all(gesture => gesture.runs_with.is_empty())
  claim if outcome(scene, touch).has(a) and outcome(scene, touch).has(b) { a == b }

  contest = replay(scene, touch)
  prove every i, candidate in contest.candidates { candidate.gesture.runs_with.is_empty() } by {
    is_in_scene(scene, contest, i)
  }
}

// A gesture and one that it waits for never both win. By the time that it fires, the other has
// failed, or a third has fired and beaten it.
pub proof fn a_waiter_never_fires_first(
  scene: Scene,
  touch: Touch,
  waiter: Gesture,
  other: Gesture,
) {
  require scene.gestures.has(waiter) and scene.gestures.has(other)
  require waiter.waits_for.has(other.id)

  spec contest = replay(scene, touch)
  spec verdict = own_verdict(scene, touch, other)
  claim not (outcome(scene, touch).has(waiter.id) and outcome(scene, touch).has(other.id))
  claim if fires_at(contest, waiter) is some(fired) {
    (verdict.finding is :failed(_) and verdict.at <= fired)
      or is_beaten_before(scene, contest, other, waiter)
  }

  takes_part_once(scene, contest, waiter)
  takes_part_once(scene, contest, other)
  wait_was_over(scene, contest, waiter, other)
}

// Nothing fires that the fingers on its control haven't done.
pub proof fn a_winner_was_performed(scene: Scene, touch: Touch, gesture: Gesture) {
  require scene.gestures.has(gesture)

  spec contest = replay(scene, touch)
  claim outcome(scene, touch).has(gesture.id) == (fires_at(contest, gesture) is not none)
  claim if fires_at(contest, gesture) is some(fired) {
    at = own_verdict(scene, touch, gesture).at
    at <= fired and completes(gesture.rule, own_fingers(scene, touch, gesture), at)
  }

  takes_part_once(scene, contest, gesture)
}

// A double or triple tap never wins with consecutive taps farther apart than its limit.
pub proof fn distant_taps_never_win(scene: Scene, touch: Touch, gesture: Gesture) {
  require scene.gestures.has(gesture) and outcome(scene, touch).has(gesture.id)

  spec taps = own_fingers(scene, touch, gesture)
  claim if gesture.rule is :tap(tap) and tap.apart is some(limit) {
    taps.size >= tap.count
      and every i in 1..tap.count { not (measure.separation(taps[i - 1], taps[i]) > F64(limit)) }
  }

  a_winner_was_performed(scene, touch, gesture)
}

// The rules aren't kept by letting nobody win. Once the fingers have made a gesture that waits for
// nothing, it fires in that millisecond, unless one that it may not run with has fired by then.
pub proof fn a_performed_gesture_is_never_ignored(
  scene: Scene,
  touch: Touch,
  gesture: Gesture,
  at: Int,
) {
  require scene.gestures.has(gesture) and gesture.waits_for.is_empty()
  require completes(gesture.rule, own_fingers(scene, touch, gesture), at)

  spec contest = replay(scene, touch)
  claim fires_at(contest, gesture) == at or is_beaten_by(scene, contest, gesture, at)

  takes_part_once(scene, contest, gesture)
  is_settled_at_once(scene, contest, gesture, at)
}

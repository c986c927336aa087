// Plays a touch on a scene.
import json { Json }
import ./arena { Candidate, Contest, are_alike, rules_are_ignored, settle }
import ./gesture { Gesture, Id, Rule }
import ./recognizer { Verdict, recognize }
import ./scene { Scene, ids_differ }
import ./touch { Finger, Point, Touch }

part proofs/replay

// All that's needed to replay a touch, and to edit it.
pub data Trial { scene: Scene, touch: Touch } where touch.fits_the_timeline()
pub Trial is Json

pub fn Trial.with_finger(self, position: Int, finger: Finger) -> Trial {
  var fingers = @touch.fingers
  fingers[position] = finger
  Trial { ..self, touch: Touch { fingers } }
}

// The ids of the gestures that win, from lowest to highest.
pub type Outcome = List<Id>

// Every gesture in the scene takes part. The innermost control's have priority, and those that
// aren't under the first finger fail at once, so nothing is kept waiting for them.
pub fn replay(scene: Scene, touch: Touch) -> Contest {
  claim is_permutation(result.candidates.map(candidate => candidate.gesture), scene.gestures)
  claim every candidate in result.candidates {
    candidate.verdict == own_verdict(scene, touch, candidate.gesture)
  }

  claim result.candidates.is_sorted_by(candidate => -depth(scene, touch, candidate.gesture))
  claim keeps_listed_order(scene, touch, result.candidates.map(candidate => candidate.gesture))
  claim identical(result, settle(result.candidates))
  claim terminates
  claim never panics

  landed = landings(scene, touch)
  ranked = scene.gestures.sorted_by(gesture => -(landed[0].controls.find(gesture.control) else -1))
  var candidates = List<Candidate>(), known = Verdicts {}
  for done, gesture in ranked {
    // This keeps the proof that every gesture takes part short.
    invariant identical(candidates.map(candidate => candidate.gesture), ranked[..done])

    fingers = fingers_on(landed, gesture.control)
    proof sees_its_own_fingers(scene, touch, landed, gesture)
    candidates.push(Candidate { gesture, verdict: known.of(gesture.rule, fingers) })
  }

  settle(candidates)
}

// Recognizing is nearly all of a search's work, and in a large scene many gestures have the same
// rule and see the same fingers.
data Judged { rule: Rule, fingers: List<Finger>, verdict: Verdict }

type Verdicts { judged: List<Judged> = [] }
  claim every it in @judged {
    it.fingers.is_sorted_by(finger => finger.lands_at())
      and it.verdict == recognize(it.rule, it.fingers)
  }

fn Verdicts.of(edit self, rule: Rule, take fingers: List<Finger>) -> Verdict {
  proved require fingers.is_sorted_by(finger => finger.lands_at())
  claim result == recognize(rule, fingers)

  if @judged.first_where(it => it.rule == rule and it.fingers == fingers) is some(twin) {
    return twin.verdict
  }

  verdict = recognize(rule, fingers)
  @judged.push(Judged { rule, fingers, verdict })
  verdict
}

// A finger, and the controls that it lands on, outermost first.
pub data Landing { finger: Finger, controls: List<Id> }

// They're in the order that the fingers land.
pub fn landings(scene: Scene, touch: Touch) -> List<Landing> {
  claim not result.is_empty() and are_landings(result, scene, touch)

  touch.in_landing_order()
    .map(finger => Landing { finger, controls: scene.controls_under(finger.landing()) })
}

// Whether each finger lands on the same controls in both scenes.
pub fn lands_alike(a: Scene, b: Scene, touch: Touch) -> Bool {
  claim terminates
  claim never panics

  touch.fingers.all(it => a.controls_under(it.landing()) == b.controls_under(it.landing()))
}

// The fingers that land on a control, in order. There are none if the touch's first finger misses
// it.
pub fn fingers_on(landed: [Landing], control: Id) -> List<Finger> {
  proved require not landed.is_empty()

  if not landed[0].controls.has(control) { return [] }
  landed.filter(it => it.controls.has(control)).map(it => it.finger)
}

// The claims' own account of what a gesture sees. Keep it apart from `fingers_on`.
pub spec fn own_fingers(scene: Scene, touch: Touch, gesture: Gesture) -> [Finger] {
  claim result.is_sorted_by(finger => finger.lands_at())

  fingers = touch.in_landing_order()
  if not is_under(scene, fingers[0], gesture) { return [] }
  fingers.filter(finger => is_under(scene, finger, gesture))
}

spec fn is_under(scene: Scene, finger: Finger, gesture: Gesture) -> Bool {
  scene.controls_under(finger.keyframes[0].place()).has(gesture.control)
}

pub spec fn own_verdict(scene: Scene, touch: Touch, gesture: Gesture) -> Verdict {
  recognize(gesture.rule, own_fingers(scene, touch, gesture))
}

// How many controls are around a gesture's own, or -1 if that isn't under the first finger.
spec fn depth(scene: Scene, touch: Touch, gesture: Gesture) -> Int {
  first = touch.in_landing_order()[0]
  scene.controls_under(first.keyframes[0].place()).find(gesture.control) else -1
}

// Of two gestures at one depth, as on one control, the one that's listed first has priority.
spec fn keeps_listed_order(scene: Scene, touch: Touch, ranked: [Gesture]) -> Bool {
  every later in 0..ranked.size {
    every earlier in 0..later {
      if depth(scene, touch, ranked[earlier]) == depth(scene, touch, ranked[later]) {
        appears_before(scene.gestures, ranked[earlier], ranked[later])
      }
    }
  }
}

pub fn outcome(scene: Scene, touch: Touch) -> Outcome { winners(replay(scene, touch)) }

pub fn winners(contest: Contest) -> Outcome {
  claim every id: Id {
    result.has(id) == any i in 0..contest.fates.size {
      contest.fates[i] is :won(_) and contest.candidates[i].gesture.id == id
    }
  }

  claim result.is_sorted_by(id => id)
  claim result.size == contest.fates.count(fate => fate is :won(_))
  claim identical(result, won_ids(contest, contest.fates.size).sorted())

  var ids = List<Id>()
  for i, candidate in contest.candidates {
    invariant identical(ids, won_ids(contest, i))

    if contest.fates[i] is :won(_) { ids.push(candidate.gesture.id) }
  }

  ids.sorted()
}

pub data Win { position: Int, at: Int }

// The earliest comes first.
pub fn wins(contest: Contest) -> List<Win> {
  claim every win in result { contest.fates.get(win.position) == :won(win.at) }
  claim every position, fate in contest.fates {
    if fate is :won(at) { result.has(Win { position, at }) }
  }

  claim result.is_sorted_by(win => win.at)

  var found = List<Win>()
  for position, fate in contest.fates {
    if fate is :won(at) { found.push(Win { position, at }) }
  }

  found.sorted_by(win => win.at)
}

pub fn first_win(contest: Contest) -> Win? { wins(contest).first() }

// Who would have had the touch, if the winners had stayed undecided until every other verdict was
// in, and then failed. So it's one that waits for a winner only if no other could have fired.
pub fn runner_up(contest: Contest) -> Win? {
  last = try contest.candidates.map(candidate => candidate.verdict.at).max()
  var candidates = contest.candidates
  for win in wins(contest) {
    candidates[win.position].verdict = Verdict { at: last + 1, finding: :failed(:not_touched) }
  }

  rerun = settle(candidates)
  first = try rerun.firing_order.first()
  wins(rerun).first_where(win => win.position == first)
}

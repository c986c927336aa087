// Plays a touch on a scene.
import json { Json }
import ./arena { Candidate, Contest, settle }
import ./gesture { Id }
import ./recognizer { Verdict, recognize }
import ./scene { Scene }
import ./touch { Finger, Touch }

// All that's needed to replay a touch.
pub data Trial { scene: Scene, touch: Touch }
pub Trial is Json

pub fn Trial.with_finger(self, position: Int, finger: Finger) -> Trial {
  var fingers = @touch.fingers
  fingers[position] = finger
  Trial { ..self, touch: Touch { fingers } }
}

// The ids of the gestures that win, from lowest to highest.
pub type Outcome = List<Id>

// Every gesture in the scene takes part. The innermost control's have priority, and those that
// aren't under the first finger fail at once, so nothing is kept waiting for them.
pub fn replay(scene: Scene, touch: Touch) -> Contest {
  claim is_permutation(result.candidates.map(candidate => candidate.gesture), scene.gestures)

  path = scene.controls_under(touch.in_landing_order()[0].landing())
  ranked = scene.gestures.sorted_by(gesture => -(path.find(gesture.control) else -1))
  settle(ranked.map(gesture => Candidate {
    gesture,
    verdict: recognize(gesture.rule, fingers_on(scene, touch, gesture.control)),
  }))
}

// The fingers that land on a control, in order. There are none if the touch's first finger misses
// it.
pub fn fingers_on(scene: Scene, touch: Touch, control: Id) -> List<Finger> {
  fingers = touch.in_landing_order()
  if not lands_on(scene, fingers[0], control) { return [] }
  fingers.filter(finger => lands_on(scene, finger, control))
}

fn lands_on(scene: Scene, finger: Finger, control: Id) -> Bool {
  scene.controls_under(finger.landing()).has(control)
}

pub fn outcome(scene: Scene, touch: Touch) -> Outcome { winners(replay(scene, touch)) }

pub fn winners(contest: Contest) -> Outcome {
  claim every id: Id {
    result.has(id) == any i in 0..contest.fates.size {
      contest.fates[i] is :won(_) and contest.candidates[i].gesture.id == id
    }
  }

  var ids = List<Id>()
  for i, candidate in contest.candidates {
    if contest.fates[i] is :won(_) { ids.push(candidate.gesture.id) }
  }

  ids.sorted()
}

// The harm that the rule about winners is there to prevent: one touch doing two things, in an app
// whose engineer never asked for that.
pub proof fn one_touch_does_one_thing(scene: Scene, touch: Touch, a: Id, b: Id) {
  require scene.gestures.all(gesture => gesture.runs_with.is_empty())
  claim if outcome(scene, touch).has(a) and outcome(scene, touch).has(b) { a == b }
}

pub data Win { position: Int, at: Int }

// The earliest comes first.
pub fn wins(contest: Contest) -> List<Win> {
  var found = List<Win>()
  for position, fate in contest.fates {
    if fate is :won(at) { found.push(Win { position, at }) }
  }

  found.sorted_by(win => win.at)
}

pub fn first_win(contest: Contest) -> Win? { wins(contest).first() }

// Who would have had the touch, if each winner had failed at the moment that it won.
pub fn runner_up(contest: Contest) -> Win? {
  var candidates = contest.candidates
  for i, fate in contest.fates {
    if fate is :won(at) {
      candidates[i].verdict = Verdict { at, finding: :failed(:not_touched) }
    }
  }

  first_win(settle(candidates))
}

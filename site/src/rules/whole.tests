// Plays generated touches on generated scenes, through all of the rules at once.
import ./arena { Contest, settle }
import ./gesture { Gesture, Id, Rule }
import ./helpers { any_trial, between }
import ./replay { Trial, Win, outcome, replay, wins }
import ./scene { Control, Frame, Scene }
import ./story { Story, stories }
import ./summary { margin }
import ./touch { Finger, Keyframe, Touch, last_ms }

type Slot = Int where 0 <= it <= 3
data Plan { rule: Rule, is_inner: Bool, waits_for: Slot?, runs_with: Slot? }
data Leg { time: u8, across: i8, down: i8 }
data Stroke { lands_at: u8, x: u8, legs: [Leg; 2] }

// The inner control covers the left part of the outer one, so some fingers miss it.
fn scene_of(plans: [Plan]) -> Scene {
  outer = Control { id: 10, name: "Outer", frame: Frame { x: 0, y: 0, width: 360, height: 640 } }
  inner = Control { id: 11, name: "Inner", parent: 10, frame: Frame { ..outer.frame, width: 250 } }
  gestures = List.filled_by(plans.size, id => Gesture {
    id,
    control: if plans[id].is_inner { 11 } else { 10 },
    rule: plans[id].rule,
    waits_for: others(plans[id].waits_for, id),
    runs_with: others(plans[id].runs_with, id),
  })

  Scene { name: "Generated", controls: [outer, inner], gestures, includes_edges: true }
}

fn others(slot: Slot?, own: Int) -> List<Id> {
  if slot is some(id) and id != own { [id] } else { [] }
}

fn finger_of(stroke: Stroke) -> Finger {
  var keyframes: List<Keyframe> = [Keyframe { at: stroke.lands_at, x: 50 + Int(stroke.x), y: 320 }]
  for i, leg in stroke.legs {
    from = keyframes[i]
    x = (from.x + leg.across).clamp(0, 360)
    keyframes.push(Keyframe { at: from.at + leg.time + 1, x, y: from.y + leg.down })
  }

  Finger { keyframes }
}

fn trial_of(plans: [Plan], first: Stroke, more: [Stroke]) -> Trial {
  fingers = [finger_of(first)].list() + more.first_items(2).map(finger_of)
  Trial { scene: scene_of(plans), touch: Touch { fingers } }
}

fn expect_gauges_to_agree(story: Story) {
  verdict = story.candidate.verdict
  if story.watches_until() < verdict.at { return }
  shown = story.gauges(verdict.at)
  is_broken = shown.limits.any(it => it.reading > F64(it.threshold) and it.label != "Off course")
  is_reached = shown.goal.reading >= F64(shown.goal.threshold)
  match verdict.finding {
    :matched => expect is_reached and shown.limits.all(it => it.reading <= F64(it.threshold))
    :failed(:strayed | :pressed_too_long | :too_slow | :too_far_apart) => expect is_broken
    :failed(:second_finger | :off_course) => {}
    :failed(_) => expect not is_reached and not is_broken
  }
}

// What one lane says of another gesture is what that gesture's own lane shows.
fn expect_lanes_to_agree(story: Story, others: [Story]) {
  now = story.settled_at() else return
  reason = story.reason(now)
  for other in others {
    if reason.contains("{other.label} had failed") { expect other.phase(now) is :failed }
    if reason.contains("{other.label} had been beaten") { expect other.phase(now) is :beaten }
    if reason.starts_with("{other.label} claimed") { expect other.phase(now) is :claimed }
  }
}

test "the gauges bear out every verdict, and every moment has a reason" (
  plans: [Plan; 4],
  first: Stroke,
  more: List<Stroke>,
) {
  expect_a_true_story(trial_of(plans, first, more))
}

test "the gauges bear out every verdict in scenes and touches up to the limits" (_run: u16) {
  expect_a_true_story(any_trial())
}

fn expect_a_true_story(trial: Trial) {
  contest = replay(trial.scene, trial.touch)
  expect margin(trial.scene, contest).ends_with(".")
  told = stories(trial, contest)
  for story in told {
    expect_gauges_to_agree(story)
    expect_lanes_to_agree(story, told)
    for now in [0, story.starts_at(), story.watches_until(), 5000] {
      expect not story.reason(now).contains("  ")
    }
  }
}

// Whether the winner would still be the first to fire, if it were this much slower.
fn can_afford(contest: Contest, win: Win, delay: Int) -> Bool {
  var candidates = contest.candidates
  candidates[win.position].verdict.at = win.at + delay
  settle(candidates).firing_order.first() == win.position
}

test "a lead is the time that the winner has to spare" (_run: u16) {
  trial = any_trial()
  contest = replay(trial.scene, trial.touch)
  [win] = wins(contest) else return
  sentence = margin(trial.scene, contest)
  (start, rest) = sentence.cut_text(" ms before ")
  if rest is not none {
    lead = start.cut_last(' ').1?.to_int() else panic("a lead is a number")
    expect can_afford(contest, win, lead - 1) and not can_afford(contest, win, lead + 1)
  } else if sentence.contains("level with it") {
    expect not can_afford(contest, win, 1)
  } else {
    expect can_afford(contest, win, 2 * last_ms)
  }
}

test "when a touch begins makes no difference" (
  plans: [Plan; 4],
  first: Stroke,
  more: List<Stroke>,
  delay: u8,
) {
  trial = trial_of(plans, first, more)
  later = Touch { fingers: trial.touch.fingers.map(finger => finger.delayed(delay)) }
  expect outcome(trial.scene, later) == outcome(trial.scene, trial.touch)
}

// The search relies on this when it slides a touch that would run off the timeline.
test "a touch has the same winners anywhere on the timeline, in scenes up to the limits" (
  _run: u16,
) {
  trial = any_trial()
  delay = between(-trial.touch.starts_at(), last_ms - trial.touch.ends_at())
  slid = Touch { fingers: trial.touch.fingers.map(finger => finger.delayed(delay)) }
  expect outcome(trial.scene, slid) == outcome(trial.scene, trial.touch)
}

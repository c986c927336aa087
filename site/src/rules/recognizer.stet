// Decides when one gesture would fire or fail if it had the touch to itself.
//
// Throughout, `fingers` are those that land on the gesture's control, in the order that they land.
// A goal is met as soon as it's reached, and a limit is broken only once it's passed.
import ./definitions { begin_alike, completes, land_within }
import ./gesture { Hold, Pinch, Rule, Scroll, Swipe, Tap }
import ./measure
import ./thresholds { Setting, tuned }
import ./touch { Finger, max_ms }

part proofs/recognizer

pub type Failure =
  | not_touched
  | strayed
  | pressed_too_long
  | no_next_tap
  | too_far_apart
  | lifted_early
  | second_finger
  | no_second_finger
  | off_course
  | too_slow

pub type Finding = matched | failed(Failure)
pub data Verdict { at: Int, finding: Finding }

// Every rule has a finding once the last finger has lifted and the longest gap between taps has
// passed.
const latest_verdict = max_ms + 1000

// Looks at the touch once a millisecond.
pub fn recognize(rule: Rule, fingers: [Finger]) -> Verdict {
  proved require fingers.is_sorted_by(finger => finger.lands_at())
  claim if result.finding is :matched { completes(rule, fingers, result.at) }
  claim every at: Int {
    if completes(rule, fingers, at) { result == Verdict { at, finding: :matched } }
  }

  claim if not fingers.is_empty() { is_first_finding(rule, fingers, result) }
  claim if fingers.is_empty() { result == Verdict { at: 0, finding: :failed(:not_touched) } }
  claim terminates
  claim never panics

  first = fingers.first() else return Verdict { at: 0, finding: :failed(:not_touched) }
  var now: Int = first.lands_at()
  loop {
    // Nothing has been found so far, and no completed gesture has been passed by.
    invariant is_open_until(rule, fingers, now)
    invariant every at: Int {
      if completes(rule, fingers, at) { now <= at }
    }

    decreases latest_verdict - now

    prove every at: Int {
      if completes(rule, fingers, at) {
        examine(rule, fingers, now) == if now == at { some(:matched) } else { none }
      }
    } by {
      is_never_missed(rule, fingers, at, now)
    }

    if examine(rule, fingers, now) is some(finding) {
      prove if finding is :matched { completes(rule, fingers, now) } by {
        is_never_mistaken(rule, fingers, now)
      }

      return Verdict { at: now, finding }
    }

    now += 1
  }
}

// The verdict at each value of one threshold, from the least. A higher value never brings a finding
// sooner, so each takes up the touch where the last left off.
pub fn recognize_along(rule: Rule, setting: Setting, fingers: [Finger]) -> List<Verdict> {
  proved require fingers.is_sorted_by(finger => finger.lands_at()) and setting is not :count
  claim result.size == setting.highest() - setting.least + 1
  claim every i, verdict in result {
    verdict == recognize(tuned(rule, setting, setting.least + i), fingers)
  }

  var verdict = recognize(tuned(rule, setting, setting.least), fingers), verdicts = List<Verdict>()
  for value in setting.least..setting.highest() + 1 {
    spec stricter = max(value - 1, setting.least)

    invariant verdict == recognize(tuned(rule, setting, stricter), fingers)
    invariant verdicts.size == value - setting.least

    if not fingers.is_empty() {
      prove every now in fingers[0].lands_at()..verdict.at {
        examine(tuned(rule, setting, value), fingers, now) is none
      } by {
        is_no_sooner(rule, setting, stricter, value, fingers, now)
      }

      verdict = resume(tuned(rule, setting, value), fingers, verdict.at)
    }

    verdicts.push(verdict)
  }

  verdicts
}

fn resume(rule: Rule, fingers: [Finger], from: Int) -> Verdict {
  proved require fingers.is_sorted_by(finger => finger.lands_at())
  proved require is_open_until(rule, fingers, from)
  claim result == recognize(rule, fingers)
  claim terminates

  var now = from
  loop {
    // Nothing was found in the part that's skipped, so what's found here is the first finding.
    invariant is_open_until(rule, fingers, now)
    decreases latest_verdict - now

    if examine(rule, fingers, now) is some(finding) { return Verdict { at: now, finding } }
    now += 1
  }
}

// A failure lets go of the gestures that wait for it, so it mustn't come too soon. By the time that
// a gesture fails, nothing that the fingers could go on to do would complete it.
pub proof fn never_fails_too_soon(rule: Rule, fingers: [Finger], other: [Finger], at: Int) {
  require fingers.is_sorted_by(finger => finger.lands_at()) and not fingers.is_empty()
  require other.is_sorted_by(finger => finger.lands_at())

  spec verdict = recognize(rule, fingers)
  claim if verdict.finding is :failed(_) and begin_alike(fingers, other, verdict.at) {
    not completes(rule, other, at)
  }

  if begin_alike(fingers, other, verdict.at) and completes(rule, other, at) {
    now = min(at, verdict.at)
    is_never_missed(rule, other, at, now)
    sees_no_future(rule, fingers, other, now, verdict.at)
  }
}

// A tap that lands too far from the one before has failed the gesture by that millisecond.
pub proof fn fails_as_a_distant_tap_lands(tap: Tap, fingers: [Finger], position: Int) {
  require fingers.is_sorted_by(finger => finger.lands_at())
  require 1 <= position < min(tap.count, fingers.size)
  require not land_within(tap.apart, fingers[position - 1], fingers[position])

  spec verdict = recognize(:tap(tap), fingers)
  claim verdict.finding is :failed(_) and verdict.at <= fingers[position].lands_at()

  prove examine(:tap(tap), fingers, fingers[position].lands_at()) is some(:failed(_))
}

// Returns none while the gesture is still possible. It assumes that it was so until now.
fn examine(rule: Rule, fingers: [Finger], now: Int) -> Finding? {
  proved require fingers.size > 0 and fingers[0].lands_at() <= now <= latest_verdict

  match rule {
    :tap(tap) => examine_tap(tap, fingers, now)
    :hold(hold) => examine_hold(hold, fingers, now)
    :swipe(swipe) => examine_swipe(swipe, fingers, now)
    :scroll(scroll) => examine_scroll(scroll, fingers[0], now)
    :pinch(pinch) => examine_pinch(pinch, fingers, now)
  }
}

// Whether the next finger has landed, and did so while the first was still down.
fn has_company(fingers: [Finger], now: Int) -> Bool {
  second = fingers.get(1) else return false
  second.lands_at() <= now and second.lands_at() < fingers[0].lifts_at()
}

fn examine_tap(tap: Tap, fingers: [Finger], now: Int) -> Finding? {
  proved require fingers.size > 0 and fingers[0].lands_at() <= now <= latest_verdict
  claim never panics

  for index in 0..tap.count {
    if index == fingers.size or now < fingers[index].lands_at() {
      pause = now - fingers[index - 1].lifts_at()
      return if pause >= tap.gap { :failed(:no_next_tap) } else { none }
    }

    finger = fingers[index]
    if now > finger.lifts_at() { continue }
    if index > 0 and is_too_far(tap, fingers[index - 1], finger) { return :failed(:too_far_apart) }
    if has_company(fingers[index..], now) { return :failed(:second_finger) }
    if measure.distance(finger, now) > F64(tap.slop) { return :failed(:strayed) }
    if now - finger.lands_at() > tap.longest { return :failed(:pressed_too_long) }
    if finger.is_down(now) { return none }
  }

  :matched
}

fn is_too_far(tap: Tap, previous: Finger, finger: Finger) -> Bool {
  tap.apart is some(limit) and measure.separation(previous, finger) > F64(limit)
}

fn examine_hold(hold: Hold, fingers: [Finger], now: Int) -> Finding? {
  finger = fingers[0]
  if has_company(fingers, now) { return :failed(:second_finger) }
  if measure.distance(finger, now) > F64(hold.slop) { return :failed(:strayed) }
  if now - finger.lands_at() >= hold.wait { return :matched }
  unless_down(finger, now)
}

// A swipe's direction is judged once, when it has gone far enough.
fn examine_swipe(swipe: Swipe, fingers: [Finger], now: Int) -> Finding? {
  finger = fingers[0]
  if has_company(fingers, now) { return :failed(:second_finger) }
  if now - finger.lands_at() > swipe.longest { return :failed(:too_slow) }
  if measure.distance(finger, now) < F64(swipe.distance) { return unless_down(finger, now) }
  is_on_course = measure.angle(finger, now, swipe.heading) <= F64(swipe.angle)
  if is_on_course { :matched } else { :failed(:off_course) }
}

// A scroll follows its first finger, and doesn't mind any others.
fn examine_scroll(scroll: Scroll, finger: Finger, now: Int) -> Finding? {
  if measure.distance(finger, now, axis: scroll.axis) >= F64(scroll.distance) { return :matched }
  unless_down(finger, now)
}

fn examine_pinch(pinch: Pinch, fingers: [Finger], now: Int) -> Finding? {
  first = fingers[0]
  if not has_company(fingers, now) {
    return if first.is_down(now) { none } else { :failed(:no_second_finger) }
  }

  second = fingers[1]
  if measure.spread_change(first, second, now) >= F64(pinch.distance) { return :matched }
  unless_down(first, now) else unless_down(second, now)
}

fn unless_down(finger: Finger, now: Int) -> Finding? {
  if finger.is_down(now) { none } else { :failed(:lifted_early) }
}

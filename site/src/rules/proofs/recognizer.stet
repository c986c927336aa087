// Why the recognizers agree with the definitions.
part of recognizer

// Whether nothing has been found before `now`.
spec fn is_open_until(rule: Rule, fingers: [Finger], now: Int) -> Bool {
  fingers.size > 0
    and fingers[0].lands_at() <= now <= latest_verdict
    and every earlier in fingers[0].lands_at()..now { examine(rule, fingers, earlier) is none }
}

// A gesture that's completed isn't given up on the way, and is found on time.
proof fn is_never_missed(rule: Rule, fingers: [Finger], at: Int, now: Int) {
  require fingers.is_sorted_by(finger => finger.lands_at())
  require completes(rule, fingers, at) and fingers[0].lands_at() <= now <= at
  claim examine(rule, fingers, now) == if now == at { some(:matched) } else { none } by {
    cases rule
  }
}

// A gesture that matches has been completed.
proof fn is_never_mistaken(rule: Rule, fingers: [Finger], now: Int) {
  require fingers.is_sorted_by(finger => finger.lands_at())
  require is_open_until(rule, fingers, now) and examine(rule, fingers, now) == some(:matched)
  claim completes(rule, fingers, now)

  if rule is :tap(tap) { tap_is_never_mistaken(tap, fingers, now) }
}

spec fn has_lifted(fingers: [Finger], count: Int, now: Int) -> Bool {
  count <= fingers.size and every i in 0..count { fingers[i].lifts_at() <= now }
}

// Once the taps before it have lifted, it's this one that is looked at.
proof fn tap_is_watched(tap: Tap, fingers: [Finger], index: Int, now: Int) {
  require 0 <= index < tap.count <= fingers.size and has_lifted(fingers, index, now)
  require fingers[0].lands_at() <= now <= latest_verdict
  require examine_tap(tap, fingers, now) is not some(:failed(_))
  claim if now < fingers[index].lands_at() { now - fingers[index - 1].lifts_at() < tap.gap }
  claim if fingers[index].lands_at() <= now <= fingers[index].lifts_at() {
    definitions.is_alone(fingers, index, now)
      and not (measure.distance(fingers[index], now) > F64(tap.slop))
      and now - fingers[index].lands_at() <= tap.longest
      and (index == 0 or land_within(tap.apart, fingers[index - 1], fingers[index]))
  }
}

// The first `count` taps are good ones, and each has lifted before the next.
proof fn taps_were_good(tap: Tap, fingers: [Finger], count: Int, now: Int) {
  require 0 <= count <= tap.count and has_lifted(fingers, tap.count, now)
  require fingers.is_sorted_by(finger => finger.lands_at()) and now <= latest_verdict
  require every time in fingers[0].lands_at()..=now {
    examine_tap(tap, fingers, time) is not some(:failed(_))
  }

  claim every i in 0..count { definitions.is_good_tap(tap, fingers, i) }
  claim if count > 0 { has_lifted(fingers, count, fingers[count - 1].lifts_at()) }

  if count == 0 { return }
  last = count - 1
  finger = fingers[last]
  taps_were_good(tap, fingers, last, now)
  prove every time in finger.lands_at()..=finger.lifts_at() {
    not (measure.distance(finger, time) > F64(tap.slop))
  } by {
    tap_is_watched(tap, fingers, last, time)
  }

  tap_is_watched(tap, fingers, last, finger.lifts_at())
  if last > 0 and fingers[last - 1].lifts_at() < finger.lands_at() {
    tap_is_watched(tap, fingers, last, finger.lands_at() - 1)
  }
}

proof fn tap_is_never_mistaken(tap: Tap, fingers: [Finger], now: Int) {
  require fingers.is_sorted_by(finger => finger.lands_at())
  require is_open_until(:tap(tap), fingers, now)
    and examine_tap(tap, fingers, now) == some(:matched)
  claim definitions.completes_tap(tap, fingers, now)

  taps_were_good(tap, fingers, tap.count, now)
}

spec fn is_first_finding(rule: Rule, fingers: [Finger], verdict: Verdict) -> Bool {
  is_open_until(rule, fingers, verdict.at) and examine(rule, fingers, verdict.at) == verdict.finding
}

// What's found in a millisecond depends only on what the fingers have done by then.
proof fn sees_no_future(rule: Rule, fingers: [Finger], other: [Finger], now: Int, until: Int) {
  require fingers.size > 0 and other.size > 0 and begin_alike(fingers, other, until)
  require fingers[0].lands_at() <= now <= until <= latest_verdict
  claim examine(rule, fingers, now) == examine(rule, other, now) by { cases rule }
}

// Raising a threshold never brings a finding where there was none.
proof fn is_no_sooner(
  rule: Rule,
  setting: Setting,
  low: Int,
  high: Int,
  fingers: [Finger],
  now: Int,
) {
  require setting is not :count and setting.least <= low <= high <= setting.highest()
  require fingers.size > 0 and fingers[0].lands_at() <= now <= latest_verdict
  require examine(tuned(rule, setting, low), fingers, now) is none
  claim examine(tuned(rule, setting, high), fingers, now) is none by {
    cases rule
    cases setting
  }
}

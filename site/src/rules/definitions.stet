// What it means for fingers to make each gesture. The recognizers are proved to match exactly when
// these say so. They look at the whole touch at once, where a recognizer steps through it.
//
// `fingers` are those on the gesture's control, in the order that they land.
import ./gesture { Hold, Pinch, Points, Rule, Scroll, Separation, Swipe, Tap }
import ./measure
import ./touch { Finger, Ms }

// Whether the fingers complete this gesture in the millisecond `at`.
pub spec fn completes(rule: Rule, fingers: [Finger], at: Int) -> Bool {
  fingers.size > 0 and match rule {
    :tap(tap) => completes_tap(tap, fingers, at)
    :hold(hold) => completes_hold(hold, fingers, at)
    :swipe(swipe) => completes_swipe(swipe, fingers, at)
    :scroll(scroll) => completes_scroll(scroll, fingers[0], at)
    :pinch(pinch) => completes_pinch(pinch, fingers, at)
  }
}

spec fn stays_within(slop: Points, finger: Finger, until: Ms) -> Bool {
  every now in finger.lands_at()..=until { not (measure.distance(finger, now) > F64(slop)) }
}

// Whether no other finger has joined the one at this position, by `until`.
pub spec fn is_alone(fingers: [Finger], position: Int, until: Int) -> Bool {
  require 0 <= position < fingers.size

  if fingers.get(position + 1) is some(next) {
    next.lands_at() > until or next.lands_at() >= fingers[position].lifts_at()
  }
}

pub spec fn completes_tap(tap: Tap, fingers: [Finger], at: Int) -> Bool {
  fingers.size >= tap.count
    and at == fingers[tap.count - 1].lifts_at()
    and every i in 0..tap.count { is_good_tap(tap, fingers, i) }
}

pub spec fn is_good_tap(tap: Tap, fingers: [Finger], position: Int) -> Bool {
  require 0 <= position < fingers.size

  finger = fingers[position]
  finger.lifts_at() - finger.lands_at() <= tap.longest
    and stays_within(tap.slop, finger, finger.lifts_at())
    and is_alone(fingers, position, finger.lifts_at())
    and (position == 0 or finger.lands_at() - fingers[position - 1].lifts_at() <= tap.gap)
    and (position == 0 or land_within(tap.apart, fingers[position - 1], finger))
}

pub spec fn land_within(apart: Separation?, first: Finger, second: Finger) -> Bool {
  if apart is some(limit) { not (measure.separation(first, second) > F64(limit)) }
}

spec fn completes_hold(hold: Hold, fingers: [Finger], at: Int) -> Bool {
  require fingers.size > 0

  finger = fingers[0]
  at == finger.lands_at() + hold.wait
    and at <= finger.lifts_at()
    and stays_within(hold.slop, finger, at)
    and is_alone(fingers, 0, at)
}

spec fn completes_swipe(swipe: Swipe, fingers: [Finger], at: Int) -> Bool {
  require fingers.size > 0

  finger = fingers[0]
  finger.lands_at() <= at <= min(finger.lifts_at(), finger.lands_at() + swipe.longest)
    and is_alone(fingers, 0, at)
    and measure.angle(finger, at, swipe.heading) <= F64(swipe.angle)
    and every now in finger.lands_at()..=at {
      (measure.distance(finger, now) < F64(swipe.distance)) == (now < at)
    }
}

spec fn completes_scroll(scroll: Scroll, finger: Finger, at: Int) -> Bool {
  finger.lands_at() <= at <= finger.lifts_at() and every now in finger.lands_at()..=at {
    (measure.distance(finger, now, axis: scroll.axis) >= F64(scroll.distance)) == (now == at)
  }
}

spec fn completes_pinch(pinch: Pinch, fingers: [Finger], at: Int) -> Bool {
  [first, second, ..] = fingers else return false
  second.lands_at() < first.lifts_at()
    and second.lands_at() <= at <= min(first.lifts_at(), second.lifts_at())
    and every now in second.lands_at()..=at {
      (measure.spread_change(first, second, now) >= F64(pinch.distance)) == (now == at)
    }
}

// Whether nobody could tell two touches apart by the end of the millisecond `until`.
pub spec fn begin_alike(these: [Finger], those: [Finger], until: Int) -> Bool {
  every i in 0..max(these.size, those.size) {
    if has_landed(these, i, until) or has_landed(those, i, until) {
      i < these.size and i < those.size and move_alike(these[i], those[i], until)
    }
  }
}

spec fn has_landed(fingers: [Finger], position: Int, until: Int) -> Bool {
  fingers.get(position) is some(finger) and finger.lands_at() <= until
}

spec fn move_alike(a: Finger, b: Finger, until: Int) -> Bool {
  a.keyframes[0] == b.keyframes[0]
    and min(a.lifts_at(), until + 1) == min(b.lifts_at(), until + 1)
    and every now in 0..=until { identical(a.place_at(now), b.place_at(now)) }
}

import sim
import ./helpers { any_touch, between }
import ./nudge_names { describe_all }
import ./touch { finger }

const first = finger([(20, 100, 100), (120, 200, 100)])
const second = finger([(60, 50, 300), (220, 50, 400)])
const both = Touch { fingers: [first, second] }

fn after(knob: Knob, amount: Int) -> List<Finger>? { nudged(both, Nudge { knob, amount })?.fingers }

test "a nudge of nothing changes nothing" {
  for knob in all_knobs(both) { expect after(knob, 0) == [first, second] }
  expect all_knobs(both).size == 5 + 1 + 4 * 3
}

test "each path turns and stretches around its own landing" {
  expect after(:turn, 30)
    == [finger([(20, 100, 100), (120, 187, 150)]), finger([(60, 50, 300), (220, 0, 387)])]
  expect after(:stretch, -25)
    == [finger([(20, 100, 100), (120, 175, 100)]), finger([(60, 50, 300), (220, 50, 375)])]
}

test "a shift moves every finger" {
  expect after(:shift_x, 7)
    == [finger([(20, 107, 100), (120, 207, 100)]), finger([(60, 57, 300), (220, 57, 400)])]
  expect after(:shift_y, -7)
    == [finger([(20, 100, 93), (120, 200, 93)]), finger([(60, 50, 293), (220, 50, 393)])]
}

test "the pace is counted from the first landing" {
  expect after(:pace, 50)
    == [finger([(20, 100, 100), (170, 200, 100)]), finger([(80, 50, 300), (320, 50, 400)])]
}

test "a finger can be made to land before the timeline starts" {
  expect after(:delay(1), 15) == [first, second.delayed(15)]
  expect after(:delay(1), -70) == [first.delayed(10), second.delayed(-60)]
}

test "a finger can be made to lift after the timeline ends" {
  expect after(:delay(1), 3800) == [first.delayed(-20), second.delayed(3780)]
}

test "one keyframe moves by itself" {
  lift = Spot { finger: 1, keyframe: 1 }
  expect after(:keyframe_time(lift), -9) == [first, finger([(60, 50, 300), (211, 50, 400)])]
  expect after(:keyframe_x(lift), 3) == [first, finger([(60, 50, 300), (220, 53, 400)])]
  expect after(:keyframe_y(lift), 3) == [first, finger([(60, 50, 300), (220, 50, 403)])]
}

test "a nudge that breaks the touch gives none" {
  expect after(:keyframe_time(Spot { finger: 0, keyframe: 0 }), 100) is none
  expect after(:keyframe_time(Spot { finger: 0, keyframe: 1 }), -121) is none
  expect after(:delay(1), 3801) is none
}

// Where and when a keyframe should be, before it's rounded and kept on the screen.
fn model_keyframe(touch: Touch, nudge: Nudge, spot: Spot) -> (F64, F64, F64) {
  keyframes = touch.fingers[spot.finger].keyframes
  (own, landing, amount) = (keyframes[spot.keyframe], keyframes[0], F64(nudge.amount))
  (at, x, y) = (F64(own.at), F64(own.x), F64(own.y))
  (across, down) = (F64(own.x - landing.x), F64(own.y - landing.y))
  start = F64(touch.fingers.map(it => it.keyframes[0].at).min() else 0)
  match nudge.knob {
    :turn => {
      (length, bearing) = (across.hypot(down), down.atan2(across) + amount.to_radians())
      (at, x - across + length * bearing.cos(), y - down + length * bearing.sin())
    }
    :pace => (at + (at - start) * amount / 100.0, x, y)
    :stretch => (at, x + across * amount / 100.0, y + down * amount / 100.0)
    :shift_x => (at, x + amount, y)
    :shift_y => (at, x, y + amount)
    :delay(finger) => (if finger == spot.finger { at + amount } else { at }, x, y)
    :keyframe_time(it) => (if it == spot { at + amount } else { at }, x, y)
    :keyframe_x(it) => (at, if it == spot { x + amount } else { x }, y)
    :keyframe_y(it) => (at, x, if it == spot { y + amount } else { y })
  }
}

fn rounds(exact: F64, whole: Int) -> Bool { (exact - F64(whole)).abs() <= 0.50001 }

fn any_nudge(touch: Touch) -> Nudge {
  knob = sim.one_of(if Sim.below(2) == 0 { broad_knobs(touch) } else { all_knobs(touch) })
  Nudge { knob, amount: between(-knob.reach, knob.reach) }
}

// The search's claims hold whatever a nudge does, even if every nudge is refused.
test "any nudge does what it says, and is refused only if it breaks the touch" (_run: u16) {
  touch = any_touch()
  nudge = any_nudge(touch)
  wanted = List.filled_by(touch.fingers.size, position => {
    List.filled_by(touch.fingers[position].keyframes.size, keyframe => {
      model_keyframe(touch, nudge, Spot { finger: position, keyframe })
    })
  })

  times = wanted.map(path => path.map(it => it.0.round().to_int_clamped()))
  (start, end) =
    (times.map(it => it[0]).min() else 0, times.map(it => it[it.size - 1]).max() else 0)
  slide = if start < 0 { -start } else { min(0, last_ms - end) }
  fits = end - start <= last_ms and times.all(it => every i in 1..it.size { it[i - 1] < it[i] })
  found = nudged(touch, nudge)
  expect (found is not none) == fits
  fingers = found?.fingers else return
  expect fingers.map(it => it.keyframes.size) == times.map(it => it.size)
  for position, path in fingers {
    for index, keyframe in path.keyframes {
      (_, x, y) = wanted[position][index]
      expect keyframe.at == times[position][index] + slide
      expect rounds(x.clamp(0.0, 360.0), keyframe.x) and rounds(y.clamp(0.0, 640.0), keyframe.y)
    }
  }
}

// A keyframe that's just half a point over the edge may be rounded either way.
fn expect_a_true_title(title: Str, before: Touch, nudge: Nudge) {
  var overshoot = 0.0
  for position, path in before.fingers {
    for keyframe in 0..path.keyframes.size {
      (_, x, y) = model_keyframe(before, nudge, Spot { finger: position, keyframe })
      for beyond in [-x, x - 360.0, -y, y - 640.0] { overshoot = max(overshoot, beyond) }
    }
  }

  expect if title.contains("edge") { overshoot > 0.49999 } else { overshoot < 0.50001 }
}

test "a title mentions the edge just when a keyframe would have left the screen" (_run: u16) {
  touch = any_touch()
  (one, other) = (any_nudge(touch), any_nudge(touch))
  halfway = nudged(touch, one) else return
  titles = describe_all([one, other], touch).split(';').list()
  expect_a_true_title(titles[0], touch, one)
  expect_a_true_title(titles[1], halfway, other)
}

fn slid_to(touch: Touch, start: Int) -> Touch {
  Touch { fingers: touch.fingers.map(finger => finger.delayed(start - touch.starts_at())) }
}

test "a nudge does the same wherever the touch is on the timeline" (_run: u16) {
  early = slid_to(any_touch(), 0)
  moved = slid_to(early, between(0, last_ms - early.ends_at()))
  nudge = any_nudge(early)
  expect nudged(moved, nudge).map(it => slid_to(it, 0))
    == nudged(early, nudge).map(it => slid_to(it, 0))
}

import ./examples { Example }
import ./nudge { Spot, all_knobs }
import ./touch { finger }
import ./wiring { without_gestures }

fn summary(trial: Trial, knob: Knob) -> List<(Int, Outcome)> {
  misses_along(trial, knob).map(miss => (miss.nudge.amount, miss.outcome))
}

// The second tap lands 238 ms after the first lifts, and has 250.
test "a second tap that's 13 ms later leaves a single tap" {
  expect summary(Example.gallery.trial, :delay(1)) == [(13, [4])]
  expect summary(Example.gallery.trial, :keyframe_time(Spot { finger: 0, keyframe: 1 }))
    == [(-13, [4])]
  expect summary(Example.gallery.trial, :turn) == []
}

test "a later second tap is a near miss even if it lifts at the very end of the timeline" {
  gallery = Example.gallery.trial
  touch = Touch { fingers: gallery.touch.fingers.map(it => it.delayed(3570)) }
  expect touch.ends_at() == 4000 and summary(Trial { ..gallery, touch }, :delay(1)) == [(13, [4])]
}

test "the gallery's near misses are the same with no limit on its taps' distance" {
  var unlimited = Example.gallery.trial
  if edit unlimited.scene.gestures[0].rule is :tap(tap) { tap.apart = none }
  expect unlimited != Example.gallery.trial
  expect Findings(unlimited).misses == Findings(Example.gallery.trial).misses
}

// The Reply button covers 28 up to 112 across.
test "a miss is found on each side, at the first step that crosses the line" {
  touch = Touch { fingers: [finger([(0, 100, 350), (80, 100, 350)])] }
  trial = Trial { ..Example.inbox.trial, touch }
  expect summary(trial, :shift_x) == [(12, [6])]
  expect summary(trial, :shift_y) == [(-19, [6]), (18, [6])]
}

test "a miss at the very end of a knob's reach is found, and one beyond it isn't" {
  (x, expected) = each((82, 1), (81, 0))
  touch = Touch { fingers: [finger([(0, x, 350), (80, x, 350)])] }
  expect summary(Trial { ..Example.inbox.trial, touch }, :shift_x).size == expected
}

test "the nearest miss comes first, and none is listed twice" {
  trial = Example.inbox.trial
  found = all_knobs(trial.touch).flat_map(knob => misses_along(trial, knob))
  listed = ranked(found + found)
  expect listed.size == found.size and listed.is_sorted_by(miss => miss.nudge.share_of_reach())
  expect listed.all(miss => miss.outcome == [5])
}

test "closeness goes by the nearest miss" {
  touch = Example.inbox.trial.touch
  rated = [7, -8, 25, 26].map(amount => {
    near = NearMiss { nudge: Nudge { knob: :pace, amount }, touch, outcome: [] }
    closeness([NearMiss { ..near, nudge: Nudge { knob: :turn, amount: 30 } }, near])
  })

  expect rated == [:knife_edge, :narrow, :narrow, :comfortable]
  expect closeness([]) == :clear
}

// 19 ms and 61 ms are 15.8% and 50.8% of the reach.
test "a share of the reach isn't rounded down" {
  touch = Example.inbox.trial.touch
  rated = [18, 19, 60, 61].map(amount => {
    closeness([NearMiss { nudge: Nudge { knob: :delay(1), amount }, touch, outcome: [] }])
  })

  expect rated == [:knife_edge, :narrow, :narrow, :comfortable]
}

// 13 ms is 10.8% of its reach, and 3° is 10%.
test "misses that are less than a percent apart are still in order" {
  (one, other) = (Example.inbox.trial.touch, Example.feed.trial.touch)
  later = NearMiss { nudge: Nudge { knob: :delay(1), amount: 13 }, touch: one, outcome: [] }
  turned = NearMiss { nudge: Nudge { knob: :turn, amount: 3 }, touch: other, outcome: [] }
  expect ranked([later, turned]) == [turned, later]
}

// The tap is spoiled by both of the others, and no one keyframe can get out of the way.
test "the first of three fingers is delayed too" {
  resting = finger([(200, 200, 300), (201, 200, 300), (600, 200, 300)])
  tapping = finger([(200, 200, 300), (219, 200, 300), (220, 200, 300)])
  only_tap = without_gestures(Example.inbox.trial.scene, [4, 5, 7, 8])
  trial = Trial { scene: only_tap, touch: Touch { fingers: [tapping, resting, resting] } }
  expect Findings(trial).misses.map(miss => (miss.nudge, miss.outcome))
    == [(Nudge { knob: :delay(0), amount: -20 }, [6])]
}

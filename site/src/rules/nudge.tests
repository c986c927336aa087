import ./touch { finger }

const first = finger([(20, 100, 100), (120, 200, 100)])
const second = finger([(60, 50, 300), (220, 50, 400)])
const both = Touch { fingers: [first, second] }

fn after(knob: Knob, amount: Int) -> List<Finger>? { nudged(both, Nudge { knob, amount })?.fingers }

test "a nudge of nothing changes nothing" {
  for knob in all_knobs(both) { expect after(knob, 0) == [first, second] }
  expect all_knobs(both).size == 5 + 1 + 4 * 3
}

test "each path turns and stretches around its own landing" {
  expect after(:turn, 30)
    == [finger([(20, 100, 100), (120, 187, 150)]), finger([(60, 50, 300), (220, 0, 387)])]
  expect after(:stretch, -25)
    == [finger([(20, 100, 100), (120, 175, 100)]), finger([(60, 50, 300), (220, 50, 375)])]
}

test "a shift moves every finger" {
  expect after(:shift_x, 7)
    == [finger([(20, 107, 100), (120, 207, 100)]), finger([(60, 57, 300), (220, 57, 400)])]
  expect after(:shift_y, -7)
    == [finger([(20, 100, 93), (120, 200, 93)]), finger([(60, 50, 293), (220, 50, 393)])]
}

test "the pace is counted from the first landing" {
  expect after(:pace, 50)
    == [finger([(20, 100, 100), (170, 200, 100)]), finger([(80, 50, 300), (320, 50, 400)])]
}

test "a finger can be made to land before the timeline starts" {
  expect after(:delay(1), 15) == [first, second.delayed(15)]
  expect after(:delay(1), -70) == [first.delayed(10), second.delayed(-60)]
}

test "one keyframe moves by itself" {
  lift = Spot { finger: 1, keyframe: 1 }
  expect after(:keyframe_time(lift), -9) == [first, finger([(60, 50, 300), (211, 50, 400)])]
  expect after(:keyframe_x(lift), 3) == [first, finger([(60, 50, 300), (220, 53, 400)])]
  expect after(:keyframe_y(lift), 3) == [first, finger([(60, 50, 300), (220, 50, 403)])]
}

test "a nudge that breaks the touch gives none" {
  expect after(:keyframe_time(Spot { finger: 0, keyframe: 0 }), 100) is none
  expect after(:keyframe_time(Spot { finger: 0, keyframe: 1 }), -121) is none
  expect after(:delay(1), 3781) is none
}

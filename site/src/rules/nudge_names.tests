import ./examples { Example }
import ./touch { finger }

fn both_ways(knob: Knob) -> List<Text> {
  [-4, 4].map(amount => describe(Nudge { knob, amount }, Example.feed.trial.touch))
}

test "each nudge is named for what it does" {
  expect both_ways(:turn) == ["Paths turned 4° anticlockwise", "Paths turned 4° clockwise"]
  expect both_ways(:pace) == ["Touch takes 4% less time", "Touch takes 4% more time"]
  expect both_ways(:stretch) == ["Paths 4% shorter", "Paths 4% longer"]
  expect both_ways(:shift_x) == ["Whole touch 4 pt to the left", "Whole touch 4 pt to the right"]
  expect both_ways(:shift_y) == ["Whole touch 4 pt higher", "Whole touch 4 pt lower"]
  expect both_ways(:delay(1)) == ["Finger 2 comes 4 ms earlier", "Finger 2 comes 4 ms later"]
  expect both_ways(:keyframe_time(Spot { finger: 0, keyframe: 2 }))
    == ["Finger 1 lifts 4 ms earlier", "Finger 1 lifts 4 ms later"]
  expect both_ways(:keyframe_x(Spot { finger: 1, keyframe: 0 }))
    == ["Finger 2 lands 4 pt to the left", "Finger 2 lands 4 pt to the right"]
  expect both_ways(:keyframe_y(Spot { finger: 1, keyframe: 1 }))
    == ["Finger 2's keyframe 2 is 4 pt higher", "Finger 2's keyframe 2 is 4 pt lower"]
}

// The lift can't go any further left, so it only rises, and the path gets steeper.
test "a nudge that the screen's edge cuts short says so" {
  touch = Touch { fingers: [finger([(40, 200, 340), (240, 0, 255)])] }
  expect describe(Nudge { knob: :stretch, amount: 12 }, touch)
    == "Path 12% longer (stopped by the screen's edge)"
  expect describe(Nudge { knob: :stretch, amount: -12 }, touch) == "Path 12% shorter"
}

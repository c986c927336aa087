import ./touch { finger }

fn sample(time: Int, x: Int, y: Int) -> Sample {
  Sample { time: F64(time), place: Point { x: F64(x), y: F64(y) } }
}

test "a pause and a corner become keyframes, and the rest is dropped" {
  stroke = List.filled_by(31, i => {
    sample(9000 + i * 10, 50 + (i - 10).clamp(0, 10) * 8, 50 + max(i - 20, 0) * 8)
  })

  expect touch_from([stroke])?.fingers
    == [finger([(40, 50, 50), (140, 50, 50), (240, 130, 50), (340, 130, 130)])]
}

test "a click with no length is a press of a millisecond" {
  expect touch_from([[sample(5, 9, 9), sample(5, 9, 9)]])?.fingers
    == [finger([(40, 9, 9), (41, 9, 9)])]
  expect touch_from([]) is none
}

test "what's past the end of the timeline is cut off" {
  long = [sample(0, 9, 9), sample(3000, 9, 9), sample(9000, 99, 9)].list()
  expect touch_from([long, [sample(8000, 9, 9)]])?.fingers == [finger([(40, 9, 9), (4000, 9, 9)])]
}

test "any scribble makes a touch that starts where it did" (moves: List<(u8, i16, i16)>) {
  var stroke: List<Sample> = [sample(0, 7, 7)], time = 0
  for (pause, x, y) in moves {
    time += pause
    stroke.push(sample(time, x, y))
  }

  expect touch_from([stroke])?.fingers[0].keyframes[0] == Keyframe { at: 40, x: 7, y: 7 }
}

import ./examples { Example }
import ./helpers { between }
import ./touch { finger }

fn sample(time: Int, x: Int, y: Int) -> Sample {
  Sample { time: F64(time), place: Point { x: F64(x), y: F64(y) } }
}

fn touch_from(strokes: [List<Sample>]) -> Touch? { Recording.of(strokes)?.kept }

test "a pause and a corner become keyframes, and the rest is dropped" {
  stroke = List.filled_by(31, i => {
    sample(9000 + i * 10, 50 + (i - 10).clamp(0, 10) * 8, 50 + max(i - 20, 0) * 8)
  })

  expect touch_from([stroke])?.fingers
    == [finger([(40, 50, 50), (140, 50, 50), (240, 130, 50), (340, 130, 130)])]
}

test "a click with no length is a press of a millisecond" {
  expect touch_from([[sample(5, 9, 9), sample(5, 9, 9)]])?.fingers
    == [finger([(40, 9, 9), (41, 9, 9)])]
  expect touch_from([]) is none
}

test "what's past the end of the timeline is cut off" {
  long = [sample(0, 9, 9), sample(3000, 9, 9), sample(9000, 99, 9)].list()
  expect touch_from([long, [sample(8000, 9, 9)]])?.fingers == [finger([(40, 9, 9), (4000, 9, 9)])]
}

test "any scribble makes a touch that starts where it did" (moves: List<(u8, i16, i16)>) {
  var stroke: List<Sample> = [sample(0, 7, 7)], time = 0
  for (pause, x, y) in moves {
    time += pause
    stroke.push(sample(time, x, y))
  }

  expect touch_from([stroke])?.fingers[0].keyframes[0] == Keyframe { at: 40, x: 7, y: 7 }
}

type Pause = Int where 51 <= it <= 700

// A pointer that isn't moving sends nothing.
test "a finger stays where it was last seen, until just before it's seen again" (
  moves: [(Pause, u8, u8); 5],
) {
  var stroke: List<Sample> = [sample(0, 7, 7)], times: List<Int> = [0]
  for i, (pause, x, y) in moves {
    times.push(times[i] + pause)
    stroke.push(sample(times[i + 1], x, y))
  }

  recorded = touch_from([stroke])?.fingers[0] else panic("there's a stroke")
  for i in 0..moves.size {
    for time in times[i]..=times[i + 1] - 20 {
      expect recorded.place_at(40 + time).distance_to(stroke[i].place) <= 1.5
    }
  }
}

// The winners that the page gives for what was performed.
fn reported_winners(scene: Scene, strokes: [List<Sample>]) -> Outcome? {
  recording = try Recording.of(strokes)
  recording.lost_winners(scene) else outcome(scene, recording.kept)
}

test "however long a touch takes and whatever follows, its winner is reported" (_run: u16) {
  // Each of these settles the inbox: a swipe, a scroll or a hold on the card, or a late scroll.
  (y, rest, across, down, winner) = [
    (300, between(0, 200), -30, 0, 4),
    (300, between(0, 200), 0, 30, 5),
    (300, between(600, 6000), 30, 0, 7),
    (500, between(0, 6000), 0, -30, 5),
  ][between(0, 3)]

  var stroke: List<Sample> = [sample(0, 200, y)], time = rest + 40
  stroke.extend([sample(rest, 200, y), sample(time, 200 + across, y + down)])
  for _ in 0..between(0, 40) {
    time += between(1, 200)
    stroke.push(sample(time, between(0, 360), between(0, 640)))
  }

  expect reported_winners(Example.inbox.trial.scene, [stroke]) == [winner]
}

import json

const corner = finger([(100, 10, 20), (200, 110, 20), (400, 110, 220)])

fn times(of: Finger) -> List<Int> { of.keyframes.map(keyframe => keyframe.at) }

test "a finger moves steadily between its keyframes, and rests beyond them" {
  expect corner.place_at(0) == Point { x: 10.0, y: 20.0 }
  expect corner.place_at(125) == Point { x: 35.0, y: 20.0 }
  expect corner.place_at(200) == Point { x: 110.0, y: 20.0 }
  expect corner.travel_at(350) == Point { x: 100.0, y: 150.0 }
  expect corner.place_at(900) == Point { x: 110.0, y: 220.0 }
}

test "a finger moves steadily even with more keyframes than the timeline has room for" {
  zigzag = finger(List.filled_by(500, i => (100 + i * 20, i % 2 * 100, i)))
  expect [0, 100, 9095, 9100, 10080, 20000].map(now => zigzag.place_at(now).y)
    == [0.0, 0.0, 449.75, 450.0, 499.0, 499.0]
}

test "a finger is down from when it lands until just before it lifts" {
  expect [99, 100, 399, 400].map(now => corner.is_down(now)) == [false, true, true, false]
}

test "a keyframe stops short of its neighbors and the ends of the timeline" {
  expect times(corner.retimed(1, 250)) == [100, 250, 400]
  expect times(corner.retimed(1, 0)) == [100, 101, 400]
  expect times(corner.retimed(1, 400)) == [100, 399, 400]
  expect times(corner.retimed(0, -5)) == [0, 200, 400]
  expect times(corner.retimed(2, 9999)) == [100, 200, 4000]
}

test "a keyframe stays on the screen" {
  moved = corner.placed(1, Point { x: 999.0, y: -3.0 })
  expect moved.keyframes[1] == Keyframe { at: 200, x: 360, y: 0 }
}

test "a delayed finger keeps its length" {
  expect times(corner.delayed(30)) == [130, 230, 430]
  expect times(corner.delayed(-500)) == [0, 100, 300]
  expect times(corner.delayed(9999)) == [3700, 3800, 4000]
}

test "a new keyframe lies on the path" {
  expect corner.with_keyframe(300)
    == finger([(100, 10, 20), (200, 110, 20), (300, 110, 120), (400, 110, 220)])
  expect corner.with_keyframe(50)
    == finger([(50, 10, 20), (100, 10, 20), (200, 110, 20), (400, 110, 220)])
  expect corner.with_keyframe(200) is none
  expect finger(List.filled_by(12, i => (i, 0, 0))).with_keyframe(50) is none
}

test "a finger always has a landing and a lift" {
  straight = finger([(100, 10, 20), (400, 110, 220)])
  expect corner.without_keyframe(1) == straight
  expect straight.without_keyframe(0) is none
}

test "a touch runs from the first landing to the last lift" {
  touch = Touch { fingers: [corner, finger([(40, 0, 0), (90, 0, 0)])] }
  expect (touch.starts_at(), touch.ends_at()) == (40, 400)
}

test "keyframes that are out of order can't be read" {
  text = json.encode(Touch { fingers: [corner] })
  expect json.try_decode<Touch>(text) == Touch { fingers: [corner] }
  expect json.try_decode<Touch>(text.replace("200", "400")) is none
}

// The recognizers and their definitions both rely on these readings, so no proof would notice a
// slip in one.
import ./helpers { any_finger, between }
import ./touch { finger }

const slant = finger([(100, 200, 200), (200, 170, 240), (400, 200, 200)])

test "a distance is from the landing, and not along the path" {
  expect [0, 100, 150, 200, 300, 400, 900].map(now => distance(slant, now))
    == [0.0, 0.0, 25.0, 50.0, 25.0, 0.0, 0.0]
  expect Axis.all.map(axis => distance(slant, 200, axis: axis)) == [40.0, 30.0, 50.0]
}

// It goes 30 to the left and 40 down.
test "an angle is from the heading" {
  expect Heading.all.map(heading => angle(slant, 200, heading))
    == [53.1, 53.1, 126.9, 36.9, 143.1, 36.9]
  expect angle(slant, 100, :left) == 0.0
}

test "a reading goes to the nearest tenth" {
  creeping = finger([(0, 0, 0), (100, 1, 0)])
  expect [4, 6, 94, 96].map(now => distance(creeping, now)) == [0.0, 0.1, 0.9, 1.0]
}

// Where a finger is, as the average of two keyframes that's weighted by time.
fn model_place(of: Finger, time: Int) -> (F64, F64) {
  now = time.clamp(of.keyframes[0].at, of.keyframes[of.keyframes.size - 1].at)
  var to = 1
  while of.keyframes[to].at < now { to += 1 }
  (a, b) = (of.keyframes[to - 1], of.keyframes[to])
  (early, late) = (b.at - now, now - a.at)
  (
    F64(a.x * early + b.x * late) / F64(early + late),
    F64(a.y * early + b.y * late) / F64(early + late),
  )
}

fn model_gap(a: (F64, F64), b: (F64, F64)) -> F64 { (a.0 - b.0).hypot(a.1 - b.1) }
fn rounds(exact: F64, reading: F64) -> Bool { (exact - reading).abs() <= 0.05001 }

test "the readings agree with a model, on any path" (_run: u16) {
  first = any_finger(between(0, 4000))
  second = any_finger(first.lands_at() + between(0, 200))
  now = between(first.lands_at() - 5, first.lifts_at() + 5)
  (from, to) = (model_place(first, 0), model_place(first, now))
  length = model_gap(from, to)
  expect rounds(length, distance(first, now))
  expect rounds((to.0 - from.0).abs(), distance(first, now, axis: :sideways))
  expect rounds((to.1 - from.1).abs(), distance(first, now, axis: :vertical))

  expect rounds(model_gap(from, model_place(second, 0)), separation(first, second))

  at_first = model_gap(model_place(first, second.lands_at()), model_place(second, 0))
  expect rounds(
    (model_gap(to, model_place(second, now)) - at_first).abs(),
    spread_change(first, second, now),
  )

  if length == 0.0 { return }
  (right, down) = ((to.0 - from.0) / length, (to.1 - from.1) / length)
  for heading in Heading.all {
    cosine = match heading {
      :right => right
      :left => -right
      :sideways => right.abs()
      :down => down
      :up => -down
      :vertical => down.abs()
    }

    expect rounds(cosine.clamp(-1.0, 1.0).acos().to_degrees(), angle(first, now, heading))
  }
}

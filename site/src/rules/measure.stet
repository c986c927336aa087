// What the recognizers measure. Each reading is rounded to a tenth, so the number that the page
// shows is the very one that was compared with a threshold.
import ./gesture { Axis, Heading }
import ./touch { Finger, Point }

fn to_tenth(reading: F64) -> F64 { (reading * 10.0).round() / 10.0 }

// How far a finger is from where it landed, counting only what's along the axis.
pub fn distance(finger: Finger, now: Int, axis: Axis = :free) -> F64 {
  travel = finger.travel_at(now)
  to_tenth(match axis {
    :vertical => travel.y.abs()
    :sideways => travel.x.abs()
    :free => travel.length()
  })
}

// The angle in degrees between a heading and the line from where a finger landed to where it is.
pub fn angle(finger: Finger, now: Int, heading: Heading) -> F64 {
  travel = finger.travel_at(now)
  if travel.length() == 0.0 { return 0.0 }
  (along, across) = split(travel, heading)
  to_tenth(across.abs().atan2(along).to_degrees())
}

table split(travel: Point, heading: Heading) -> (F64, F64) {
  _ | :sideways => (travel.x.abs(), travel.y)
  _ | :left     => (-travel.x, travel.y)
  _ | :right    => (travel.x, travel.y)
  _ | :vertical => (travel.y.abs(), travel.x)
  _ | :up       => (-travel.y, travel.x)
  _ | :down     => (travel.y, travel.x)
}

// How far apart two fingers land.
pub fn separation(first: Finger, second: Finger) -> F64 {
  to_tenth(first.landing().distance_to(second.landing()))
}

pub fn spread(first: Finger, second: Finger, now: Int) -> F64 {
  first.place_at(now).distance_to(second.place_at(now))
}

// How much nearer or farther apart two fingers are than when the second landed.
pub fn spread_change(first: Finger, second: Finger, now: Int) -> F64 {
  to_tenth((spread(first, second, now) - spread(first, second, second.lands_at())).abs())
}

// A touch is a few fingers, and a finger is a list of keyframes. Places are in points from the top
// left corner of the phone's screen, and times are in milliseconds.
import json { Json }

pub const screen_width = 360
pub const screen_height = 640

// What the timeline has room for. A touch that someone performs may have more of each.
pub const last_ms = 4000
pub const max_fingers = 3
pub const max_keyframes = 12

// This is over eleven days, and is only here to keep sums of times from overflowing.
pub const max_ms = 1_000_000_000

pub type Ms = Int where 0 <= it <= max_ms
pub type X = Int where 0 <= it <= screen_width
pub type Y = Int where 0 <= it <= screen_height

pub data Point { x: F64, y: F64 }

pub fn Point.plus(self, other: Point) -> Point { Point { x: @x + other.x, y: @y + other.y } }
pub fn Point.minus(self, other: Point) -> Point { Point { x: @x - other.x, y: @y - other.y } }
pub fn Point.length(self) -> F64 { (@x * @x + @y * @y).sqrt() }
pub fn Point.distance_to(self, other: Point) -> F64 { @minus(other).length() }

// The point that's `share` of the way from this one to `other`.
pub fn Point.toward(self, other: Point, share: F64) -> Point {
  Point { x: @x + (other.x - @x) * share, y: @y + (other.y - @y) * share }
}

// Whether the nearest whole point is one where a keyframe can be.
pub fn Point.is_on_screen(self) -> Bool {
  0.0 <= @x.round() <= F64(screen_width) and 0.0 <= @y.round() <= F64(screen_height)
}

pub data Keyframe { at: Ms, x: X, y: Y }

// A keyframe at the whole point on the screen that's nearest to `place`.
pub fn Keyframe.near(at: Ms, place: Point) -> Keyframe {
  Keyframe {
    at,
    x: place.x.round().to_int_clamped(0, screen_width),
    y: place.y.round().to_int_clamped(0, screen_height),
  }
}

pub fn Keyframe.place(self) -> Point { Point { x: F64(@x), y: F64(@y) } }

// A finger lands at its first keyframe and lifts at its last. Between two keyframes it moves in a
// straight line at a steady speed.
pub data Finger { keyframes: List<Keyframe> } where is_path(keyframes)

pub fn is_path(keyframes: [Keyframe]) -> Bool {
  keyframes.size >= 2 and every i in 1..keyframes.size { keyframes[i - 1].at < keyframes[i].at }
}

pub fn Finger.lands_at(self) -> Ms { @keyframes[0].at }
pub fn Finger.lifts_at(self) -> Ms { @keyframes[@keyframes.size - 1].at }
pub fn Finger.landing(self) -> Point { @keyframes[0].place() }
pub fn Finger.is_down(self, now: Int) -> Bool { @lands_at() <= now < @lifts_at() }

// Before the finger lands and after it lifts, this is the nearer end of its path.
pub fn Finger.place_at(self, now: Int) -> Point {
  // A scan is quicker for a few keyframes, but a performed touch can have thousands.
  next = if @keyframes.size <= max_keyframes {
    @keyframes.find_where(keyframe => keyframe.at > now) else @keyframes.size
  } else {
    @keyframes.partition_point(keyframe => keyframe.at <= now)
  }

  if next == @keyframes.size { return @keyframes[next - 1].place() }
  if next == 0 { return @landing() }

  from = @keyframes[next - 1]
  to = @keyframes[next]
  from.place().toward(to.place(), F64(now - from.at) / F64(to.at - from.at))
}

// How far the finger is from where it landed, across and down.
pub fn Finger.travel_at(self, now: Int) -> Point { @place_at(now).minus(@landing()) }

// Moves a keyframe as close to `at` as it can go without meeting its neighbors.
pub fn Finger.retimed(self, index: Int, at: Int) -> Finger {
  earliest = if index == 0 { 0 } else { @keyframes[index - 1].at + 1 }
  latest = if @keyframes.get(index + 1) is some(next) { next.at - 1 } else { last_ms }
  var keyframes = @keyframes
  keyframes[index].at = at.clamp(earliest, latest)
  Finger { keyframes }
}

pub fn Finger.placed(self, index: Int, place: Point) -> Finger {
  var keyframes = @keyframes
  keyframes[index] = Keyframe.near(keyframes[index].at, place)
  Finger { keyframes }
}

// Slides the whole contact along the timeline, and stops at either end of it.
pub fn Finger.delayed(self, wanted: Int) -> Finger {
  delay = wanted.clamp(-@lands_at(), last_ms - @lifts_at())
  Finger { keyframes: @keyframes.map(keyframe => Keyframe { ..keyframe, at: keyframe.at + delay }) }
}

// Slides the whole path, and stops when any of it reaches the screen's edge.
pub fn Finger.slid(self, across: Int, down: Int) -> Finger {
  var x = across, y = down
  for keyframe in @keyframes {
    x = x.clamp(-keyframe.x, screen_width - keyframe.x)
    y = y.clamp(-keyframe.y, screen_height - keyframe.y)
  }

  Finger { keyframes: @keyframes.map(it => Keyframe { ..it, x: it.x + x, y: it.y + y }) }
}

// Adds a keyframe where the finger already is at that time. Returns none if there's one there, or
// no room for another.
pub fn Finger.with_keyframe(self, at: Ms) -> Finger? {
  if @keyframes.size == max_keyframes or @keyframes.any(keyframe => keyframe.at == at) {
    return none
  }

  var keyframes = @keyframes
  keyframes.insert(keyframes.count(other => other.at < at), Keyframe.near(at, @place_at(at)))
  Finger { keyframes }
}

// Returns none if only the landing and the lift are left.
pub fn Finger.without_keyframe(self, index: Int) -> Finger? {
  if @keyframes.size == 2 { return none }
  var keyframes = @keyframes
  _ = keyframes.remove(index)
  Finger { keyframes }
}

pub data Touch { fingers: List<Finger> } where fingers.size >= 1
pub Touch is Json

pub fn Touch.fits_the_timeline(self) -> Bool {
  @fingers.size <= max_fingers and @fingers.all(finger => {
    finger.keyframes.size <= max_keyframes and finger.keyframes.all(it => it.at <= last_ms)
  })
}

// The fingers in the order that they land. A tie goes to the one that's listed first.
pub fn Touch.in_landing_order(self) -> List<Finger> {
  claim is_permutation(result, @fingers)
  claim result.is_sorted_by(finger => finger.keyframes[0].at)

  @fingers.sorted_by(finger => finger.lands_at())
}

pub fn Touch.starts_at(self) -> Ms { @in_landing_order()[0].lands_at() }

pub fn Touch.ends_at(self) -> Ms {
  @fingers.map(finger => finger.lifts_at()).max() else panic("a touch has a finger")
}

// The new finger lands beside the last one, and stays still until the touch is over.
pub fn Touch.with_another_finger(self, wanted: Int) -> Touch {
  shortest_press = 80
  lands_at = wanted.clamp(0, last_ms - shortest_press)
  lifts_at = max(lands_at + shortest_press, @ends_at())
  place = @fingers[@fingers.size - 1].landing().plus(Point { x: -40.0, y: 30.0 })
  added = Finger { keyframes: [Keyframe.near(lands_at, place), Keyframe.near(lifts_at, place)] }
  Touch { fingers: @fingers + [added] }
}

pub fn Touch.without_finger(self, position: Int) -> Touch {
  Touch { fingers: @fingers[..position].list() + @fingers[position + 1..] }
}

// A short way to write a finger, with a time, an x and a y for each keyframe.
pub fn finger(keyframes: [(Int, Int, Int)]) -> Finger {
  Finger { keyframes: keyframes.map(((at, x, y)) => Keyframe { at, x, y }) }
}

// Small changes to a touch's timing and positions.
import ./touch { Finger, Keyframe, Point, Touch, is_path, last_ms }

// One keyframe of a touch, by the finger's position and then its own.
pub data Spot { finger: Int, keyframe: Int }

// One way in which a touch can be varied. `reach` is the largest change that still counts as
// nearby.
pub table Knob        | unit: Str | reach: Int {
  turn                | "°"       | 30
  pace                | "%"       | 50
  stretch             | "%"       | 50
  shift_x             | " pt"     | 30
  shift_y             | " pt"     | 30
  delay(finger: Int)  | " ms"     | 120
  keyframe_time(Spot) | " ms"     | 120
  keyframe_x(Spot)    | " pt"     | 20
  keyframe_y(Spot)    | " pt"     | 20
}

pub type Amount = Int where -last_ms <= it <= last_ms
pub data Nudge { knob: Knob, amount: Amount }

// Every knob's reach divides this, so a share of it is never rounded.
pub const whole_reach = 600

// How much of its knob's reach a nudge takes, which lets degrees be compared with milliseconds.
pub fn Nudge.share_of_reach(self) -> Int {
  claim result * @knob.reach == @amount.abs() * whole_reach

  @amount.abs() * (whole_reach / @knob.reach)
}

// The knobs that move whole fingers. Delaying an only finger would change nothing, and delaying
// the first of two is the same as hurrying the second.
pub fn broad_knobs(touch: Touch) -> List<Knob> {
  claim are_knobs_before(result, touch, 0, 0)

  var knobs: List<Knob> = [:turn, :pace, :stretch, :shift_x, :shift_y]
  first = if touch.fingers.size <= 2 { 1 } else { 0 }
  for finger in first..touch.fingers.size {
    invariant every knob: Knob {
      knobs.has(knob) == match knob {
        :delay(earlier) => first <= earlier < finger
        :keyframe_time(_) | :keyframe_x(_) | :keyframe_y(_) => false
        else => true
      }
    }

    knobs.push(:delay(finger))
  }

  knobs
}

// Whether a touch has this knob to turn.
pub spec fn has_knob(touch: Touch, knob: Knob) -> Bool {
  match knob {
    :delay(finger) => 0 <= finger < touch.fingers.size and (finger > 0 or touch.fingers.size > 2)
    :keyframe_time(spot) | :keyframe_x(spot) | :keyframe_y(spot) =>
      touch.fingers.get(spot.finger) is some(finger) and 0 <= spot.keyframe < finger.keyframes.size
    else => true
  }
}

pub fn all_knobs(touch: Touch) -> List<Knob> {
  claim every knob: Knob { result.has(knob) == has_knob(touch, knob) }

  var knobs = broad_knobs(touch)
  for position, finger in touch.fingers {
    for keyframe in 0..finger.keyframes.size {
      invariant are_knobs_before(knobs, touch, position, keyframe)

      spot = Spot { finger: position, keyframe }
      knobs.extend([:keyframe_time(spot), :keyframe_x(spot), :keyframe_y(spot)])
    }
  }

  knobs
}

spec fn are_knobs_before(knobs: [Knob], touch: Touch, finger: Int, keyframe: Int) -> Bool {
  every knob: Knob {
    knobs.has(knob)
      == (has_knob(touch, knob) and match knob {
        :keyframe_time(spot) | :keyframe_x(spot) | :keyframe_y(spot) =>
          spot.finger < finger or (spot.finger == finger and spot.keyframe < keyframe)
        else => true
      })
  }
}

// Returns none if keyframes would meet or change places, or the touch would be longer than the
// timeline. One that would run off either end is slid back as a whole, which can't change who wins.
pub fn nudged(touch: Touch, nudge: Nudge) -> Touch? {
  claim if touch.fits_the_timeline() and result is some(moved) { moved.fits_the_timeline() }
  claim terminates
  claim never panics

  start = touch.starts_at()
  var lead_in = 0, overrun = 0
  for position, finger in touch.fingers {
    first = Spot { finger: position, keyframe: 0 }
    last = Spot { finger: position, keyframe: finger.keyframes.size - 1 }
    lead_in = max(lead_in, -nudge.time_of(first, finger.lands_at(), start))
    overrun = max(overrun, nudge.time_of(last, finger.lifts_at(), start) - last_ms)
  }

  var fingers = List<Finger>()
  for position, finger in touch.fingers {
    var keyframes = List<Keyframe>()
    for index, keyframe in finger.keyframes {
      spot = Spot { finger: position, keyframe: index }
      at = nudge.time_of(spot, keyframe.at, start) + lead_in - overrun
      if at < 0 or at > last_ms { return none }
      keyframes.push(Keyframe.near(at, nudge.place_of(spot, keyframe.place(), finger.landing())))
    }

    if not is_path(keyframes) { return none }
    fingers.push(Finger { keyframes })
  }

  Touch { fingers }
}

// Whether the screen's edge stops a keyframe short of where the nudge would put it.
pub fn Nudge.meets_edge(self, touch: Touch) -> Bool {
  for position, finger in touch.fingers {
    for index, keyframe in finger.keyframes {
      spot = Spot { finger: position, keyframe: index }
      if not @place_of(spot, keyframe.place(), finger.landing()).is_on_screen() { return true }
    }
  }

  false
}

fn Nudge.time_of(self, spot: Spot, at: Int, start: Int) -> Int {
  match @knob {
    :pace => start + ((at - start) * (100 + @amount) + 50) / 100
    :delay(finger) if finger == spot.finger => at + @amount
    :keyframe_time(moved) if moved == spot => at + @amount
    else => at
  }
}

// A path is turned or stretched around the place where its finger lands.
fn Nudge.place_of(self, spot: Spot, place: Point, landing: Point) -> Point {
  amount = F64(@amount)
  match @knob {
    :turn => turned(place, landing, amount.to_radians())
    :stretch => landing.toward(place, 1.0 + amount / 100.0)
    :shift_x => Point { ..place, x: place.x + amount }
    :shift_y => Point { ..place, y: place.y + amount }
    :keyframe_x(moved) if moved == spot => Point { ..place, x: place.x + amount }
    :keyframe_y(moved) if moved == spot => Point { ..place, y: place.y + amount }
    else => place
  }
}

// A positive angle is clockwise, since y grows downward.
fn turned(place: Point, center: Point, radians: F64) -> Point {
  arm = place.minus(center)
  Point {
    x: center.x + arm.x * radians.cos() - arm.y * radians.sin(),
    y: center.y + arm.x * radians.sin() + arm.y * radians.cos(),
  }
}

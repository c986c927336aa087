// Puts nudges into words.
import ./nudge { Knob, Nudge, Spot, nudged }
import ./touch { Touch }

// Such as "Path turned 4° clockwise".
pub fn describe(nudge: Nudge, touch: Touch) -> Text {
  (lower, higher) = ends(nudge.knob)
  way = if nudge.amount < 0 { lower } else { higher }
  caveat = if nudge.meets_edge(touch) { " (stopped by the screen's edge)" } else { "" }
  "{subject(nudge.knob, touch)} {nudge.amount.abs()}{nudge.knob.unit} {way}{caveat}"
}

// Each nudge is made on the touch that the one before it leaves, so only the last may be refused.
pub fn describe_all(nudges: [Nudge], touch: Touch) -> Text {
  first = nudges.first() else return ""
  if nudges.size == 1 { return describe(first, touch) }
  next = nudged(touch, first) else panic("the nudge leaves a touch")
  "{describe(first, touch)}; {describe_all(nudges[1..], next).lower_ascii()}"
}

pub fn knob_name(knob: Knob) -> Text {
  match knob {
    :turn => "Angle"
    :pace => "Pace"
    :stretch => "Length"
    :shift_x | :keyframe_x(_) => "Left or right"
    :shift_y | :keyframe_y(_) => "Up or down"
    :delay(finger) => "Finger {finger + 1}'s delay"
    :keyframe_time(_) => "Timing"
  }
}

// The words for a negative amount and for a positive one.
pub table ends(knob: Knob) -> (Str, Str) {
  :turn                          => ("anticlockwise", "clockwise")
  :pace                          => ("less time", "more time")
  :stretch                       => ("shorter", "longer")
  :shift_x or :keyframe_x(_)     => ("to the left", "to the right")
  :shift_y or :keyframe_y(_)     => ("higher", "lower")
  :delay(_) or :keyframe_time(_) => ("earlier", "later")
}

fn subject(knob: Knob, touch: Touch) -> Text {
  paths = if touch.fingers.size == 1 { "Path" } else { "Paths" }
  match knob {
    :turn => "{paths} turned"
    :pace => "Touch takes"
    :stretch => paths
    :shift_x | :shift_y => "Whole touch"
    :delay(finger) => "Finger {finger + 1} comes"
    :keyframe_time(spot) | :keyframe_x(spot) | :keyframe_y(spot) => keyframe_subject(spot, touch)
  }
}

fn keyframe_subject(spot: Spot, touch: Touch) -> Text {
  finger = "Finger {spot.finger + 1}"
  if spot.keyframe == 0 { return "{finger} lands" }
  if spot.keyframe == touch.fingers[spot.finger].keyframes.size - 1 { return "{finger} lifts" }
  "{finger}'s keyframe {spot.keyframe + 1} is"
}

// The five kinds of gesture, and the thresholds that an engineer can set on each.
import json { Json }

// Every control and gesture in a scene has its own.
pub type Id = Int where 0 <= it <= 1_000_000_000

pub type Points = Int where 1 <= it <= 120
pub type Wait = Int where 20 <= it <= 1000
pub type Degrees = Int where 1 <= it <= 89
pub type Separation = Int where 1 <= it <= 400
pub type TapCount = Int where 1 <= it <= 3

pub table Heading | label: Str   | axis: Axis {
  sideways        | "sideways"   | :sideways
  left            | "left"       | :sideways
  right           | "right"      | :sideways
  vertical        | "up or down" | :vertical
  up              | "up"         | :vertical
  down            | "down"       | :vertical
}

pub table Axis | label: Str {
  vertical     | "up or down"
  sideways     | "sideways"
  free         | "in any direction"
}

pub data Tap {
  count: TapCount = 1,
  slop: Points = 10,
  longest: Wait = 300,
  gap: Wait = 250,
  // How far a tap may land from the one before. A stored tap that doesn't say has no limit, so a
  // new one starts from `usual_tap`.
  apart: Separation? = none,
}

pub const usual_tap = Tap { apart: 100 }

pub data Hold { wait: Wait = 500, slop: Points = 10 }
pub data Scroll { axis: Axis = :vertical, distance: Points = 10 }
pub data Pinch { distance: Points = 12 }

pub data Swipe {
  heading: Heading = :sideways,
  distance: Points = 24,
  angle: Degrees = 35,
  longest: Wait = 400,
}

pub type Rule = tap(Tap) | hold(Hold) | swipe(Swipe) | scroll(Scroll) | pinch(Pinch)
pub Rule is Json { tag = :member("type") }

pub const default_rules: List<Rule> = [
  :tap(usual_tap),
  :hold(Hold {}),
  :swipe(Swipe {}),
  :scroll(Scroll {}),
  :pinch(Pinch {}),
]

pub table Rule.name(self) -> Str {
  :tap(Tap { count: 1, .. }) => "tap"
  :tap(Tap { count: 2, .. }) => "double tap"
  :tap(_)                    => "triple tap"
  :hold(_)                   => "hold"
  :swipe(_)                  => "swipe"
  :scroll(_)                 => "scroll"
  :pinch(_)                  => "pinch"
}

pub data Gesture {
  key id: Id,
  control: Id,
  rule: Rule,
  // The gestures that have to fail before this one may fire.
  waits_for: List<Id> = [],
  // The gestures that may win the same touch. It's enough for one of a pair to name the other.
  runs_with: List<Id> = [],
  // A deleted gesture's id is used again, so this tells a new one from any that had its id. The
  // examples' gestures have none, and nor do those in older stored work.
  serial: Int? = none,
}

pub fn can_run_together(a: Gesture, b: Gesture) -> Bool {
  a.runs_with.has(b.id) or b.runs_with.has(a.id)
}

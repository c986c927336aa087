// Lists a rule's numbers in one way, so that one form can edit any gesture.
import ./gesture { Rule, Tap }

// The ranges are those of the types in gesture.stet.
pub table Setting | label: Str       | unit: Str | least: Int | most: Int {
  count           | "Taps"           | ""        | 1          | 3
  slop            | "May stray"      | "pt"      | 1          | 120
  press           | "Longest press"  | "ms"      | 20         | 1000
  gap             | "Longest gap"    | "ms"      | 20         | 1000
  apart           | "Farthest apart" | "pt"      | 1          | 400
  wait            | "Hold for"       | "ms"      | 20         | 1000
  distance        | "Starts after"   | "pt"      | 1          | 120
  angle           | "Widest angle"   | "°"       | 1          | 89
  time            | "Time limit"     | "ms"      | 20         | 1000
}

// The number is none where there's no limit.
pub fn thresholds(rule: Rule) -> List<(Setting, Int?)> {
  match rule {
    :tap(it) if it.count == 1 => [(:count, it.count), (:slop, it.slop), (:press, it.longest)]
    :tap(it) => [
      (:count, it.count),
      (:slop, it.slop),
      (:press, it.longest),
      (:gap, it.gap),
      (:apart, it.apart),
    ]
    :hold(it) => [(:wait, it.wait), (:slop, it.slop)]
    :swipe(it) => [(:distance, it.distance), (:angle, it.angle), (:time, it.longest)]
    :scroll(it) => [(:distance, it.distance)]
    :pinch(it) => [(:distance, it.distance)]
  }
}

// A number that's out of range is brought to the nearer end of it.
pub fn adjusted(take rule: Rule, setting: Setting, wanted: Int) -> Rule {
  value = wanted.clamp(setting.least, setting.most)
  match edit rule {
    :tap(tap) => match setting {
      :count => tap.count = value
      :slop => tap.slop = value
      :press => tap.longest = value
      :gap => tap.gap = value
      :apart => tap.apart = value
      else => {}
    }
    :hold(hold) => match setting {
      :wait => hold.wait = value
      :slop => hold.slop = value
      else => {}
    }
    :swipe(swipe) => match setting {
      :distance => swipe.distance = value
      :angle => swipe.angle = value
      :time => swipe.longest = value
      else => {}
    }
    :scroll(scroll) => if setting is :distance { scroll.distance = value }
    :pinch(pinch) => if setting is :distance { pinch.distance = value }
  }

  rule
}

// Where values are tried or compared, this stands for "No limit" on how far apart taps land.
pub const no_limit = 401

pub fn Setting.highest(self) -> Int {
  if self is :apart { no_limit } else { @most }
}

// The thresholds that a fix may change, with their present values.
pub fn tunable(rule: Rule) -> List<(Setting, Int)> {
  thresholds(rule).filter(it => it.0 is not :count).map(it => (it.0, it.1 else no_limit))
}

pub fn tuned(rule: Rule, setting: Setting, value: Int) -> Rule {
  if setting is :apart and value == no_limit and rule is :tap(tap) {
    return :tap(Tap { ..tap, apart: none })
  }

  adjusted(rule, setting, value)
}

// Puts fixes and thresholds' values into words.
import ./change { Change }
import ./ranges { ranges }
import ./scene { Scene }
import ./thresholds { Setting }

pub fn describe(change: Change, scene: Scene) -> Text {
  match change {
    :threshold(id, setting, value) =>
      "{scene.label(id)}’s “{setting.label}” to {in_words([value], setting)}"
    :wait(waiter, other, true) => "{scene.label(waiter)} waits for {scene.label(other)}"
    :wait(waiter, other, false) => "{scene.label(waiter)} stops waiting for {scene.label(other)}"
    :together(a, b, true) => "{scene.label(a)} and {scene.label(b)} may run together"
    :together(a, b, false) => "{scene.label(a)} and {scene.label(b)} stop running together"
  }
}

// Such as "1 to 14, and 45 to 120 pt". The values go from the least.
pub fn in_words(values: [Int], setting: Setting) -> Text {
  numbers = values.filter(value => value <= setting.most)
  if numbers.is_empty() {
    return if values.is_empty() { "" } else { "no limit" }
  }

  parts = ranges(numbers)
    .map(it => if it.first == it.last { "{it.first}" } else { "{it.first} to {it.last}" })
  last = parts.size - 1
  var words = if last == 0 { "" } else { "{parts[..last].join(", ")}, and " }
  words.add("{parts[last]}{if setting is :angle { "" } else { " " }}{setting.unit}")
  if numbers.size < values.size { words.add(" and no limit") }
  words
}

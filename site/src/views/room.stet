// Marks the values of a threshold at which all the cases that count would pass. It goes just under
// that threshold's slider.
import ../rules/fix_names { in_words }
import ../rules/gesture { Id }
import ../rules/ranges { ranges }
import ../rules/thresholds { Setting }
import ../state/fixing

pub view RoomToSpare(gesture: Id, setting: Setting) {
  live found = fixing.room(gesture, setting)

  <div class="room" aria-busy={@found is none}>
    <div class="marks">
      for range in ranges((@found else []).filter(value => value <= setting.most)) key range.first {
        <span
          class="mark"
          style.left="{along(setting, range.first)}%"
          style.right="{100.0 - along(setting, range.last)}%"
        ></span>
      }
    </div>
    <small>
      match @found {
        none => "Looking for values that pass…"
        some(values) if values.is_empty() => "No value passes all cases"
        some(values) => "All cases pass at {in_words(values, setting)}"
      }
    </small>
  </div>
}

fn along(setting: Setting, value: Int) -> F64 {
  F64(value - setting.least) / F64(setting.most - setting.least) * 100.0
}

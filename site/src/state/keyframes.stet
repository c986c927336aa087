// Which keyframe is selected, and the edits that add and remove keyframes and fingers.
import widgets/toasts
import ../rules/handles { Handle }
import ../rules/nudge { Spot }
import ../rules/touch { Finger, last_ms, max_keyframes }
import ./dragging
import ./editor

pub var selected: Spot? = none

pub fn select(spot: Spot?) { @selected = spot }

pub fn set_finger(position: Int, finger: Finger) {
  editor.change(editor.trial.with_finger(position, finger))
}

pub fn add(position: Int, wanted: Int) {
  at = wanted.clamp(0, last_ms)
  finger = editor.touch.fingers[position]
  if finger.with_keyframe(at) is some(longer) {
    set_finger(position, longer)
    select(Spot { finger: position, keyframe: longer.keyframes.count(it => it.at < at) })
  } else if finger.keyframes.size == max_keyframes {
    toasts.show("A finger can have up to {max_keyframes} keyframes.")
  } else {
    toasts.show("There's already a keyframe at {at} ms.")
  }
}

pub fn remove(spot: Spot) {
  shorter = editor.touch.fingers[spot.finger].without_keyframe(spot.keyframe)
    else return toasts.show("A finger needs two keyframes, to land and to lift.")
  set_finger(spot.finger, shorter)
  select(none)
}

// Handles a key that's pressed on either of a keyframe's handles.
pub fn press(handle: Handle, spot: Spot, event: KeyEvent) {
  if event.key is "Delete" | "Backspace" { remove(spot) } else { dragging.step(handle, event) }
}

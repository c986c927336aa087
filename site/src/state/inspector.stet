// What the side panel has open.
import ../rules/gesture { Id }
import ../rules/scene { Control }
import ./editor

pub table Tab | label: Str {
  gestures    | "Gestures"
  touch       | "Touch"
  layout      | "Layout"
}

pub var tab = Tab.gestures

// The scene's first gesture is open until someone picks another, or folds it away.
var picked: Id? = none
var is_folded = false

pub live open_gesture: Id? = if @is_folded {
  none
} else if @picked is some(id) and editor.scene.gesture(id) is not none {
  id
} else {
  editor.scene.gestures.first()?.id
}

var picked_control: Id? = none
pub live control: Control? = editor.scene.controls.first_where(it => it.id == @picked_control)

pub fn pick_control(id: Id?) { @picked_control = id }
pub fn show(tab: Tab) { @tab = tab }

pub fn show_gesture(id: Id) {
  show(:gestures)
  @picked = id
  @is_folded = false
}

pub fn toggle_gesture(id: Id) {
  if @open_gesture == id { @is_folded = true } else { show_gesture(id) }
}

// Edits to a scene's controls. Each `id` has to be that of a control in the scene.
import ./gesture { Id }
import ./scene { Control, Frame, Look, Scene, least_side }
import ./touch { screen_height, screen_width }
import ./wiring { without_gestures }

const whole_screen = Frame { x: 0, y: 0, width: screen_width, height: screen_height }

fn frame_of(scene: Scene, id: Id?) -> Frame {
  scene.controls.first_where(control => control.id == id)?.frame else whole_screen
}

// A control and everything inside it.
fn family(scene: Scene, id: Id) -> List<Id> {
  scene.controls.map(control => control.id).filter(other => scene.lineage(other).has(id))
}

pub fn with_control(scene: Scene, changed: Control) -> Scene {
  Scene {
    ..scene,
    controls: scene.controls.map(it => if it.id == changed.id { changed } else { it }),
  }
}

// What's inside a control goes with it, and they all stop when one reaches the screen's edge.
pub fn slid(scene: Scene, id: Id, across: Int, down: Int) -> Scene {
  moving = family(scene, id)
  var x = across, y = down
  for member in moving {
    frame = frame_of(scene, member)
    x = x.clamp(-frame.x, screen_width - frame.x - frame.width)
    y = y.clamp(-frame.y, screen_height - frame.y - frame.height)
  }

  var controls = scene.controls
  for edit control in controls {
    frame = control.frame
    if moving.has(control.id) {
      control.frame = Frame { ..frame, x: frame.x + x, y: frame.y + y }
    }
  }

  Scene { ..scene, controls }
}

// The top left corner stays where it is.
pub fn grown(scene: Scene, id: Id, wider: Int, taller: Int) -> Scene {
  control = scene.control(id) else panic("no such control")
  frame = control.frame
  width = (frame.width + wider).clamp(least_side, screen_width - frame.x)
  height = (frame.height + taller).clamp(least_side, screen_height - frame.y)
  with_control(scene, Control { ..control, frame: Frame { ..frame, width, height } })
}

// Slides a control as little as brings it inside its parent, or lines up their corners if it's
// larger.
pub fn tucked_in(scene: Scene, id: Id) -> Scene {
  frame = frame_of(scene, id)
  room = frame_of(scene, scene.control(id)?.parent)
  x = max(room.x, min(frame.x, room.x + room.width - frame.width))
  y = max(room.y, min(frame.y, room.y + room.height - frame.height))
  slid(scene, id, x - frame.x, y - frame.y)
}

pub fn sticks_out(scene: Scene, control: Control) -> Bool {
  (frame, room) = (control.frame, frame_of(scene, control.parent))
  frame.x < room.x
    or frame.y < room.y
    or frame.x + frame.width > room.x + room.width
    or frame.y + frame.height > room.y + room.height
}

table usual_size(look: Look) -> (Int, Int) {
  :panel or :list or :map => (336, 496)
  :card                   => (312, 120)
  :photo                  => (280, 240)
  :button                 => (96, 40)
}

// The new control is in the middle of its parent, and has the id that `scene.free_id()` gives.
pub fn with_new_control(scene: Scene, parent: Id?, look: Look) -> Scene {
  room = frame_of(scene, parent)
  (wanted_width, wanted_height) = usual_size(look)
  width = (room.width - 24).clamp(least_side, wanted_width)
  height = (room.height - 24).clamp(least_side, wanted_height)
  frame = Frame.fitted(
    room.x + (room.width - width) / 2,
    room.y + (room.height - height) / 2,
    width,
    height,
  )
  added = Control { id: scene.free_id(), name: free_name(scene, look.label), parent, frame, look }
  Scene { ..scene, controls: scene.controls + [added] }
}

fn free_name(scene: Scene, word: Str) -> Text {
  var name = "{word}", number = 1
  while scene.controls.any(control => control.name == name) {
    number += 1
    name = "{word} {number}"
  }

  name
}

// Everything inside the control goes too, along with their gestures.
pub fn without_control(scene: Scene, id: Id) -> Scene {
  going = family(scene, id)
  orphans = scene.gestures.filter(gesture => going.has(gesture.control)).map(gesture => gesture.id)
  controls = scene.controls.filter(control => not going.has(control.id))
  Scene { ..without_gestures(scene, orphans), controls }
}

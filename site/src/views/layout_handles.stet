// What's drawn over the phone while the layout is being edited.
import ../rules/touch { Point, screen_height, screen_width }
import ../state/dragging
import ../state/editor
import ../state/inspector

pub view LayoutHandles() {
  for control in editor.scene.controls {
    frame = control.frame
    <rect class="bounds" x={frame.x} y={frame.y} width={frame.width} height={frame.height}/>
  }
  <rect
    class="picker"
    width={screen_width}
    height={screen_height}
    on.pointerdown={pick(event)}
    on.pointermove={}
  />
  if inspector.control is some(control) {
    frame = control.frame
    <rect
      class="picked"
      x={frame.x}
      y={frame.y}
      width={frame.width}
      height={frame.height}
      on.pointerdown={dragging.grab(:control(control.id), event)}
      on.pointermove={}
    />
    // The handle keeps clear of the screen's rounded corner.
    <circle
      class="corner"
      cx={min(frame.x + frame.width, screen_width - 14)}
      cy={min(frame.y + frame.height, screen_height - 24)}
      r="9"
      on.pointerdown={dragging.grab(:corner(control.id), event)}
      on.pointermove={}
    />
  }
}

// Picks the control that a finger would touch there, and takes hold of it.
fn pick(event: PointerEvent) {
  scale = F64(screen_width) / event.width
  hit = editor.scene.controls_under(Point { x: event.x * scale, y: event.y * scale }).last()
  inspector.pick_control(hit)
  if hit is some(id) { dragging.grab(:control(id), event) }
}

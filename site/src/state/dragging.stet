// The drag that's under way, on the phone or on the timeline. There's only ever one.
import ../rules/handles { Handle, moved }
import ../rules/replay { Trial }
import ../rules/touch { Point }
import ./editor

data Drag { handle: Handle, pointer: Int, origin: Point, start: Trial }

var drag: Drag? = none
pub live is_under_way = @drag is not none

fn place_of(event: PointerEvent) -> Point { Point { x: event.client_x, y: event.client_y } }

pub fn grab(handle: Handle, event: PointerEvent) {
  if event.button != 0 { return }
  editor.commit()
  @drag = Drag { handle, pointer: event.id, origin: place_of(event), start: editor.steady }
}

// `units` is how many points or milliseconds there are across the handler's element.
pub fn follow(event: PointerEvent, units: Int) {
  held = @drag else return
  if held.pointer != event.id { return }

  // Undo, or another tab, may have changed the trial under the pointer.
  if held.start != editor.steady { return cancel() }

  pixels = place_of(event).minus(held.origin)
  scale = F64(units) / event.width
  editor.sketch(moved(held.start, held.handle, whole(pixels.x * scale), whole(pixels.y * scale)))
}

fn whole(amount: F64) -> Int { amount.round().to_int_clamped(-100_000, 100_000) }

pub fn release(event: PointerEvent) {
  if @drag?.pointer != event.id { return }
  @drag = none
  editor.commit()
}

pub fn cancel() {
  if @drag.take() is not none { editor.drop_draft() }
}

// An arrow key moves a handle by one, or by ten with Shift.
pub fn step(handle: Handle, event: KeyEvent) {
  (across, down) = arrow(event.key) else return
  event.prevent_default()
  size = if event.shift { 10 } else { 1 }
  editor.change(moved(editor.trial, handle, across * size, down * size))
}

pub table arrow(key: Str) -> (Int, Int)? {
  "ArrowLeft"  => (-1, 0)
  "ArrowRight" => (1, 0)
  "ArrowUp"    => (0, -1)
  "ArrowDown"  => (0, 1)
  else         => none
}

import json
import sim
import ./gesture { Swipe, Tap }
import ./helpers { between }

fn control(id: Id, parent: Id?, x: Int, y: Int, side: Int) -> Control {
  Control { id, name: "Box {id}", parent, frame: Frame { x, y, width: side, height: side } }
}

// Box 2 is inside box 1 and sticks out of it. Box 3 covers a corner of box 2.
const boxes = Scene {
  name: "Boxes",
  controls: [control(1, none, 0, 0, 200), control(2, 1, 100, 100, 200), control(3, 1, 90, 90, 30)],
  gestures: [
    Gesture { id: 11, control: 2, rule: :swipe(Swipe {}), waits_for: [12] },
    Gesture { id: 12, control: 2, rule: :swipe(Swipe {}) },
    Gesture { id: 13, control: 1, rule: :tap(Tap { count: 2 }) },
  ],
  includes_edges: true,
}

fn under(x: F64, y: F64, scene: Scene = boxes) -> List<Id> { scene.controls_under(Point { x, y }) }

test "a finger touches a control and all that it's inside" {
  expect under(50.0, 50.0) == [1]
  expect under(150.0, 150.0) == [1, 2]
  expect boxes.lineage(2) == [2, 1]
}

test "the upper sibling hides the lower" {
  expect under(119.0, 119.0) == [1, 3]
  expect under(120.0, 119.0) == [1, 2]
}

test "a control can't be touched outside its parent" {
  expect under(199.0, 150.0) == [1, 2]
  expect under(200.0, 150.0) == []
}

test "gestures with the same name are numbered" {
  expect boxes.gestures.map(gesture => boxes.label(gesture.id))
    == ["Box 2 swipe 1", "Box 2 swipe 2", "Box 1 double tap"]
}

test "a fitted frame is on the screen" {
  expect Frame.fitted(350, -4, 100, 2) == Frame { x: 260, y: 0, width: 100, height: 16 }
  expect Frame.fitted(5, 5, 999, 999) == Frame { x: 0, y: 0, width: 360, height: 640 }
}

test "a scene that doesn't hang together can't be read" {
  text = json.encode(boxes)
  expect json.try_decode<Scene>(text) == boxes

  (good, bad) = each(
    (`"id":13`, `"id":3`),
    (`"parent":1`, `"parent":2`),
    (`"parent":1`, `"parent":9`),
    (`"control":1`, `"control":9`),
    (`"waits_for":[12]`, `"waits_for":[11]`),
    (`"waits_for":[12]`, `"waits_for":[99]`),
  )
  expect text.contains(good) and json.try_decode<Scene>(text.replace(good, bad)) is none
}

// Controls often reach the right or the bottom of the screen, and often stop a point short.
fn any_tile(id: Id) -> Control {
  (x, y) = (between(0, 300), between(0, 600))
  (right, bottom) = (360 - between(0, 2), 640 - between(0, 2))
  parent: Id? = if Sim.below(2) == 0 or id == 0 { none } else { Sim.below(id) }
  Control { id, name: "Tile", parent, frame: Frame { x, y, width: right - x, height: bottom - y } }
}

test "all along the screen's edge, a finger lands as it would a point further in" (_run: u16) {
  var controls = List<Control>()
  for id in 0..between(1, 6) { controls.push(any_tile(id)) }
  scene = Scene { ..boxes, controls, gestures: [] }
  for x in 0..=360 {
    expect under(F64(x), 640.0, scene) == under(F64(x), 639.0, scene)
  }

  for y in 0..=640 {
    expect under(360.0, F64(y), scene) == under(359.0, F64(y), scene)
  }
}

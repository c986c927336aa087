// A scene is what's on the phone: controls inside one another, and the gestures that they listen
// for.
import json { Json }
import ./gesture { Gesture, Id }
import ./touch { Keyframe, Point, X, Y, screen_height, screen_width }

pub const least_side = 16
pub const max_controls = 40
pub const max_gestures = 40

pub data Frame { x: X, y: Y, width: X, height: Y }
  where least_side <= width <= screen_width - x and least_side <= height <= screen_height - y

// The frame of this size, or of the nearest that's allowed, slid as little as keeps it on the
// screen.
pub fn Frame.fitted(x: Int, y: Int, width: Int, height: Int) -> Frame {
  across = width.clamp(least_side, screen_width)
  down = height.clamp(least_side, screen_height)
  Frame {
    x: x.clamp(0, screen_width - across),
    y: y.clamp(0, screen_height - down),
    width: across,
    height: down,
  }
}

// A frame has its top and left edges, and leaves the other two to its neighbors. It has none at the
// screen's edge, so there it can keep them.
fn Frame.contains(self, point: Point, includes_edges: Bool) -> Bool {
  (right, bottom) = (@x + @width, @y + @height)
  F64(@x) <= point.x
    and F64(@y) <= point.y
    and (point.x < F64(right) or (includes_edges and right == screen_width))
    and (point.y < F64(bottom) or (includes_edges and bottom == screen_height))
}

// How a control is drawn. It has no effect on who wins.
pub table Look | label: Str {
  panel        | "Panel"
  list         | "List"
  card         | "Card"
  button       | "Button"
  photo        | "Photo"
  map          | "Map"
}

pub const max_name_size = 60
pub type Name = Text where 1 <= it.size <= max_name_size

// The frame is measured from the screen's corner, and not from the parent's.
pub data Control {
  key id: Id,
  name: Name,
  parent: Id? = none,
  frame: Frame,
  look: Look = :panel,
  // The name that it had before it was first renamed, while it has another.
  former_name: Name? = none,
}

pub fn Control.first_name(self) -> Name { @former_name else @name }

pub fn Control.renamed(self, name: Name) -> Control {
  claim result.name == name and result.first_name() == @first_name()

  first = @first_name()
  Control { ..self, name, former_name: if name == first { none } else { first } }
}

// Of two controls with the same parent, the later is on top.
pub data Scene {
  name: Name,
  controls: List<Control>,
  gestures: List<Gesture>,
  // Whether a control gets a finger on the screen's right or bottom edge. A stored scene that
  // doesn't say is from before they did, and stays so only in a case whose winners may depend on
  // it.
  includes_edges: Bool = false,
} where is_sound(controls, gestures)

pub Scene is Json

pub fn Scene.with_edges(take self) -> Scene { Scene { ..self, includes_edges: true } }

pub proof fn ids_differ(scene: Scene) {
  claim scene.controls.all_distinct(control => control.id)
  claim scene.gestures.all_distinct(gesture => gesture.id)
}

fn is_sound(controls: [Control], gestures: [Gesture]) -> Bool {
  ids = controls.map(control => control.id) + gestures.map(gesture => gesture.id)
  controls.size <= max_controls
    and gestures.size <= max_gestures
    and Set.of(ids).size == ids.size
    and controls.all(control => reaches_screen(controls, control.id))
    and gestures.all(gesture => controls.any(control => control.id == gesture.control))
    and gestures.all(gesture => names_only_others(gesture, gestures))
}

// Whether a chain of parents leads from this control to the screen, without a gap or a circle.
fn reaches_screen(controls: [Control], id: Id) -> Bool {
  var current = id
  for _ in controls {
    control = controls.first_where(other => other.id == current) else return false
    current = control.parent else return true
  }

  false
}

fn names_only_others(gesture: Gesture, gestures: [Gesture]) -> Bool {
  (gesture.waits_for + gesture.runs_with).all(
    id => id != gesture.id and gestures.any(other => other.id == id)
  )
}

pub fn Scene.control(self, id: Id) -> read Control? { @controls.first_where(it => it.id == id) }
pub fn Scene.gesture(self, id: Id) -> read Gesture? { @gestures.first_where(it => it.id == id) }

pub fn Scene.control_of(self, gesture: Id) -> read Control? {
  @control((try @gesture(gesture)).control)
}

pub fn Scene.free_id(self) -> Id {
  var id = 1
  while @control(id) is not none or @gesture(id) is not none { id += 1 }
  id
}

pub fn Scene.children(self, parent: Id?) -> List<Control> {
  @controls.filter(control => control.parent == parent)
}

pub fn Scene.gestures_on(self, control: Id) -> List<Gesture> {
  @gestures.filter(gesture => gesture.control == control)
}

// The controls that a finger landing here would touch, outermost first. As on a real phone, a
// control hides the siblings under it, and can't be touched where it sticks out of its parent.
pub fn Scene.controls_under(self, point: Point) -> List<Id> {
  claim every depth in 0..result.size {
    is_on_top(self, point, result[..depth].last(), result[depth])
  }

  claim every control in @controls { not is_hit(self, control, point, result.last()) }
  claim terminates
  claim never panics

  proof ids_differ(self)
  var path = List<Id>()
  loop {
    invariant every depth in 0..path.size {
      is_on_top(self, point, path[..depth].last(), path[depth])
    }

    // No control is met twice, so the path can't outgrow the scene.
    invariant path.all_distinct(id => id) and path.size <= @controls.size
    decreases @controls.size - path.size

    parent: Id? = path.last()
    hit = @controls.last_where(
      it => it.parent == parent and it.frame.contains(point, @includes_edges)
    ) else break
    path.push(hit.id)
    proof pigeonhole(path, id => id, @controls.map(control => control.id))
  }

  path
}

// The screen has no dead strip. Wherever a keyframe can be put, its finger doesn't stop at the
// parent of a control that runs from there to the screen's right and bottom.
pub proof fn no_finger_slips_off_the_screen(scene: Scene, control: Control, keyframe: Keyframe) {
  spec frame = control.frame

  require scene.includes_edges and scene.controls.has(control)
  require frame.x <= keyframe.x and frame.y <= keyframe.y
  require frame.x + frame.width == screen_width and frame.y + frame.height == screen_height

  claim scene.controls_under(keyframe.place()).last() != control.parent
}

// Whether a control is a child of this parent, and has the point in its frame.
spec fn is_hit(scene: Scene, control: Control, point: Point, parent: Id?) -> Bool {
  Frame { x, y, width, height } = control.frame
  control.parent == parent
    and is_within(scene, point.x, x, x + width, screen_width)
    and is_within(scene, point.y, y, y + height, screen_height)
}

// Along one axis, on which the screen ends at `edge`.
spec fn is_within(scene: Scene, place: F64, from: Int, to: Int, edge: Int) -> Bool {
  if scene.includes_edges and to == edge {
    F64(from) <= place
  } else {
    F64(from) <= place < F64(to)
  }
}

// Whether `id` is the last of this parent's children that are hit.
spec fn is_on_top(scene: Scene, point: Point, parent: Id?, id: Id) -> Bool {
  controls = scene.controls
  any i in 0..controls.size {
    controls[i].id == id
      and is_hit(scene, controls[i], point, parent)
      and every above in i + 1..controls.size { not is_hit(scene, controls[above], point, parent) }
  }
}

// A control and all that it's inside, innermost first.
pub fn Scene.lineage(self, id: Id) -> List<Id> {
  var line: List<Id> = [id]
  while @control(line[line.size - 1])?.parent is some(parent) { line.push(parent) }
  line
}

// A name such as "Card swipe". Gestures that would share one are numbered.
pub fn Scene.label(self, id: Id) -> Text {
  name = @name_of(@gesture(id) else return "A deleted gesture")
  namesakes = @gestures.filter(other => @name_of(other) == name)
  if namesakes.size <= 1 { return name }
  "{name} {(namesakes.find_where(other => other.id == id) else 0) + 1}"
}

fn Scene.name_of(self, gesture: Gesture) -> Text {
  control = @control(gesture.control) else panic("a gesture is on one of its scene's controls")
  "{control.name} {gesture.rule.name()}"
}

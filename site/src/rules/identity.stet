// Knows a gesture again, after any edits to its scene.
import ./gesture { Id }
import ./scene { Name, Scene }

// This is stored with a case, so the words of `Rule.name`, which `kind` has, mustn't change.
pub data Identity { id: Id, serial: Int? = none, kind: Text, control: Name, first_name: Name }

pub fn identify(scene: Scene, id: Id) -> Identity? {
  (gesture, control) = (try scene.gesture(id), try scene.control_of(id))
  Identity {
    id,
    serial: gesture.serial,
    kind: gesture.rule.name(),
    control: control.name,
    first_name: control.first_name(),
  }
}

// Two gestures that have no serial may be unrelated, so their controls have to match by name too.
// Older work may have been renamed with no record of it, and then only the present names can match.
pub fn Identity.matches(self, other: Identity) -> Bool {
  @id == other.id
    and @serial == other.serial
    and @kind == other.kind
    and (@first_name == other.first_name or @control == other.control)
}

pub fn Identity.is_in(self, scene: Scene) -> Bool {
  // A new gesture is never taken for a deleted one whose id it has.
  claim if result {
    any it in scene.gestures { it.id == @id and it.serial == @serial }
  }

  identify(scene, @id) is some(present) and @matches(present)
}

// What it was called at the time, such as "Card swipe".
pub fn Identity.label(self) -> Text { "{@control} {@kind}" }

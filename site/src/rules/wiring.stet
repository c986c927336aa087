// Edits to a scene's gestures, and to how they depend on one another.
import ./gesture { Gesture, Id, Rule, can_run_together }
import ./scene { Scene }

pub fn with_rule(scene: Scene, id: Id, rule: Rule) -> Scene {
  Scene {
    ..scene,
    gestures: scene.gestures.map(it => if it.id == id { Gesture { ..it, rule } } else { it }),
  }
}

pub fn with_waits(scene: Scene, id: Id, waits_for: List<Id>) -> Scene {
  Scene {
    ..scene,
    gestures: scene.gestures.map(it => if it.id == id { Gesture { ..it, waits_for } } else { it }),
  }
}

// The gestures that may run together with this one, whichever of the two says so.
pub fn partners(scene: Scene, gesture: Gesture) -> List<Id> {
  scene.gestures.filter(other => can_run_together(gesture, other)).map(other => other.id)
}

pub fn with_partners(scene: Scene, id: Id, runs_with: List<Id>) -> Scene {
  var gestures = scene.gestures
  for edit gesture in gestures {
    if gesture.id == id {
      gesture.runs_with = runs_with
    } else {
      gesture.runs_with.retain(other => other != id)
    }
  }

  Scene { ..scene, gestures }
}

// The new gesture has the id that `scene.free_id()` gives.
pub fn with_gesture(scene: Scene, control: Id, rule: Rule, serial: Int) -> Scene {
  added = Gesture { id: scene.free_id(), control, rule, serial }
  Scene { ..scene, gestures: scene.gestures + [added] }
}

// Whatever waited for these gestures or ran with them forgets them too.
pub fn without_gestures(scene: Scene, ids: [Id]) -> Scene {
  var gestures = scene.gestures.filter(gesture => not ids.has(gesture.id))
  for edit gesture in gestures {
    gesture.waits_for.retain(other => not ids.has(other))
    gesture.runs_with.retain(other => not ids.has(other))
  }

  Scene { ..scene, gestures }
}

// The single changes to a scene's gestures that are tried as fixes.
import ./gesture { Gesture, Id, can_run_together }
import ./scene { Scene }
import ./thresholds { Setting, tuned }

pub type Change =
  | threshold(gesture: Id, setting: Setting, value: Int)
  | wait(waiter: Id, other: Id, is_added: Bool)
  | together(first: Id, second: Id, is_added: Bool)

pub fn applied(scene: Scene, change: Change) -> Scene {
  Scene { ..scene, gestures: scene.gestures.map(gesture => change.made_to(gesture)) }
}

pub fn Change.made_to(self, gesture: Gesture) -> Gesture {
  match self {
    :threshold(id, setting, value) if gesture.id == id => Gesture {
      ..gesture,
      rule: tuned(gesture.rule, setting, value),
    }
    :wait(waiter, other, is_added) if gesture.id == waiter => Gesture {
      ..gesture,
      waits_for: edited(gesture.waits_for, other, is_added),
    }
    :together(first, second, is_added) if gesture.id == first => Gesture {
      ..gesture,
      runs_with: edited(gesture.runs_with, second, is_added),
    }
    // Either of the two may have named the other.
    :together(first, second, false) if gesture.id == second => Gesture {
      ..gesture,
      runs_with: edited(gesture.runs_with, first, false),
    }
    else => gesture
  }
}

fn edited(ids: [Id], id: Id, is_added: Bool) -> List<Id> {
  if is_added { ids.list() + [id] } else { ids.filter(other => other != id) }
}

// Each wait and then each "may run together" that can be added or removed.
pub fn rewirings(scene: Scene) -> List<Change> {
  var changes = List<Change>()
  for waiter in scene.gestures {
    for other in scene.gestures {
      if waiter.waits_for.has(other.id) {
        changes.push(:wait(waiter.id, other.id, false))
      } else if not along_waits(scene, other.id).has(waiter.id) {
        changes.push(:wait(waiter.id, other.id, true))
      }
    }
  }

  for i, first in scene.gestures {
    for second in scene.gestures[i + 1..] {
      changes.push(:together(first.id, second.id, not can_run_together(first, second)))
    }
  }

  changes
}

// A gesture, those that it waits for, those that they wait for, and so on.
fn along_waits(scene: Scene, start: Id) -> List<Id> {
  var found: List<Id> = [start], done = 0
  while done < found.size {
    if scene.gesture(found[done]) is some(gesture) {
      for other in gesture.waits_for {
        if not found.has(other) { found.push(other) }
      }
    }

    done += 1
  }

  found
}

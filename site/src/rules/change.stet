// The single changes to a scene's gestures that are tried as fixes.
import ./gesture { Gesture, Id, can_run_together }
import ./scene { Scene, ids_differ }
import ./thresholds { Setting, tuned }

part proofs/change

pub type Change =
  | threshold(gesture: Id, setting: Setting, value: Int)
  | wait(waiter: Id, other: Id, is_added: Bool)
  | together(first: Id, second: Id, is_added: Bool)

pub fn applied(scene: Scene, change: Change) -> Scene {
  Scene { ..scene, gestures: scene.gestures.map(gesture => change.made_to(gesture)) }
}

pub fn Change.made_to(self, gesture: Gesture) -> Gesture {
  match self {
    :threshold(id, setting, value) if gesture.id == id => Gesture {
      ..gesture,
      rule: tuned(gesture.rule, setting, value),
    }
    :wait(waiter, other, is_added) if gesture.id == waiter => Gesture {
      ..gesture,
      waits_for: edited(gesture.waits_for, other, is_added),
    }
    :together(first, second, is_added) if gesture.id == first => Gesture {
      ..gesture,
      runs_with: edited(gesture.runs_with, second, is_added),
    }
    // Either of the two may have named the other.
    :together(first, second, false) if gesture.id == second => Gesture {
      ..gesture,
      runs_with: edited(gesture.runs_with, first, false),
    }
    else => gesture
  }
}

fn edited(ids: [Id], id: Id, is_added: Bool) -> List<Id> {
  if is_added { ids.list() + [id] } else { ids.filter(other => other != id) }
}

// Each wait and then each "may run together" that can be added or removed.
pub fn rewirings(scene: Scene) -> List<Change> {
  claim every change in result { is_rewiring(scene, change) }
  claim every change: Change {
    if is_rewiring(scene, change) { result.has(change) }
  }

  all = scene.gestures
  waits = all.flat_map(waiter => all.filter_map(other => flipped_wait(scene, waiter, other)))
  pairs = all.flat_map(first => all.filter_map(second => flipped_pair(first, second)))
  prove every a in all {
    every b in all {
      if flipped_wait(scene, a, b) is some(it) { waits.has(it) }
    }
  }

  prove every a in all {
    every b in all {
      if flipped_pair(a, b) is some(it) { pairs.has(it) }
    }
  }

  waits + pairs
}

fn flipped_wait(scene: Scene, waiter: Gesture, other: Gesture) -> Change? {
  spec is_added = not waiter.waits_for.has(other.id)
  claim result
    == if is_added and leads_to(scene, other.id, waiter.id) {
      none
    } else {
      some(:wait(waiter.id, other.id, is_added))
    }

  if waiter.waits_for.has(other.id) { return :wait(waiter.id, other.id, false) }
  if along_waits(scene, other.id).has(waiter.id) { none } else { :wait(waiter.id, other.id, true) }
}

fn flipped_pair(first: Gesture, second: Gesture) -> Change? {
  if first.id >= second.id { return none }
  :together(first.id, second.id, not can_run_together(first, second))
}

// A gesture, those that it waits for, those that they wait for, and so on.
fn along_waits(scene: Scene, start: Id) -> List<Id> {
  claim every id: Id { result.has(id) == leads_to(scene, start, id) }

  var found: List<Id> = [start], done = 0
  while done < found.size {
    invariant every id in found { leads_within(scene, start, id, done) }
    invariant every id in found[..done] { has_all_awaited(scene, found, id) }

    prove every id in found { leads_within(scene, start, id, done + 1) } by {
      has_time_to_spare(scene, start, id, done)
    }

    if scene.gesture(found[done]) is some(waiter) {
      found.append(waiter.waits_for.filter(other => not found.has(other)))
    }

    done += 1
  }

  prove every id: Id {
    every steps: Size {
      if leads_within(scene, start, id, steps) { found.has(id) }
    }
  } by {
    stays_among(scene, found, start, id, steps)
  }

  found
}

pub spec fn is_rewiring(scene: Scene, change: Change) -> Bool {
  match change {
    :threshold(_, _, _) => false
    :wait(waiter, other, is_added) => any a in scene.gestures {
      any b in scene.gestures {
        a.id == waiter
          and b.id == other
          and is_added != a.waits_for.has(other)
          and not (is_added and leads_to(scene, other, waiter))
      }
    }
    :together(first, second, is_added) => any a in scene.gestures {
      any b in scene.gestures {
        first < second
          and a.id == first
          and b.id == second
          and is_added != (a.runs_with.has(second) or b.runs_with.has(first))
      }
    }
  }
}

// Whether they're the same gesture, or a chain of waits leads from one to the other.
spec fn leads_to(scene: Scene, from: Id, to: Id) -> Bool {
  opaque

  any steps: Size { leads_within(scene, from, to, steps) }
}

spec fn leads_within(scene: Scene, from: Id, to: Id, steps: Int) -> Bool {
  decreases steps

  from == to
    or (steps > 0 and any waiter in scene.gestures {
      waiter.waits_for.has(to) and leads_within(scene, from, waiter.id, steps - 1)
    })
}

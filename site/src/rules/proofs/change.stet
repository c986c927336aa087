// Why following waits finds just the gestures that a chain of them leads to.
part of change

spec fn has_all_awaited(scene: Scene, ids: [Id], id: Id) -> Bool {
  if scene.gesture(id) is some(waiter) {
    every other in waiter.waits_for { ids.has(other) }
  }
}

proof fn has_time_to_spare(scene: Scene, from: Id, to: Id, steps: Size) {
  require leads_within(scene, from, to, steps)
  claim leads_within(scene, from, to, steps + 1)

  if steps > 0 {
    prove every it in scene.gestures {
      if leads_within(scene, from, it.id, steps - 1) { leads_within(scene, from, it.id, steps) }
    } by {
      has_time_to_spare(scene, from, it.id, steps - 1)
    }
  }
}

proof fn stays_among(scene: Scene, ids: [Id], from: Id, to: Id, steps: Size) {
  require ids.has(from) and every id in ids { has_all_awaited(scene, ids, id) }
  claim if leads_within(scene, from, to, steps) { ids.has(to) }

  ids_differ(scene)
  if steps > 0 {
    prove every it in scene.gestures {
      if leads_within(scene, from, it.id, steps - 1) { ids.has(it.id) }
    } by {
      stays_among(scene, ids, from, it.id, steps - 1)
    }
  }
}

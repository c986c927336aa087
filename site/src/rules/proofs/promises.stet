// From positions among a contest's candidates to the gestures of its scene.
part of promises

spec fn is_between(scene: Scene, contest: Contest) -> Bool {
  is_permutation(contest.candidates.map(candidate => candidate.gesture), scene.gestures)
}

proof fn takes_part_once(scene: Scene, contest: Contest, gesture: Gesture) {
  require is_between(scene, contest) and scene.gestures.has(gesture)

  spec own = position(contest, gesture)
  claim 0 <= own < contest.candidates.size and identical(contest.candidates[own].gesture, gesture)
  claim every i, other in contest.candidates { other.gesture.id != gesture.id or i == own }
  claim winners(contest).has(gesture.id) == (contest.fates[own] is :won(_))

  ids_differ(scene)
}

proof fn is_in_scene(scene: Scene, contest: Contest, i: Int) {
  require is_between(scene, contest) and 0 <= i < contest.candidates.size
  claim scene.gestures.has(contest.candidates[i].gesture)
  claim position(contest, contest.candidates[i].gesture) == i

  takes_part_once(scene, contest, contest.candidates[i].gesture)
}

proof fn wait_was_over(scene: Scene, contest: Contest, waiter: Gesture, other: Gesture) {
  require is_between(scene, contest) and scene.gestures.has(waiter) and scene.gestures.has(other)
  require waiter.waits_for.has(other.id)
  claim if fires_at(contest, waiter) is some(fired) {
    (contest.fates.get(position(contest, other)) is some(:failed(at)) and at <= fired)
      or is_beaten_before(scene, contest, other, waiter)
  }

  takes_part_once(scene, contest, waiter)
  takes_part_once(scene, contest, other)
  fired = fires_at(contest, waiter) else return
  :lost(_, to) = contest.fates[position(contest, other)] else return
  third = contest.candidates[to].gesture
  is_in_scene(scene, contest, to)
  prove fires_by(contest, third, fired)
  prove contest.firing_order[..turn(contest, waiter)].has(to)
}

proof fn is_settled_at_once(scene: Scene, contest: Contest, gesture: Gesture, at: Int) {
  require is_between(scene, contest) and scene.gestures.has(gesture)
  require gesture.waits_for.is_empty() and at >= 0
  require contest.candidates.get(position(contest, gesture)) is some(candidate)
    and candidate.verdict.finding is :matched
    and candidate.verdict.at == at
  claim fires_at(contest, gesture) == at or is_beaten_by(scene, contest, gesture, at)

  takes_part_once(scene, contest, gesture)
  :lost(_, to) = contest.fates[position(contest, gesture)] else return
  is_in_scene(scene, contest, to)
  prove fires_by(contest, contest.candidates[to].gesture, at)
}

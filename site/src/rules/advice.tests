import sim
import ./cases { Case }
import ./examples { Example }
import ./gesture { Swipe, Tap }
import ./helpers { any_touch, any_trial, between }
import ./identity { identify }
import ./replay { outcome }
import ./sample_cases { curve, inbox_cases, won_by }
import ./thresholds { adjusted, thresholds }
import ./wiring { partners, with_gesture, with_partners, with_rule, with_waits, without_gestures }

const inbox = Example.inbox.trial.scene

fn advise(scene: Scene, cases: [Case]) -> Advice { Advice(Brief.of(scene, cases)) }

fn span(first: Int, last: Int) -> List<Int> { List.filled_by(last - first + 1, i => first + i) }

fn marks(advice: Advice) -> List<Room> { advice.rooms.filter(room => not room.values.is_empty()) }

const swipe_cures: List<Fix> = [
  Fix { change: :threshold(4, :distance, 23), passes: 5, values: span(9, 23) },
  Fix { change: :threshold(5, :distance, 11), passes: 5, values: span(11, 20) },
  Fix { change: :wait(5, 4, true), passes: 5 },
]

test "a swipe that scrolls the list has three cures, and then room to spare" {
  advice = advise(inbox, inbox_cases(5))
  expect advice.fixes == swipe_cures
  expect marks(advice) == [
    Room { gesture: 4, setting: :distance, values: span(9, 23) },
    Room { gesture: 5, setting: :distance, values: span(11, 20) },
  ]

  cured = advise(applied(inbox, swipe_cures[0].change), inbox_cases(5))
  expect cured.fixes == []
  expect marks(cured).first_items(4).map(room => room.values)
    == [span(9, 23), span(26, 89), span(66, 1000), span(10, 20)]
}

test "a fix needn't mend every case, though a mark has to" {
  hold = Fix { change: :threshold(7, :wait, 450), passes: 4, values: span(101, 450) }
  advice = advise(inbox, inbox_cases(6))
  expect advice.fixes == swipe_cures + [hold] and marks(advice) == []
  expect advise(applied(inbox, swipe_cures[0].change), inbox_cases(6)).fixes
    == [Fix { ..hold, passes: 6 }]
}

test "a threshold's fixes may be on both sides of it, and a tie goes to the lower" {
  waiting = with_waits(inbox, 5, [4])
  expect advise(waiting, [curve]).fixes == [
    Fix { change: :threshold(4, :distance, 14), passes: 1, values: span(1, 14) + span(45, 120) },
    Fix { change: :threshold(4, :angle, 55), passes: 1, values: span(55, 89) },
  ]

  farther = with_rule(waiting, 4, :swipe(Swipe { distance: 30 }))
  expect advise(farther, [curve]).fixes.any(fix => fix.change == :threshold(4, :distance, 45))
  expect nearest([1, 14, 46], 30) == 14
}

test "the smallest share comes first, and no fix makes a deadlock" {
  taps = Case("Taps", Example.gallery.trial)
  gallery = taps.trial.scene
  expect advise(gallery, [won_by(taps, [3])]).rooms
    .has(Room { gesture: 3, setting: :apart, values: span(46, 401) })
  expect advise(gallery, [won_by(taps, [4])]).fixes.map(fix => fix.change) == [
    :threshold(3, :gap, 237),
    :threshold(3, :apart, 45),
    :threshold(3, :press, 79),
    :threshold(3, :slop, 2),
    :wait(4, 3, false),
  ]
  expect advise(gallery, [won_by(taps, [])]).fixes == []
  expect outcome(with_waits(gallery, 3, [4]), taps.trial.touch) == []
}

test "no limit counts as 401" {
  taps = Case("Taps", Example.gallery.trial)
  unlimited = with_rule(taps.trial.scene, 3, :tap(Tap { count: 2 }))

  // That's 89% less, where the longest press is 74% less, and the distance strayed 80%.
  expect advise(unlimited, [won_by(taps, [4])]).fixes
      .find_where(it => it.change == :threshold(3, :apart, 45))
    == 3
}

test "two that should both win have to run together, and a case counts only on its own screen" {
  pinch = won_by(Case("Pinch", Example.feed.trial), [3, 4])
  expect advise(pinch.trial.scene, [pinch]).fixes
    == [Fix { change: :together(3, 4, true), passes: 1 }]
  expect Brief.of(inbox, [pinch, curve.wanting(none)]).goals == []
}

test "a case whose gesture is gone has no fix, and doesn't keep others from theirs" {
  replaced = with_gesture(without_gestures(inbox, [4]), 2, :swipe(Swipe {}), 77)
  (swipe, hold) = (inbox_cases(6)[2], inbox_cases(6)[5])
  advice = advise(replaced, [swipe, hold])
  expect marks(advice) == []
  expect advice.fixes.map(fix => (fix.change, fix.passes)) == [(:threshold(7, :wait, 450), 1)]
}

test "a room outlasts a change to its own threshold, and no other change" {
  advice = advise(inbox, inbox_cases(5))
  slid = Brief.of(applied(inbox, :threshold(4, :distance, 90)), inbox_cases(5))
  expect advice.room(slid, 4, :distance) == span(9, 23)
  expect advice.room(slid, 4, :angle) is none and advice.room(slid, 5, :distance) is none
  expect advice.room(Brief.of(inbox, inbox_cases(4)), 4, :distance) is none
}

// A slow model, from the ticket's words. It makes each edit as the form does, and replays each
// case.
fn results(scene: Scene, goals: [Goal]) -> List<Bool> {
  goals.map(
    goal => goal.should_win.all(it => it.is_in(scene))
      and goal.should_win.map(it => it.id).sorted() == outcome(scene, goal.touch)
  )
}

fn is_better(before: [Bool], after: [Bool]) -> Bool {
  after != before and every i, passed in before { after[i] or not passed }
}

fn waits_through(scene: Scene, from: Id, to: Id, steps: Int) -> Bool {
  from == to
    or (steps > 0
      and (scene.gesture(from)?.waits_for else []).any(
        next => waits_through(scene, next, to, steps - 1)
      ))
}

fn flipped(ids: [Id], id: Id) -> List<Id> {
  if ids.has(id) { ids.filter(it => it != id) } else { ids.list() + [id] }
}

fn model_rewirings(scene: Scene) -> List<(Change, Scene)> {
  var waits = List<(Change, Scene)>(), pairs = List<(Change, Scene)>()
  for a in scene.gestures {
    for b in scene.gestures {
      is_waiting = a.waits_for.has(b.id)
      if is_waiting or not waits_through(scene, b.id, a.id, scene.gestures.size) {
        waits.push(
          (:wait(a.id, b.id, not is_waiting), with_waits(scene, a.id, flipped(a.waits_for, b.id)))
        )
      }

      ids = flipped(partners(scene, a), b.id)
      if a.id < b.id {
        pairs.push((:together(a.id, b.id, ids.has(b.id)), with_partners(scene, a.id, ids)))
      }
    }
  }

  waits + pairs
}

fn model(brief: Brief) -> (List<Fix>, List<Room>) {
  Brief { scene, goals } = brief
  before = results(scene, goals)
  var ranked = List<(Fix, F64)>(), rooms = List<Room>()
  for gesture in scene.gestures {
    for (setting, amount) in thresholds(gesture.rule) {
      if setting is :count { continue }
      var tries = span(setting.least, setting.most)
        .map(value => (value, adjusted(gesture.rule, setting, value)))
      if setting is :apart and gesture.rule is :tap(tap) {
        tries.push((401, :tap(Tap { ..tap, apart: none })))
      }

      tried =
        tries.map(((value, rule)) => (value, results(with_rule(scene, gesture.id, rule), goals)))
      rooms.push(Room {
        gesture: gesture.id,
        setting,
        values: tried.filter(it => not it.1.has(false)).map(it => it.0),
      })

      better =
        tried.filter(it => is_better(before, it.1)).map(it => (it.0, it.1.count(passes => passes)))
      most = better.map(it => it.1).max() else continue
      values = better.filter(it => it.1 == most).map(it => it.0)
      present = amount else 401
      chosen = values.sorted_by(value => (value - present).abs())[0]
      fix = Fix { change: :threshold(gesture.id, setting, chosen), passes: most, values }
      ranked.push((fix, F64((chosen - present).abs()) / F64(present)))
    }
  }

  ranked.sort_with((a, b) => a.1 < b.1)
  var fixes = ranked.map(it => it.0)
  for (change, changed) in model_rewirings(scene) {
    after = results(changed, goals)
    if is_better(before, after) {
      fixes.push(Fix { change, passes: after.count(passes => passes) })
    }
  }

  (fixes.sorted_by(fix => -fix.passes), rooms)
}

fn any_change(scene: Scene) -> Change {
  if Sim.below(3) == 0 { return sim.one_of(rewirings(scene)) }
  gesture = sim.one_of(scene.gestures)
  (setting, _) = sim.one_of(tunable(gesture.rule))
  :threshold(gesture.id, setting, between(setting.least, setting.highest()))
}

// Half of the time it wants the winners that some change gives, so that there's often a fix.
fn any_goal(scene: Scene) -> Goal {
  touch = any_touch()
  usual = outcome(scene, touch)
  var winners = copy usual
  for _ in 0..sim.one_of([0, 30]) {
    if winners == usual { winners = outcome(applied(scene, any_change(scene)), touch) }
  }

  Goal { touch, should_win: winners.filter_map(id => identify(scene, id)) }
}

// The model is slow, so the scene is cut down to a few gestures.
fn any_brief() -> Brief {
  var scene = any_trial().scene
  if scene.gestures.size < 2 { scene = inbox }
  scene = without_gestures(scene, scene.gestures.map(it => it.id).filter(id => id >= 104))
  var goals = List<Goal>()
  for _ in 0..between(1, 5) { goals.push(any_goal(scene)) }
  Brief { scene, goals }
}

test "the fixes, their order and the rooms are those of a slow model" (_run: u16) {
  brief = any_brief()
  advice = Advice(brief)
  expect (advice.fixes, advice.rooms) == model(brief)
}

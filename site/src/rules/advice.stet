// Tries every single change against the cases that count, to find the fixes and the room that each
// threshold has.
import ./change { Change, applied, is_rewiring, rewirings }
import ./gesture { Id }
import ./jury { Brief, Goal, Jury, Score, are_scores, breaks_none, is_score, pass_count, passes }
import ./scene { Scene }
import ./thresholds { Setting, tunable }

part proofs/advice

// `values` has all of a threshold's fixes that give this many passes. It's empty for other changes.
pub data Fix { change: Change, passes: Int, values: List<Int> = [] }

// The values of a threshold at which every case passes.
pub data Room { gesture: Id, setting: Setting, values: List<Int> }

// It stays with its brief, which may since have changed.
pub type Advice { pub readonly brief: Brief, pub readonly fixes: List<Fix>, rooms: List<Room> }
  claim every fix in @fixes {
    keeps_its_promise(@brief, fix) and has_the_best_values(@brief, fix)
  }
  claim every fix in @fixes {
    fix.change is :threshold(_, _, _) or is_rewiring(@brief.scene, fix.change)
  }
  claim misses_no_threshold(@brief, @fixes) and misses_no_rewiring(@brief, @fixes)
  claim every i in 1..@fixes.size { @fixes[i - 1].passes >= @fixes[i].passes }
  claim every room in @rooms { is_exact(@brief, room) }

pub fn Advice.new(take brief: Brief) -> Advice {
  claim identical(result.brief, brief)

  jury = Jury(brief)
  var fixes = List<Fix>(), rooms = List<Room>()
  for done, gesture in brief.scene.gestures {
    invariant every it in brief.scene.gestures[..done] {
      every pair in tunable(it.rule) { has_a_row_if_it_helps(brief, fixes, it.id, pair.0) }
    }

    for (setting, present) in tunable(gesture.rule) {
      scores = jury.scores_along(gesture, setting)
      rooms.push(room_from(brief, scores, gesture.id, setting))
      if best_of(jury, scores, gesture.id, setting, present) is some(fix) { fixes.push(fix) }
    }
  }

  fixes.append(rewiring_fixes(jury))
  fixes.sort_by(fix => (-fix.passes, extent(brief.scene, fix.change)))
  Advice { brief, fixes, rooms }
}

// A threshold's room under `brief`, or none if that needs another search. The room doesn't depend
// on the threshold's own value, so it holds good while just that slider is dragged.
pub fn Advice.room(self, brief: Brief, gesture: Id, setting: Setting) -> List<Int>? {
  claim if result is some(values) and identical(brief, @brief) {
    is_exact(brief, Room { gesture, setting, values })
  }

  present = try value_of(brief.scene, gesture, setting)
  slid = applied(@brief.scene, :threshold(gesture, setting, present))
  if slid != brief.scene or brief.goals != @brief.goals { return none }
  @rooms.first_where(room => room.gesture == gesture and room.setting == setting)?.values
}

fn room_from(brief: Brief, scores: [Score], gesture: Id, setting: Setting) -> Room {
  proved require are_scores(scores, brief.goals, brief.scene, gesture, setting)
  claim is_exact(brief, result)

  proof scores_tell(brief, scores, gesture, setting)
  Room { gesture, setting, values: scoring(scores, setting, brief.goals.size) }
}

// Returns none if no value of the threshold is a fix.
fn best_of(jury: Jury, scores: [Score], gesture: Id, setting: Setting, present: Int) -> Fix? {
  proved require are_scores(scores, jury.brief.goals, jury.brief.scene, gesture, setting)
  claim if result is some(fix) {
    keeps_its_promise(jury.brief, fix)
      and has_the_best_values(jury.brief, fix)
      and is_row_of(fix, gesture, setting)
  } else {
    never_helps(jury.brief, gesture, setting)
  }

  proof scores_tell(jury.brief, scores, gesture, setting)
  most = scores.map(score => score else 0).max() else 0
  if most <= jury.present_passes() { return none }
  values = scoring(scores, setting, most)
  Fix { change: :threshold(gesture, setting, nearest(values, present)), passes: most, values }
}

fn rewiring_fixes(jury: Jury) -> List<Fix> {
  claim every fix in result {
    keeps_its_promise(jury.brief, fix) and is_rewiring(jury.brief.scene, fix.change)
  }

  claim misses_no_rewiring(jury.brief, result)

  var fixes = List<Fix>()
  before = jury.present_passes()
  if before == jury.brief.goals.size { return fixes }
  changes = rewirings(jury.brief.scene)
  for done, change in changes {
    invariant every it in changes[..done] { is_listed_if_it_helps(jury.brief, fixes, it) }

    score = jury.score_after(change)
    prove if applied(jury.brief.scene, change) returns changed {
      is_fixed(jury.brief, changed) == (score is some(count) and count > before)
    }

    if score is some(count) and count > before { fixes.push(Fix { change, passes: count }) }
  }

  fixes
}

// The values that have this score, from the least.
fn scoring(scores: [Score], setting: Setting, wanted: Int) -> List<Int> {
  claim every value in result { setting.least <= value < setting.least + scores.size }
  claim every i, score in scores { result.has(setting.least + i) == (score == wanted) }

  var values = List<Int>()
  for i, score in scores {
    if score == wanted { values.push(setting.least + i) }
  }

  values
}

fn nearest(values: [Int], present: Int) -> Int {
  claim values.has(result)
  claim every value in values {
    (value - present).abs() > (result - present).abs()
      or ((value - present).abs() == (result - present).abs() and value >= result)
  }

  values.min_by(value => ((value - present).abs(), value)) else panic("a score has a value")
}

// A threshold's change in millionths of its present value. No value is over 1000, so shares that
// differ do so by at least that. Any other change comes after the largest.
fn extent(scene: Scene, change: Change) -> Int {
  :threshold(id, setting, value) = change else return Int.max_value()
  present = value_of(scene, id, setting) else panic("a fix is to one of its scene's thresholds")
  (value - present).abs() * 1_000_000 / present
}

fn value_of(scene: Scene, gesture: Id, setting: Setting) -> Int? {
  tunable((try scene.gesture(gesture)).rule).first_where(it => it.0 == setting).map(it => it.1)
}

// The rest is the claims' own account of a fix, which goes by whole replays of the changed scene.

// It makes a failing case pass, and no passing case fail.
spec fn is_fixed(brief: Brief, changed: Scene) -> Bool {
  breaks_none(brief.goals, brief.scene, changed)
    and any goal in brief.goals { passes(goal, changed) and not passes(goal, brief.scene) }
}

spec fn keeps_its_promise(brief: Brief, fix: Fix) -> Bool {
  opaque

  if applied(brief.scene, fix.change) returns changed {
    is_fixed(brief, changed) and pass_count(brief.goals, changed) == fix.passes
  }
}

// A threshold's row has just those of its fixes that give the most passes, and takes one of them.
spec fn has_the_best_values(brief: Brief, fix: Fix) -> Bool {
  opaque

  :threshold(gesture, setting, chosen) = fix.change else return true
  fix.values.has(chosen)
    and fix.values.all(value => setting.least <= value <= setting.highest())
    and every value in setting.least..=setting.highest() {
      if applied(brief.scene, :threshold(gesture, setting, value)) returns changed {
        count = pass_count(brief.goals, changed)
        fix.values.has(value) == (is_fixed(brief, changed) and count == fix.passes)
          and if is_fixed(brief, changed) { count <= fix.passes }
      }
    }
}

spec fn misses_no_threshold(brief: Brief, fixes: [Fix]) -> Bool {
  every gesture in brief.scene.gestures {
    every pair in tunable(gesture.rule) { has_a_row_if_it_helps(brief, fixes, gesture.id, pair.0) }
  }
}

spec fn has_a_row_if_it_helps(brief: Brief, fixes: [Fix], gesture: Id, setting: Setting) -> Bool {
  never_helps(brief, gesture, setting) or any fix in fixes { is_row_of(fix, gesture, setting) }
}

spec fn is_row_of(fix: Fix, gesture: Id, setting: Setting) -> Bool {
  fix.change is :threshold(its_gesture, its_setting, _)
    and its_gesture == gesture
    and its_setting == setting
}

spec fn never_helps(brief: Brief, gesture: Id, setting: Setting) -> Bool {
  opaque

  every value in setting.least..=setting.highest() {
    is_no_fix(brief, :threshold(gesture, setting, value))
  }
}

spec fn is_no_fix(brief: Brief, change: Change) -> Bool {
  if applied(brief.scene, change) returns changed { not is_fixed(brief, changed) }
}

spec fn misses_no_rewiring(brief: Brief, fixes: [Fix]) -> Bool {
  every change: Change {
    if is_rewiring(brief.scene, change) { is_listed_if_it_helps(brief, fixes, change) }
  }
}

spec fn is_listed_if_it_helps(brief: Brief, fixes: [Fix], change: Change) -> Bool {
  is_no_fix(brief, change) or any fix in fixes { fix.change == change }
}

// It has a value exactly when every case passes at it.
spec fn is_exact(brief: Brief, room: Room) -> Bool {
  opaque

  setting = room.setting
  room.values.all(value => setting.least <= value <= setting.highest())
    and every value in setting.least..=setting.highest() {
      if applied(brief.scene, :threshold(room.gesture, setting, value)) returns changed {
        room.values.has(value) == every goal in brief.goals { passes(goal, changed) }
      }
    }
}

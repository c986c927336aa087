// Tries every single change against the cases that count, to find the fixes and the room that each
// threshold has.
import ./cases { Case }
import ./change { Change, applied, rewirings }
import ./gesture { Gesture, Id }
import ./replay { Outcome, outcome }
import ./rerun { Rerun }
import ./scene { Scene }
import ./should_win { ShouldWin, has_just, is_met }
import ./thresholds { Setting, tunable }
import ./touch { Touch }

// All that matters here of a case that counts.
pub data Goal { touch: Touch, should_win: ShouldWin }

// A screen, and what's asked of it.
pub data Brief { scene: Scene, goals: List<Goal> }

pub fn Brief.of(scene: Scene, cases: [Case]) -> Brief {
  own = cases.filter(case => case.belongs_to(scene))
  Brief {
    scene,
    goals: own.filter_map(case => Goal {
      touch: case.trial.touch,
      should_win: try case.should_win,
    }),
  }
}

// `values` has all of a threshold's fixes that give this many passes. It's empty for other changes.
pub data Fix { change: Change, passes: Int, values: List<Int> = [] }

// The values of a threshold at which every case passes.
pub data Room { gesture: Id, setting: Setting, values: List<Int> }

// It stays with its brief, which may since have changed.
pub type Advice {
  pub readonly brief: Brief,
  pub readonly passes: Int,
  pub readonly fixes: List<Fix>,
  pub readonly rooms: List<Room>,
}

pub fn Advice.new(take brief: Brief) -> Advice {
  judges = brief.goals.map(goal => Judge(brief.scene, goal))
  passes = judges.count(judge => judge.passes)
  var fixes = List<Fix>(), rooms = List<Room>()
  for gesture in brief.scene.gestures {
    for (setting, present) in tunable(gesture.rule) {
      scores = scores_along(judges, gesture, setting)
      rooms.push(Room {
        gesture: gesture.id,
        setting,
        values: scoring(scores, setting, judges.size),
      })

      most = scores.filter_map(score => score).max() else continue
      if most <= passes { continue }

      values = scoring(scores, setting, most)
      fixes.push(Fix {
        change: :threshold(gesture.id, setting, nearest(values, present)),
        passes: most,
        values,
      })
    }
  }

  if passes < judges.size {
    for change in rewirings(brief.scene) {
      if score_after(judges, change) is some(score) and score > passes {
        fixes.push(Fix { change, passes: score })
      }
    }
  }

  fixes.sort_by(fix => (-fix.passes, extent(brief.scene, fix.change)))
  Advice { brief, passes, fixes, rooms }
}

// A threshold's room under `brief`, or none if that needs another search. The room doesn't depend
// on the threshold's own value, so it holds good while just that slider is dragged.
pub fn Advice.room(self, brief: Brief, gesture: Id, setting: Setting) -> List<Int>? {
  slid =
    applied(@brief.scene, :threshold(gesture, setting, try value_of(brief.scene, gesture, setting)))
  if slid != brief.scene or brief.goals != @brief.goals { return none }
  @rooms.first_where(room => room.gesture == gesture and room.setting == setting)?.values
}

// Says whether one case would pass after a change. No change brings back a gesture that's gone.
type Judge { should_win: ShouldWin, rerun: Rerun, is_possible: Bool, passes: Bool }

fn Judge.new(scene: Scene, goal: Goal) -> Judge {
  Judge {
    should_win: goal.should_win,
    rerun: Rerun(scene, goal.touch),
    is_possible: goal.should_win.all(it => it.is_in(scene)),
    passes: is_met(goal.should_win, scene, outcome(scene, goal.touch)),
  }
}

// How many cases pass after a change, or none if it makes a passing one fail.
type Score = Int?

fn Judge.added_to(self, score: Score, winners: Outcome) -> Score {
  if @is_possible and has_just(@should_win, winners) { return (try score) + 1 }
  if @passes { none } else { score }
}

fn score_after(judges: [Judge], change: Change) -> Score {
  var score: Score = 0
  for judge in judges {
    score = try judge.added_to(score, judge.rerun.outcome_after(change))
  }

  score
}

// The score at each value of a threshold, from the least.
fn scores_along(judges: [Judge], gesture: Gesture, setting: Setting) -> List<Score> {
  var scores: List<Score> = List.filled(setting.highest() - setting.least + 1, some(0))
  for judge in judges {
    for i, winners in judge.rerun.outcomes_along(gesture, setting) {
      scores[i] = judge.added_to(scores[i], winners)
    }
  }

  scores
}

// The values that have this score, from the least.
fn scoring(scores: [Score], setting: Setting, wanted: Int) -> List<Int> {
  var values = List<Int>()
  for i, score in scores {
    if score == wanted { values.push(setting.least + i) }
  }

  values
}

// A tie goes to the lower.
fn nearest(values: [Int], present: Int) -> Int {
  values.min_by(value => ((value - present).abs(), value)) else panic("a score has a value")
}

// A threshold's change in millionths of its present value. No value is over 1000, so shares that
// differ do so by at least that. Any other change comes after the largest.
fn extent(scene: Scene, change: Change) -> Int {
  :threshold(id, setting, value) = change else return Int.max_value()
  present = value_of(scene, id, setting) else panic("a fix is to one of its scene's thresholds")
  (value - present).abs() * 1_000_000 / present
}

fn value_of(scene: Scene, gesture: Id, setting: Setting) -> Int? {
  tunable((try scene.gesture(gesture)).rule).first_where(it => it.0 == setting).map(it => it.1)
}

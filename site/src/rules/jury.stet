// Says how the cases that count would fare after one change to their screen.
import ./cases { Case }
import ./change { Change, applied }
import ./gesture { Gesture, Id }
import ./identity { identify }
import ./replay { outcome }
import ./rerun { Rerun }
import ./scene { Scene }
import ./should_win { ShouldWin, has_just, is_met }
import ./thresholds { Setting }
import ./touch { Touch }

part proofs/jury

// All that matters here of a case that counts.
pub data Goal { touch: Touch, should_win: ShouldWin }

// A screen, and what's asked of it.
pub data Brief { scene: Scene, goals: List<Goal> }

pub fn Brief.of(scene: Scene, cases: [Case]) -> Brief {
  spec counted = cases.filter(it => it.trial.scene.name == scene.name and it.should_win is not none)
  claim identical(result.scene, scene) and result.goals.size == counted.size
  claim every i, goal in result.goals {
    goal.touch == counted[i].trial.touch and goal.should_win == counted[i].should_win
  }

  var goals = List<Goal>()
  for case in cases {
    if case.belongs_to(scene) and case.should_win is some(should_win) {
      goals.push(Goal { touch: case.trial.touch, should_win })
    }
  }

  Brief { scene, goals }
}

// What the table shows for a case, on this scene.
pub spec fn passes(goal: Goal, scene: Scene) -> Bool {
  opaque

  is_met(goal.should_win, scene, outcome(scene, goal.touch))
}

pub spec fn pass_count(goals: [Goal], scene: Scene) -> Int {
  goals.count(goal => passes(goal, scene))
}

pub spec fn breaks_none(goals: [Goal], before: Scene, after: Scene) -> Bool {
  every goal in goals {
    if passes(goal, before) { passes(goal, after) }
  }
}

// How many cases pass after a change, or none if it makes a passing one fail.
pub type Score = Int?

pub spec fn is_score(score: Score, goals: [Goal], before: Scene, after: Scene) -> Bool {
  (score is not none) == breaks_none(goals, before, after)
    and if score is some(count) { count == pass_count(goals, after) }
}

// It has a judge for each goal.
pub type Jury { pub readonly brief: Brief, judges: List<Judge> }
  claim @judges.size == @brief.goals.size
  claim every i, judge in @judges {
    identical(judge.goal, @brief.goals[i]) and identical(judge.rerun.scene, @brief.scene)
  }

pub fn Jury.new(take brief: Brief) -> Jury {
  claim identical(result.brief, brief)

  judges = brief.goals.map(goal => Judge(brief.scene, goal))
  Jury { brief, judges }
}

pub fn Jury.present_passes(self) -> Int {
  claim result == pass_count(@brief.goals, @brief.scene)

  @judges.count(judge => judge.passes_now)
}

pub fn Jury.score_after(self, change: Change) -> Score {
  proved require change is not :threshold(_, _, _)
  claim if applied(@brief.scene, change) returns changed {
    is_score(result, @brief.goals, @brief.scene, changed)
  }

  var score: Score = 0
  for done, judge in @judges {
    invariant if applied(@brief.scene, change) returns changed {
      is_score(score, @brief.goals[..done], @brief.scene, changed)
    }

    score = try judge.added_to(score, judge.passes_after(change))
  }

  score
}

// The score at each value of a threshold, from the least.
pub fn Jury.scores_along(self, gesture: Gesture, setting: Setting) -> List<Score> {
  proved require @brief.scene.gestures.has(gesture) and setting is not :count
  claim are_scores(result, @brief.goals, @brief.scene, gesture.id, setting)

  var scores: List<Score> = List.filled(setting.highest() - setting.least + 1, some(0))
  for done, judge in @judges {
    invariant are_scores(scores, @brief.goals[..done], @brief.scene, gesture.id, setting)

    results = judge.passes_along(gesture, setting)
    scores = List.filled_by(scores.size, i => judge.added_to(scores[i], results[i]))
  }

  scores
}

pub spec fn are_scores(
  scores: [Score],
  goals: [Goal],
  scene: Scene,
  gesture: Id,
  setting: Setting,
) -> Bool {
  scores.size == setting.highest() - setting.least + 1 and every i, score in scores {
    if applied(scene, :threshold(gesture, setting, setting.least + i)) returns changed {
      is_score(score, goals, scene, changed)
    }
  }
}

// No change loses a gesture or brings one back, so whether they're all there is found just once.
type Judge { goal: Goal, rerun: Rerun, are_all_there: Bool, passes_now: Bool }
  claim identical(@rerun.touch, @goal.touch) and @passes_now == passes(@goal, @rerun.scene)
  claim @are_all_there == @goal.should_win.all(it => it.is_in(@rerun.scene))

fn Judge.new(scene: Scene, goal: Goal) -> Judge {
  claim identical(result.goal, goal) and identical(result.rerun.scene, scene)

  Judge {
    goal,
    rerun: Rerun(scene, goal.touch),
    are_all_there: goal.should_win.all(it => it.is_in(scene)),
    passes_now: is_met(goal.should_win, scene, outcome(scene, goal.touch)),
  }
}

fn Judge.passes_after(self, change: Change) -> Bool {
  proved require change is not :threshold(_, _, _)
  claim if applied(@rerun.scene, change) returns changed { result == passes(@goal, changed) }

  proof goes_by_ids(self, change)
  @are_all_there and has_just(@goal.should_win, @rerun.outcome_after(change))
}

fn Judge.passes_along(self, gesture: Gesture, setting: Setting) -> List<Bool> {
  proved require @rerun.scene.gestures.has(gesture) and setting is not :count
  claim result.size == setting.highest() - setting.least + 1
  claim every i, it in result {
    if applied(@rerun.scene, :threshold(gesture.id, setting, setting.least + i)) returns changed {
      it == passes(@goal, changed)
    }
  } by {
    goes_by_ids(self, :threshold(gesture.id, setting, setting.least + i))
  }

  @rerun.outcomes_along(gesture, setting)
    .map(it => @are_all_there and has_just(@goal.should_win, it))
}

fn Judge.added_to(self, score: Score, would_pass: Bool) -> Score {
  if would_pass { return (try score) + 1 }
  if @passes_now { none } else { score }
}

// Why a score is enough to tell a fix.
part of advice

// If no passing case fails, then more pass just when a failing one does.
proof fn gains_by_mending(goals: [Goal], before: Scene, after: Scene) {
  require breaks_none(goals, before, after)
  claim pass_count(goals, after) >= pass_count(goals, before)
  claim (pass_count(goals, after) > pass_count(goals, before))
    == any goal in goals { passes(goal, after) and not passes(goal, before) }

  if goals.size > 0 { gains_by_mending(goals[..goals.size - 1], before, after) }
}

proof fn score_tells(brief: Brief, changed: Scene, score: Score) {
  require is_score(score, brief.goals, brief.scene, changed)
  claim is_fixed(brief, changed)
    == (score is some(count) and count > pass_count(brief.goals, brief.scene))
  claim (score == brief.goals.size) == every goal in brief.goals { passes(goal, changed) }

  if score is not none { gains_by_mending(brief.goals, brief.scene, changed) }
}

proof fn scores_tell(brief: Brief, scores: [Score], gesture: Id, setting: Setting) {
  require are_scores(scores, brief.goals, brief.scene, gesture, setting)
  claim every value in setting.least..=setting.highest() {
    score = scores[value - setting.least]
    if applied(brief.scene, :threshold(gesture, setting, value)) returns changed {
      is_fixed(brief, changed)
          == (score is some(count) and count > pass_count(brief.goals, brief.scene))
        and (score == brief.goals.size) == (every goal in brief.goals { passes(goal, changed) })
        and if score is some(count) { count == pass_count(brief.goals, changed) }
    }
  } by {
    if applied(brief.scene, :threshold(gesture, setting, value)) returns changed {
      score_tells(brief, changed, scores[value - setting.least])
    }
  }
}

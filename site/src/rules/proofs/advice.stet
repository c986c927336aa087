// Why a score is enough to tell a fix.
part of advice

proof fn scores_tell(brief: Brief, scores: [Score], gesture: Id, setting: Setting) {
  require are_scores(scores, brief.goals, brief.scene, gesture, setting)
  claim every value in setting.least..=setting.highest() {
    score = scores[value - setting.least]
    if applied(brief.scene, :threshold(gesture, setting, value)) returns changed {
      is_fixed(brief, changed)
          == (score is some(count) and count > pass_count(brief.goals, brief.scene))
        and (score == brief.goals.size) == (every goal in brief.goals { passes(goal, changed) })
        and if score is some(count) { count == pass_count(brief.goals, changed) }
    }
  }
}

import sim
import ./change { rewirings }
import ./examples { Example }
import ./helpers { any_trial, between }
import ./thresholds { tunable }

test "on each example, a rerun agrees with a replay at every value of every threshold" {
  trial = Example.all[each(0..5)].trial
  rerun = Rerun(trial.scene, trial.touch)
  for gesture in trial.scene.gestures {
    for (setting, _) in tunable(gesture.rule) {
      for i, found in rerun.outcomes_along(gesture, setting) {
        changed = applied(trial.scene, :threshold(gesture.id, setting, setting.least + i))
        expect found == outcome(changed, trial.touch)
      }
    }
  }
}

test "on any trial, a rerun agrees with a replay for a threshold, a wait or a partner" (_run: u16) {
  trial = any_trial()
  if trial.scene.gestures.size < 2 { return }
  rerun = Rerun(trial.scene, trial.touch)
  change = sim.one_of(rewirings(trial.scene))
  expect rerun.outcome_after(change) == outcome(applied(trial.scene, change), trial.touch)

  gesture = sim.one_of(trial.scene.gestures)
  (setting, _) = sim.one_of(tunable(gesture.rule))
  value = between(setting.least, setting.highest())
  expect rerun.outcomes_along(gesture, setting)[value - setting.least]
    == outcome(applied(trial.scene, :threshold(gesture.id, setting, value)), trial.touch)
}

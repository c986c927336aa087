// Works out the outcome map in the background, once the near misses are known.
import worker
import ../rules/nudge { Knob }
import ../rules/outcome_map { Survey, choose_axes }
import ./editor
import ./nearby

var chosen: List<Knob> = []
pub var survey: Survey? = none

live axes = nearby.findings.map(it => choose_axes(it.trial.touch, it.misses, @chosen))
pub live is_surveying = @survey?.trial != editor.draft_or_own or @survey?.axes != @axes

task map_outcomes {
  restart on nearby.findings, @axes

  if nearby.findings is none { @survey = none }
  trial = copy (nearby.findings?.trial else return)
  knobs = copy (@axes else return)
  @survey = await worker.run(() => Survey(trial, knobs)) else Survey(trial, knobs)
}

// Choosing the knob that the other axis has swaps the two.
pub fn choose_across(knob: Knob) {
  now = @axes else return
  @chosen = [knob, if knob == now.down { now.across } else { now.down }]
}

pub fn choose_down(knob: Knob) {
  now = @axes else return
  @chosen = [if knob == now.across { now.down } else { now.across }, knob]
}

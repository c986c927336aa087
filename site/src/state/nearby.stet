// Searches for near misses in the background, after each edit.
import ../rules/nudge { all_knobs }
import ../rules/nudge_names { describe }
import ../rules/replay { Trial }
import ../rules/search { NearMiss, misses_along, ranked }
import ./editor { Preview }
import ./playback
import ./slices { is_tired, rest }

// The misses stay with the trial that they were found for, which may since have been edited.
pub data Findings { trial: Trial, misses: List<NearMiss> }

pub fn Findings.preview_of(self, miss: NearMiss) -> Preview {
  Preview {
    title: describe(miss.nudge, @trial.touch),
    trial: Trial { ..@trial, touch: miss.touch },
  }
}

pub var findings: Findings? = none
pub live is_searching = @findings?.trial != editor.own

task search {
  restart on editor.own

  trial = copy editor.own
  var found = List<NearMiss>()
  var rested_at = await rest()
  for knob in all_knobs(trial.touch) {
    found.extend(misses_along(trial, knob))
    if is_tired(rested_at) { rested_at = await rest() }
  }

  @findings = Findings { trial, misses: ranked(found) }
}

pub fn show(preview: Preview) {
  editor.look_at(preview)
  playback.reset()
}

// Each gesture has a color, which is the same all over the page.
import ../rules/gesture { Id }
import ../rules/replay { Outcome }
import ../state/editor

// Tone 0 is gray, for nobody.
pub fn tone(gesture: Id?) -> Int { editor.palette.tone(gesture else return 0) }

// An outcome with several winners is a blend of its first and its last.
pub fn outcome_tones(outcome: Outcome) -> HtmlName {
  "tone-{tone(outcome.first())} blend-{tone(outcome.last())}"
}

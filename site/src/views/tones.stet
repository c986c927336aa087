// Each gesture has a color, which is the same on the phone, on the timeline and on the map. The
// colors themselves are in style.css.
import ../rules/gesture { Id }
import ../rules/replay { Outcome }
import ../rules/scene { Scene }

const tone_count = 8

// Tone 0 is gray, for nobody.
pub fn tone(scene: Scene, id: Id?) -> Int {
  position = scene.gestures.find_where(gesture => gesture.id == id) else return 0
  position % tone_count + 1
}

// An outcome with several winners is a blend of its first and its last.
pub fn outcome_tones(scene: Scene, outcome: Outcome) -> HtmlName {
  "tone-{tone(scene, outcome.first())} blend-{tone(scene, outcome.last())}"
}

// Gives each gesture one of eight colors, by its id. So it has the same one in every version of its
// scene, such as a saved case's.
import ./gesture { Id }
import ./replay { Trial, own_fingers }

const tone_count = 8

// The colors themselves are in style.css.
pub type Tone = Int where 1 <= it <= tone_count

pub type Palette { tones: Map<Id, Tone> }

pub fn Palette.tone(self, id: Id) -> Tone { @tones.get(id) else (id % tone_count + 1) }

// The lanes and the close-up are of the trial that's `shown`, which may be a preview. The map and
// the near misses stay with one's `own`.
pub fn Palette.new(own: Trial, shown: Trial) -> Palette {
  claim tells_apart(result, own) and tells_apart(result, shown)

  var tones = Map<Id, Tone>()
  for position, gesture in shown.scene.gestures { tones[gesture.id] = position % tone_count + 1 }
  for position, gesture in own.scene.gestures { tones[gesture.id] = position % tone_count + 1 }
  Palette { tones }
}

// While a touch has at most eight candidates, no two of them share a color.
spec fn tells_apart(palette: Palette, trial: Trial) -> Bool {
  candidates =
    trial.scene.gestures.filter(it => not own_fingers(trial.scene, trial.touch, it).is_empty())
  if candidates.size <= 8 {
    every a in candidates {
      every b in candidates { a.id == b.id or palette.tone(a.id) != palette.tone(b.id) }
    }
  }
}

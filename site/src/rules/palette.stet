// Gives each gesture one of eight colors, by its id. So it has the same one in every version of its
// scene, such as a saved case's.
import ./gesture { Id }
import ./replay { Trial, own_fingers }

const tone_count = 8

// The colors themselves are in style.css.
pub type Tone = Int where 1 <= it <= tone_count

pub type Palette { tones: Map<Id, Tone> }

pub fn Palette.tone(self, id: Id) -> Tone { @tones.get(id) else (id % tone_count + 1) }

// The lanes and the close-up are of the trial that's `shown`, which may be a preview. The map and
// the near misses stay with one's `own`.
pub fn Palette.new(own: Trial, shown: Trial) -> Palette {
  claim tells_apart(result, own) and tells_apart(result, shown)

  // A gesture has the color of its place in the list, unless a rival has that already.
  var tones = Map<Id, Tone>()
  for position, gesture in shown.scene.gestures { tones[gesture.id] = position % tone_count + 1 }
  for position, gesture in own.scene.gestures { tones[gesture.id] = position % tone_count + 1 }
  var palette = Palette { tones }
  (mine, seen) = (candidates(own), candidates(shown))
  palette.separate(mine, mine)

  // A preview doesn't recolor one's own candidates, if they each have a color to themselves.
  palette.separate(seen.filter(id => mine.size > tone_count or not mine.has(id)), seen)
  palette
}

fn candidates(trial: Trial) -> List<Id> {
  claim result == contenders(trial)

  under = trial.scene.controls_under(trial.touch.in_landing_order()[0].landing())
  prove every gesture in trial.scene.gestures {
    under.has(gesture.control) == not own_fingers(trial.scene, trial.touch, gesture).is_empty()
  }

  trial.scene.gestures.filter(gesture => under.has(gesture.control)).map(gesture => gesture.id)
}

// Gives a free color to each of `movable` that shares one with a rival, until they run out. Of two
// that share, it's the later that changes.
fn Palette.separate(edit self, movable: [Id], rivals: [Id]) {
  proved require every id in movable { rivals.has(id) }
  claim every id: Id { movable.has(id) or @tone(id) == old @tone(id) }
  claim if rivals.size <= tone_count {
    every id in movable { stands_out(self, id, rivals) }
  }

  for id in reverse movable {
    taken = rivals.filter(rival => rival != id).map(rival => @tone(rival))
    if taken.has(@tone(id)) { @tones[id] = free_tone(taken) else return }
  }
}

fn free_tone(taken: [Tone]) -> Tone? {
  claim if result is some(tone) { not taken.has(tone) } else { taken.size >= tone_count }

  for tone in 1..=tone_count {
    if not taken.has(tone) { return tone }
  }

  none
}

spec fn contenders(trial: Trial) -> [Id] {
  trial.scene.gestures
    .filter(gesture => not own_fingers(trial.scene, trial.touch, gesture).is_empty())
    .map(gesture => gesture.id)
}

spec fn stands_out(palette: Palette, id: Id, rivals: [Id]) -> Bool {
  every rival in rivals { rival == id or palette.tone(rival) != palette.tone(id) }
}

// While a touch has at most eight candidates, no two of them share a color.
spec fn tells_apart(palette: Palette, trial: Trial) -> Bool {
  ids = contenders(trial)
  ids.size > 8 or every id in ids { stands_out(palette, id, ids) }
}

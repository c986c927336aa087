import sim
import ./helpers { any_trial }
import ./replay { replay }
import ./story { stories }
import ./wiring { without_gestures }

fn lanes(trial: Trial) -> List<Id> {
  stories(trial, replay(trial.scene, trial.touch)).map(story => story.id)
}

// It has as many candidates as there are colors, if it can, among up to 40 gestures.
fn any_tight_trial() -> Trial {
  trial = any_trial()
  var surplus = lanes(trial)
  for _ in 0..min(8, surplus.size) { _ = surplus.remove(Sim.below(surplus.size)) }
  Trial { ..trial, scene: without_gestures(trial.scene, surplus) }
}

test "up to eight lanes have different colors, in one's own trial and a preview" (_run: u16) {
  (own, shown) = (any_tight_trial(), any_tight_trial())
  palette = Palette(own, shown)
  for ids in [lanes(own), lanes(shown)] {
    expect Set.of(ids.map(id => palette.tone(id))).size == ids.size
  }
}

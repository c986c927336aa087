// Brings a record that an earlier version of the page wrote up to date.
import ./record { Record }
import ./replay { Trial, lands_alike, outcome, wins_alike_if_it_lands_alike }
import ./scene { Scene }
import ./touch { Touch }

// A record from before controls included the screen's edges is given those, unless one of its
// fingers would then land elsewhere.
pub fn upgraded(record: Record) -> Record {
  claim result.winners == record.winners and identical(result.trial.touch, record.trial.touch)
  claim if record.winners == outcome(record.trial.scene, record.trial.touch) {
    result.winners == outcome(result.trial.scene, result.trial.touch)
  }

  touch = record.trial.touch
  var scene = upgraded_scene(record.trial.scene, touch)

  // A tab that still has the earlier page stores a new case again as if it were an old one.
  if not scene.includes_edges and record.winners != outcome(scene, touch) {
    scene = scene.with_edges()
  }

  Record {
    ..record,
    trial: Trial { scene, touch },
    former_scene: record.former_scene.map(it => upgraded_scene(it, touch)),
  }
}

fn upgraded_scene(scene: Scene, touch: Touch) -> Scene {
  claim outcome(result, touch) == outcome(scene, touch)

  updated = scene.with_edges()
  if not lands_alike(scene, updated, touch) { return scene }
  proof wins_alike_if_it_lands_alike(scene, updated, touch)
  updated
}

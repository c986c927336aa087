// Decides whether a case is "Changed", and whether it "Passes" or "Fails". The table, "Accept" and
// "Accept all" all go by this.
import ./cases { Case }
import ./replay { Trial, outcome }
import ./scene { Scene }
import ./should_win { is_met }

// What the table's marks mean, on this scene.
pub spec fn is_changed(case: Case, scene: Scene) -> Bool {
  case.trial.scene.name == scene.name
    and not case.agrees_with(scene, outcome(scene, case.trial.touch))
}

pub spec fn is_failing(case: Case, scene: Scene) -> Bool {
  case.trial.scene.name == scene.name
    and case.should_win is some(should_win)
    and not is_met(should_win, scene, outcome(scene, case.trial.touch))
}

// `edited` is the case with one's edits, as "Accept" would store it. `passes` is none until it's
// said who should win.
pub data Comparison { edited: Case, is_changed: Bool, passes: Bool? }

// Returns none for another screen's case.
pub fn compare(case: Case, scene: Scene) -> Comparison? {
  claim (result is none) == (case.trial.scene.name != scene.name)
  claim if result is some(it) {
    identical(it.edited.trial, Trial { scene, touch: case.trial.touch })
      and it.is_changed == is_changed(case, scene)
      and (it.passes is none) == (case.should_win is none)
      and (it.passes == false) == is_failing(case, scene)
  }

  if not case.belongs_to(scene) { return none }
  edited = case.moved_to(scene)
  Comparison {
    is_changed: not case.agrees_with(scene, edited.winners),
    passes: case.should_win.map(it => is_met(it, scene, edited.winners)),
    edited,
  }
}

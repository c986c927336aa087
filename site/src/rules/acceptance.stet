// Makes a case's winners on an edited scene the ones that it's saved with.
import ./cases { Case }
import ./comparison { compare, is_changed, is_failing }
import ./replay { outcome }
import ./scene { Scene }

// Returns none unless the case is "Changed".
pub fn accepted(case: Case, scene: Scene) -> Case? {
  claim (result is not none) == is_changed(case, scene)
  claim if result is some(after) {
    after.winners == outcome(scene, case.trial.touch) and not is_changed(after, scene)
  }

  claim if result is some(after) {
    after.name == case.name
      and after.trial.touch == case.trial.touch
      and after.id() == case.id()
      and after.should_win == case.should_win
  }

  // It counts on the same screens as before, and passes or fails on each as it did.
  claim if result is some(after) {
    every later: Scene {
      after.belongs_to(later) == case.belongs_to(later)
        and is_failing(after, later) == is_failing(case, later)
    }
  }

  compared = try compare(case, scene)
  if compared.is_changed { compared.edited } else { none }
}

// `cases` has just those that were accepted, as they now are. `left` counts those still "Changed".
pub data Acceptance { cases: List<Case> = [], left: Int = 0 }

// Accepts each case that's "Changed", unless it fails.
pub fn accept_unless_failing(cases: [Case], scene: Scene) -> Acceptance {
  claim result.cases
    == cases.filter_map(case => if is_failing(case, scene) { none } else { accepted(case, scene) })
  claim result.left == cases.count(case => is_changed(case, scene) and is_failing(case, scene))

  // No failure loses its mark unasked.
  claim every case in result.cases { not is_failing(case, scene) }

  var acceptance = Acceptance {}
  for case in cases {
    compared = compare(case, scene) else continue
    if not compared.is_changed { continue }
    if compared.passes == false {
      acceptance.left += 1
    } else {
      acceptance.cases.push(compared.edited)
    }
  }

  acceptance
}

// Test cases. Each has its own copy of the scene, so no later edit can change how it replays.
import ./gesture { Id }
import ./identity { identify }
import ./layout { with_control }
import ./preview { Preview }
import ./replay { Outcome, Trial, outcome }
import ./scene { Control, Name, Scene, ids_differ }
import ./should_win { ShouldWin }

// The page shows, replays and exports only these, and each reproduces its stated outcome.
pub type Case {
  pub readonly name: Text,
  pub readonly trial: Trial,
  pub readonly winners: Outcome,
  pub readonly should_win: ShouldWin? = none,
  // The scene that it was first saved with, while it has another.
  pub readonly former_scene: Scene? = none,
}
  claim @winners == outcome(@trial.scene, @trial.touch)

pub fn Case.new(name: Str, take trial: Trial) -> Case {
  claim result.name == name and identical(result.trial, trial) and result.should_win is none
  claim result.former_scene is none

  winners = outcome(trial.scene, trial.touch)
  Case { name, trial, winners }
}

// A case that was saved earlier. Its winners are worked out afresh.
pub fn Case.rebuilt(name: Str, trial: Trial, should_win: ShouldWin?, former_scene: Scene?) -> Case {
  Case { ..Case(name, trial), should_win, former_scene }
}

// Who should win has no bearing on how the case replays.
pub fn Case.wanting(self, take should_win: ShouldWin?) -> Case {
  claim result.name == @name and identical(result.trial, @trial) and result.winners == @winners
  claim result.should_win == should_win and identical(result.former_scene, @former_scene)

  Case { ..self, should_win }
}

// Two cases are the same case if they have the same id, which is the trial that they were first
// saved with. The present trial won't do, since accepting can give two cases the same one.
pub data CaseId { first_trial: Trial }

pub fn CaseId.of(trial: Trial, former_scene: Scene?) -> CaseId {
  CaseId { first_trial: Trial { ..trial, scene: former_scene else trial.scene } }
}

pub fn Case.id(self) -> CaseId {
  claim result.first_trial.touch == @trial.touch
  claim if @former_scene is none { result.first_trial == @trial }

  CaseId.of(@trial, @former_scene)
}

pub fn case_with_id(cases: [Case], id: CaseId) -> Case? {
  cases.first_where(case => case.id() == id)
}

pub fn has_id(cases: [Case], id: CaseId) -> Bool { cases.any(case => case.id() == id) }

// The case that was first saved with this trial, or else one that has it now.
pub fn case_with_trial(cases: [Case], trial: Trial) -> Case? {
  case_with_id(cases, CaseId { first_trial: trial })
    else cases.first_where(case => case.trial == trial)
}

// The same case on another scene, with the winners that its touch has there.
pub fn Case.moved_to(self, scene: Scene) -> Case {
  claim identical(result.trial, Trial { scene, touch: @trial.touch })
  claim result.name == @name and result.should_win == @should_win
  claim result.id() == @id()

  first = @id().first_trial.scene
  Case {
    ..self,
    trial: Trial { ..@trial, scene },
    winners: outcome(scene, @trial.touch),
    former_scene: if scene == first { none } else { first },
  }
}

// Only such a case is compared with a scene.
pub fn Case.belongs_to(self, scene: Scene) -> Bool { @trial.scene.name == scene.name }

// Whether the winners on an edited scene are those that the case was saved with.
pub fn Case.agrees_with(self, scene: Scene, winners: Outcome) -> Bool {
  // No change of winner goes unmarked, even if a new gesture has taken the old one's id.
  claim if result { winners == @winners }
  claim if result {
    every id in winners {
      scene.gesture(id)?.serial == @trial.scene.gesture(id)?.serial
    }
  }

  // No case is marked before there's been an edit.
  claim if identical(scene, @trial.scene) and winners == @winners { result }

  winners == @winners and winners.all(id => is_same_gesture(@trial.scene, scene, id))
}

fn is_same_gesture(then: Scene, now: Scene, id: Id) -> Bool {
  if identify(then, id) is some(gesture) { gesture.is_in(now) } else { identify(now, id) is none }
}

// Renaming a control doesn't mark a case that still has its winners.
pub proof fn outlasts_a_rename(case: Case, control: Control, name: Name) {
  require case.trial.scene.controls.has(control)
  claim if with_control(case.trial.scene, control.renamed(name)) returns scene {
    case.agrees_with(scene, case.winners)
  }

  ids_differ(case.trial.scene)
  if with_control(case.trial.scene, control.renamed(name)) returns scene {
    prove every id: Id {
      scene.controls.find_where(it => it.id == id)
        == case.trial.scene.controls.find_where(it => it.id == id)
    }

    prove every id: Id {
      scene.control(id)?.first_name() == case.trial.scene.control(id)?.first_name()
    }
  }
}

// What the Save buttons store.
pub fn Case.of(preview: Preview) -> Case { Case(preview.title, preview.trial) }

// One case as it's written down, and the check that makes a case of it again.
import json { Json }
import ./cases { Case, CaseId }
import ./replay { Outcome, Trial, outcome }
import ./scene { Scene }
import ./should_win { ShouldWin }

// A case as it's written in the browser's storage or in a file, where anyone may have changed it.
pub data Record {
  name: Text,
  winners: Outcome,
  trial: Trial,
  should_win: ShouldWin? = none,
  former_scene: Scene? = none,
}

pub Record is Json

pub fn Record.of(case: Case) -> Record {
  Record {
    name: case.name,
    winners: case.winners,
    trial: case.trial,
    should_win: case.should_win,
    former_scene: case.former_scene,
  }
}

pub fn Record.id(self) -> CaseId { CaseId.of(@trial, @former_scene) }

// Whether it's the same case, and has that case's present trial and winners too. The name and
// "Should win" may differ.
pub fn Record.is_up_to_date_with(self, case: Case) -> Bool {
  @trial == case.trial and @winners == case.winners and @id() == case.id()
}

// Replays the record, and returns none if it doesn't end as it says.
pub fn Record.verified(self) -> Case? {
  claim (result is none) == (@winners != outcome(@trial.scene, @trial.touch))
  claim if result is some(case) { case.winners == @winners and identical(case.trial, @trial) }
  claim if result is some(case) { case.should_win == @should_win }
  claim if result is some(case) { case.id() == @id() }

  case = Case.rebuilt(@name, @trial, @should_win, @former_scene)
  if case.winners == @winners { case } else { none }
}

// Proves that a near miss is saved with the winners that the page showed for it.
import ./cases { Case }
import ./nudge { Knob }
import ./outcome_map { Cell, Survey, Tile }
import ./replay { Trial, outcome }
import ./search { Direction, Findings, NearMiss, nearest_miss }

// Saving a near miss keeps the outcome that the search gave for it.
pub proof fn keeps_stated_outcome(trial: Trial, knob: Knob, direction: Direction, name: Str) {
  claim if nearest_miss(trial, knob, direction) is some(miss) {
    Case(name, Trial { ..trial, touch: miss.touch }).winners == miss.outcome
  }
}

// A case saved from the list has the winners that it was listed under, on the same screen.
pub proof fn keeps_listed_outcome(findings: Findings, miss: NearMiss) {
  require findings.misses.has(miss)
  claim if findings.preview_of(miss) returns preview {
    case = Case.of(preview)
    case.winners == miss.outcome and identical(case.trial.scene, findings.trial.scene)
  }
}

// A case saved from the map has the winners that its tile showed, on the same screen. The middle
// tile is one's own touch, which has no preview.
pub proof fn keeps_mapped_outcome(survey: Survey, tile: Tile) {
  require survey.tiles.has(tile)
  claim if survey.preview_of(tile.cell) returns found {
    match found {
      some(preview) => Case.of(preview).winners == tile.outcome
        and identical(Case.of(preview).trial.scene, survey.trial.scene)
      none => tile.cell == Cell { column: 0, row: 0 }
        and tile.outcome == outcome(survey.trial.scene, survey.trial.touch)
    }
  }
}

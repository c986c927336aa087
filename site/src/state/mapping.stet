// Works out the outcome map in the background, once the near misses are known.
import ../rules/nudge { Knob }
import ../rules/nudge_names { describe_all }
import ../rules/outcome_map { Axes, Cell, Tile, choose_axes, half_height, tiles_in_row }
import ../rules/preview { Preview }
import ../rules/replay { Trial }
import ./editor
import ./nearby
import ./slices { is_tired, rest }

pub data Survey { trial: Trial, axes: Axes, tiles: List<Tile> }

// It's none in the middle, and where there's no tile.
pub fn Survey.preview_of(self, cell: Cell) -> Preview? {
  nudges = @axes.nudges(cell)
  if nudges.is_empty() { return none }
  touch = try @axes.touch_at(@trial.touch, cell)
  Preview { title: describe_all(nudges, @trial.touch), trial: Trial { ..@trial, touch } }
}

var chosen: List<Knob> = []
pub var survey: Survey? = none

live axes = nearby.findings.map(it => choose_axes(it.trial.touch, it.misses, @chosen))
pub live is_surveying = @survey?.trial != editor.own or @survey?.axes != @axes

task map_outcomes {
  restart on nearby.findings, @axes

  trial = copy (nearby.findings?.trial else return)
  knobs = copy (@axes else return)
  var tiles = List<Tile>()
  var rested_at = await rest()
  for row in -half_height..=half_height {
    tiles.extend(tiles_in_row(trial, knobs, row))
    if is_tired(rested_at) { rested_at = await rest() }
  }

  @survey = Survey { trial, axes: knobs, tiles }
}

// Choosing the knob that the other axis has swaps the two.
pub fn choose_across(knob: Knob) {
  now = @axes else return
  @chosen = [knob, if knob == now.down { now.across } else { now.down }]
}

pub fn choose_down(knob: Knob) {
  now = @axes else return
  @chosen = [if knob == now.across { now.down } else { now.across }, knob]
}

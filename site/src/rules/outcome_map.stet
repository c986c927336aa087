// Who wins when two knobs are turned at once, on a grid with the trial's own touch in the middle.
import ./nudge { Knob, Nudge, broad_knobs, nudged }
import ./replay { Outcome, Trial, outcome }
import ./search { NearMiss }
import ./touch { Touch }

// How many cells there are on each side of the middle one.
pub const half_width = 15
pub const half_height = 10

// Columns count to the right from the middle, and rows count down from it.
pub data Cell { column: Int, row: Int }
pub data Axes { across: Knob, down: Knob }
pub data Tile { cell: Cell, outcome: Outcome }

pub fn Axes.nudges(self, cell: Cell) -> List<Nudge> {
  both: List<Nudge> = [
    Nudge { knob: @across, amount: @across.reach * cell.column / half_width },
    Nudge { knob: @down, amount: @down.reach * cell.row / half_height },
  ]
  both.filter(nudge => nudge.amount != 0)
}

pub fn Axes.touch_at(self, touch: Touch, cell: Cell) -> Touch? {
  var changed = touch
  for nudge in @nudges(cell) { changed = try nudged(changed, nudge) }
  changed
}

// A cell has no tile if its nudges don't leave a valid touch.
pub fn tiles_in_row(trial: Trial, axes: Axes, row: Int) -> List<Tile> {
  var tiles = List<Tile>()
  for column in -half_width..=half_width {
    cell = Cell { column, row }
    touch = axes.touch_at(trial.touch, cell) else continue
    tiles.push(Tile { cell, outcome: outcome(trial.scene, touch) })
  }

  tiles
}

// Keeps the knobs that someone has chosen, if the touch still has them, and fills in with those
// that the outcome is most sensitive to. `misses` are nearest first.
pub fn choose_axes(touch: Touch, misses: [NearMiss], chosen: [Knob]) -> Axes {
  usable = broad_knobs(touch)
  wanted =
    (chosen.list() + misses.map(miss => miss.nudge.knob) + usable).filter(it => usable.has(it))
  down =
    wanted.first_where(knob => knob != wanted[0]) else panic("every touch has five broad knobs")
  Axes { across: wanted[0], down }
}

// Each outcome with its percentage of the tiles, commonest first.
pub fn shares(tiles: [Tile]) -> List<(Outcome, Int)> {
  tiles
    .group_by(tile => tile.outcome)
    .map((winners, its) => (winners, its.size))
    .sorted_by(((_, count)) => -count)
    .map(((winners, count)) => (winners, (count * 100 + tiles.size / 2) / tiles.size))
}

// Who wins when two knobs are turned at once, on a grid with the trial's own touch in the middle.
import ./nudge { Knob, Nudge, broad_knobs, nudged }
import ./nudge_names { describe_all }
import ./preview { Preview }
import ./replay { Outcome, Trial, outcome }
import ./search { NearMiss }
import ./touch { Touch }

// How many cells there are on each side of the middle one.
pub const half_width = 15
pub const half_height = 10

// Columns count to the right from the middle, and rows count down from it.
pub type Column = Int where -half_width <= it <= half_width
pub type Row = Int where -half_height <= it <= half_height
pub data Cell { column: Column, row: Row }
pub data Axes { across: Knob, down: Knob }
pub data Tile { cell: Cell, outcome: Outcome }

pub fn Axes.nudges(self, cell: Cell) -> List<Nudge> {
  both: List<Nudge> = [
    Nudge { knob: @across, amount: @across.reach * cell.column / half_width },
    Nudge { knob: @down, amount: @down.reach * cell.row / half_height },
  ]
  both.filter(nudge => nudge.amount != 0)
}

pub fn Axes.touch_at(self, touch: Touch, cell: Cell) -> Touch? {
  var changed = touch
  for nudge in @nudges(cell) { changed = try nudged(changed, nudge) }
  changed
}

// The map that the page shows. A cell has no tile if its nudges don't leave a valid touch.
pub type Survey {
  pub readonly trial: Trial,
  pub readonly axes: Axes,
  pub readonly tiles: List<Tile>,
}
  claim every tile in @tiles { is_true_of(@trial, @axes, tile) }
  claim every row in -half_height..=half_height { fills_row(@trial, @axes, @tiles, row) }

spec fn is_true_of(trial: Trial, axes: Axes, tile: Tile) -> Bool {
  axes.touch_at(trial.touch, tile.cell) is some(touch)
    and tile.outcome == outcome(trial.scene, touch)
}

spec fn fills_row(trial: Trial, axes: Axes, tiles: [Tile], row: Row) -> Bool {
  every column in -half_width..=half_width {
    cell = Cell { column, row }
    axes.touch_at(trial.touch, cell) is none or tiles.any(tile => tile.cell == cell)
  }
}

pub fn Survey.new(take trial: Trial, axes: Axes) -> Survey {
  claim identical(result.trial, trial) and result.axes == axes
  claim terminates
  claim never panics

  var tiles = List<Tile>()
  for row in -half_height..=half_height { tiles.extend(tiles_in_row(trial, axes, row)) }
  Survey { trial, axes, tiles }
}

fn tiles_in_row(trial: Trial, axes: Axes, row: Row) -> List<Tile> {
  claim every tile in result { is_true_of(trial, axes, tile) }
  claim fills_row(trial, axes, result, row)

  var tiles = List<Tile>()
  for column in -half_width..=half_width {
    cell = Cell { column, row }
    touch = axes.touch_at(trial.touch, cell) else continue
    tiles.push(Tile { cell, outcome: outcome(trial.scene, touch) })
  }

  tiles
}

// The side that a cell shares with the one to its right, or the one below it.
pub data Border { cell: Cell, neighbor: Cell }

// There's a border between neighboring tiles exactly where their outcomes differ.
pub fn Survey.borders(self) -> List<Border> {
  claim every border: Border { result.has(border) == divides(@tiles, border) }

  @tiles.flat_map(tile => {
    @tiles
      .filter(other => other.cell.follows(tile.cell) and other.outcome != tile.outcome)
      .map(other => Border { cell: tile.cell, neighbor: other.cell })
  })
}

fn Cell.follows(self, cell: Cell) -> Bool {
  if @row == cell.row {
    @column == cell.column + 1
  } else {
    @row == cell.row + 1 and @column == cell.column
  }
}

spec fn divides(tiles: [Tile], border: Border) -> Bool {
  (across, down) =
    (border.neighbor.column - border.cell.column, border.neighbor.row - border.cell.row)
  across >= 0 and down >= 0 and across + down == 1 and any a in tiles {
    any b in tiles {
      a.cell == border.cell and b.cell == border.neighbor and a.outcome != b.outcome
    }
  }
}

// It's none in the middle, and where there's no tile.
pub fn Survey.preview_of(self, cell: Cell) -> Preview? {
  nudges = @axes.nudges(cell)
  if nudges.is_empty() { return none }
  touch = try @axes.touch_at(@trial.touch, cell)
  title = describe_all(nudges, @trial.touch)
  Preview { title, trial: Trial { ..@trial, touch }, origin: @trial }
}

// Where an arrow key leads from a cell: over any gap to the next tile, or nowhere if there's none.
pub fn Survey.step_from(self, cell: Cell, across: Int, down: Int) -> Cell {
  claim result == cell or @tiles.any(tile => tile.cell == result)

  for steps in 1..=2 * half_width {
    column = Column.of(cell.column + across * steps) else break
    row = Row.of(cell.row + down * steps) else break
    next = Cell { column, row }
    if @tiles.any(tile => tile.cell == next) { return next }
  }

  cell
}

// Keeps the knobs that someone has chosen, if the touch still has them, and fills in with those
// that the outcome is most sensitive to. `misses` are nearest first.
pub fn choose_axes(touch: Touch, misses: [NearMiss], chosen: [Knob]) -> Axes {
  usable = broad_knobs(touch)
  wanted =
    (chosen.list() + misses.map(miss => miss.nudge.knob) + usable).filter(it => usable.has(it))
  down =
    wanted.first_where(knob => knob != wanted[0]) else panic("every touch has five broad knobs")
  Axes { across: wanted[0], down }
}

// Each outcome with its percentage of the tiles, commonest first.
pub fn shares(tiles: [Tile]) -> List<(Outcome, Int)> {
  tiles
    .group_by(tile => tile.outcome)
    .map((winners, its) => (winners, its.size))
    .sorted_by(((_, count)) => -count)
    .map(((winners, count)) => (winners, (count * 100 + tiles.size / 2) / tiles.size))
}

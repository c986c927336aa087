import sim
import ./examples { Example }
import ./helpers { any_touch }
import ./touch { finger }

fn tile_at(survey: Survey, column: Column, row: Row) -> Outcome? {
  survey.tiles.first_where(tile => tile.cell == Cell { column, row })?.outcome
}

// Each column is 2 pt and each row is 3. The Reply button covers 28 up to 112 across, and 332 up
// to 368 down, so it has the 21 columns up to 5 and the 12 rows from -6 to 5.
test "the map of a tap shows the edges of the button" {
  touch = Touch { fingers: [finger([(0, 100, 350), (80, 100, 350)])] }
  survey = Survey(Trial { ..Example.inbox.trial, touch }, Axes { across: :shift_x, down: :shift_y })
  expect survey.tiles.size == 31 * 21
  for tile in survey.tiles {
    is_on_button = tile.cell.column <= 5 and -6 <= tile.cell.row <= 5
    expect tile.outcome == if is_on_button { [8] } else { [6] }
  }

  expect shares(survey.tiles) == [([6], 61), ([8], 39)]
}

// Each column is 3⅓% of the pace, rounded toward nothing, so the fourth is 13%.
test "a cell whose touch would outlast the timeline has no tile and no preview" {
  touch = Touch { fingers: [finger([(0, 200, 300), (3600, 200, 300)])] }
  survey = Survey(Trial { ..Example.inbox.trial, touch }, Axes { across: :pace, down: :turn })
  expect tile_at(survey, 3, 0) == [7] and tile_at(survey, 4, 0) is none
  expect survey.preview_of(Cell { column: 3, row: 0 })?.title == "Touch takes 10% more time"
  expect survey.preview_of(Cell { column: 4, row: 0 }) is none
}

test "the arrow keys lead from the middle to every tile, and nowhere else" (_run: u16) {
  touch = any_touch()
  axes = Axes { across: sim.one_of(broad_knobs(touch)), down: sim.one_of(broad_knobs(touch)) }
  survey = Survey(Trial { ..Example.blank.trial, touch }, axes)
  var reached = Set.of([Cell { column: 0, row: 0 }])
  for (across, down) in [(-1, 0), (1, 0), (0, -1), (0, 1)] {
    for start in copy reached {
      var cell = survey.step_from(start, across, down)
      while not reached.has(cell) {
        reached.add(cell)
        cell = survey.step_from(cell, across, down)
      }
    }
  }

  expect reached.size == survey.tiles.size and survey.tiles.all(tile => reached.has(tile.cell))
}

// The button's region reaches the map's left edge, so it has three sides.
test "the borders go around the button" {
  touch = Touch { fingers: [finger([(0, 100, 350), (80, 100, 350)])] }
  survey = Survey(Trial { ..Example.inbox.trial, touch }, Axes { across: :shift_x, down: :shift_y })
  borders = survey.borders()
  expect borders.size == 21 + 12 + 21
  expect borders.count(it => it.cell.row == -7 and it.neighbor.row == -6) == 21
  expect borders.count(it => it.cell.column == 5 and it.neighbor.column == 6) == 12
  expect borders.count(it => it.cell.row == 5 and it.neighbor.row == 6) == 21
}

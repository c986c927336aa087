// A picture of who wins all around the touch. A click on a tile previews it.
import icons { Icon }
import ../rules/nudge { Knob, broad_knobs }
import ../rules/nudge_names { ends, knob_name }
import ../rules/outcome_map { Cell, Survey, half_height, half_width, shares }
import ../rules/summary { clause, names }
import ../state/dragging
import ../state/editor
import ../state/mapping
import ../state/nearby
import ./guard { Guard }
import ./tones { outcome_tones }

const columns = half_width * 2 + 1
const rows = half_height * 2 + 1
const middle = Cell { column: 0, row: 0 }

pub view MapView() {
  <div class="outcome-map" aria-busy={mapping.is_surveying}>
    if mapping.survey is some(survey) {
      <div class="axes">
        <KnobPicker
          label="Across"
          arrow={icons.move_horizontal}
          survey={survey}
          knob={survey.axes.across}
          on.pick={mapping.choose_across(value)}
        />
        <KnobPicker
          label="Down"
          arrow={icons.move_vertical}
          survey={survey}
          knob={survey.axes.down}
          on.pick={mapping.choose_down(value)}
        />
      </div>
      <Grid survey={survey}/>
    }
  </div>
}

view KnobPicker(label: Str, arrow: icons.Drawing, survey: Survey, knob: Knob, on.pick: Knob) {
  live knobs = broad_knobs(survey.trial.touch)

  <label>
    <Icon name={arrow}/>
    // The options go by their places, and another touch can have other knobs.
    <Guard meaning={@knobs}>
      <select
        aria-label={label}
        value={@knobs.find(knob) else 0}
        on.change={on.pick(@knobs[value])}
      >
        for i, choice in @knobs key i { <option value={i}>{knob_name(choice)}</option> }
      </select>
    </Guard>
  </label>
}

view Grid(survey: Survey) {
  var pointed: Cell? = none
  var clicked = middle
  var pressed: Survey? = none
  live scene = survey.trial.scene
  live borders = survey.borders()
  live is_previewed = editor.preview is not none and survey.preview_of(@clicked) == editor.preview
  live current = if @is_previewed { @clicked } else { middle }

  fn pick(cell: Cell) {
    @clicked = cell
    if survey.preview_of(cell) is some(preview) {
      nearby.show(preview)
    } else {
      editor.leave_preview()
    }
  }

  // Another map may have been drawn since the button went down. A `Guard` would have to go around
  // the whole map, and would lose a click on a tile that means what it did, so this does its job.
  fn click(cell: Cell) {
    if meaning(@pressed.take() else survey, cell) == meaning(survey, cell) { pick(cell) }
  }

  fn step(event: KeyEvent) {
    (across, down) = dragging.arrow(event.key) else return
    event.prevent_default()
    pick(survey.step_from(@current, across, down))
  }

  <div class="plot">
    <Ends class="down" knob={survey.axes.down}/>
    <svg
      viewBox="{-half_width} {-half_height} {columns} {rows}"
      role="button"
      tabindex="0"
      aria-label="Map of who wins nearby touches. The arrow keys preview them."
      on.keydown={step(event)}
      on.pointermove={@pointed = cell_under(event)}
      on.pointerleave={@pointed = none}
      on.pointerdown={@pressed = survey}
      on.click={click(cell_under(event))}
    >
      for tile in survey.tiles key tile.cell {
        <rect
          class="tile {outcome_tones(tile.outcome)}"
          x={tile.cell.column}
          y={tile.cell.row}
          width="1"
          height="1"
        />
      }
      for border in @borders key border {
        <line
          class="border"
          x1={border.neighbor.column}
          y1={border.neighbor.row}
          x2={border.cell.column + 1}
          y2={border.cell.row + 1}
        />
      }
      <circle class="own" cx="0.5" cy="0.5" r="0.5"/>
      if @is_previewed {
        <rect class="outline" x={@clicked.column} y={@clicked.row} width="1" height="1"/>
      }
    </svg>
    <Ends class="across" knob={survey.axes.across}/>
  </div>
  <ul class="legend">
    for (outcome, percent) in shares(survey.tiles) key outcome {
      <li class={outcome_tones(outcome)}>
        <span class="swatch"></span>
        "{names(@scene, outcome)} {if percent == 0 { "<1" } else { "{percent}" }}%"
      </li>
    }
  </ul>
  <p class="note caption">
    {meaning(survey, @pointed) else "The dot is your touch. Click a tile to preview it."}
  </p>
}

view Ends(knob: Knob, ...div) {
  live words = ends(knob)

  <div ...>
    <span>"{knob.reach}{knob.unit} {@words.0}"</span>
    <span>"{knob.reach}{knob.unit} {@words.1}"</span>
  </div>
}

fn cell_near(column: Int, row: Int) -> Cell {
  Cell { column: column.clamp(-half_width, half_width), row: row.clamp(-half_height, half_height) }
}

fn cell_under(event: PointerEvent) -> Cell {
  column = (event.x / event.width * F64(columns)).to_int_clamped(0, columns)
  row = (event.y / event.height * F64(rows)).to_int_clamped(0, rows)
  cell_near(column - half_width, row - half_height)
}

// What a tile would preview, and who would win that. The dot and a gap in the map have none.
fn meaning(survey: Survey, cell: Cell?) -> Text? {
  tile = try survey.tiles.first_where(it => it.cell == cell)
  preview = try survey.preview_of(tile.cell)
  "{preview.title}: {clause(survey.trial.scene, tile.outcome)}."
}

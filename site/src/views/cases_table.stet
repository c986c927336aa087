// The saved test cases, each beside what its touch does with the thresholds as they are now.
import fields
import icons { Icon }
import uploads
import extra/data_table
import ../rules/cases { Case }
import ../rules/comparison { Comparison, compare }
import ../rules/preview { Preview }
import ../rules/summary { names }
import ../state/accepting
import ../state/case_files
import ../state/editor
import ../state/nearby
import ../state/playback
import ../state/saved_cases
import ./fix_list { FixList }
import ./guard { Guard, ItemButton }
import ./inputs { IconButton }
import ./save_button { SaveButton }
import ./should_win_menu { ShouldWinMenu, wanted_names }
import ./tones { outcome_tones }

// What a row says. The table sorts by the texts, and `passes` is none unless the case counts.
data Line {
  number: Int,
  name: Text,
  saved: Text,
  wanted: Text,
  now: Text,
  is_changed: Bool,
  passes: Bool?,
}

Line is fields.Fields

pub view CasesTable() {
  live columns = [
    data_table.column("name", "Case"),
    data_table.column("saved", "When saved"),
    data_table.column("now", "With your edits"),
    data_table.column("wanted", "Should win"),
    data_table.actions_column("Actions", width: 90),
  ]
  live comparisons = saved_cases.all.map(case => compare(case, editor.own_scene))
  live lines =
    List.filled_by(@comparisons.size, i => line_for(i + 1, saved_cases.all[i], @comparisons[i]))
  live table = data_table.table(@lines, line => "{line.number}", @columns, is_paged: false)

  <Buttons
    results={@lines.filter_map(line => line.passes)}
    changed={@lines.filter(line => line.is_changed)}
  />
  if saved_cases.is_unreadable {
    <p class="alert warning">
      "The test cases stored in this browser can't be read. Saving one will replace them."
    </p>
  } else if saved_cases.hidden_count > 0 {
    <p class="alert warning">
      "Left out: {saved_cases.hidden_count.with_noun("stored case", "stored cases")} that didn't replay as stated."
    </p>
  }
  if @lines.is_empty() {
    <p class="note">
      "No test cases yet. Save a near miss and say who should win it, to find the settings that make it so."
    </p>
  } else {
    <div class="cases">
      <data_table.Table table={@table} label="Test cases" class="in-pane">
        view cell(line, field) {
          if saved_cases.all.get(line.number - 1) is some(case) {
            comparison = @comparisons[line.number - 1]

            // A row's number is another case's once one above it is deleted.
            <Guard meaning={case.id()}>
              <CaseCell line={line} case={case} comparison={comparison} field={field}/>
            </Guard>
          }
        }
      </data_table.Table>
    </div>
  }
  if @lines.any(line => line.passes == false) { <FixList/> }
}

view Buttons(results: [Bool], changed: [Line]) {
  live passing = results.count(it => it)

  // This takes the focus when "Accept all" goes.
  <div class="buttons" tabindex="-1">
    <SaveButton
      preview={Preview { title: "Touch as drawn", trial: editor.draft_or_own }}
      save="Save my touch"
      saved="Save my touch"
      class="small"
    />
    <strong class="total" role="status">
      if not results.is_empty() { "{@passing} of {results.size} pass" }
    </strong>
    if not changed.is_empty() {
      // It may accept only the cases, and the winners, that the table showed.
      <Guard meaning={changed.list()}>
        <ItemButton class="small" on.click={accepting.accept_all()}>"Accept all"</ItemButton>
      </Guard>
    }
    <span class="files">
      <uploads.FileButton
        class="ghost small"
        accept=".json,application/json"
        on.files={for file in value { case_files.import_file(file) }}
      >
        <Icon name={icons.upload}/>
        "Import"
      </uploads.FileButton>
      <button
        class="ghost small"
        disabled={saved_cases.all.is_empty()}
        on.click={case_files.download()}
      >
        <Icon name={icons.download}/>
        "Export JSON"
      </button>
    </span>
  </div>
}

view CaseCell(line: Line, case: Case, comparison: Comparison?, field: Str) {
  match field {
    "name" => <span class="case">
      "{line.number}. {line.name}" <small>{case.trial.scene.name}</small>
      if saved_cases.is_marked_unsaved(case) {
        <SaveButton
          preview={Preview { title: case.name, trial: case.id().first_trial }}
          class="small"
          aria-label="Case {line.number} is not saved. Try again"
        />
      }
    </span>
    "saved" => <Winner case={case}/>
    "now" => match comparison {
      some(it) => <WithEdits line={line} case={case} edited={it.edited}/>
      none => <span class="winner muted">"Another screen"</span>
    }
    "wanted" => <span class="wanted">
      <ShouldWinMenu case={case} aria-label="Should win case {line.number}"/>
      if line.passes is some(passes) { <Result case={case} passes={passes}/> }
    </span>
    else => <span class="actions">
      <IconButton
        label="Replay case {line.number}"
        icon={icons.play}
        on.click={play(Preview { title: case.name, trial: case.trial })}
      />
      <IconButton
        label="Delete case {line.number}"
        icon={icons.trash_2}
        on.click={saved_cases.remove(case)}
      />
    </span>
  }
}

view WithEdits(line: Line, case: Case, edited: Case) {
  // This takes the focus when "Accept" goes.
  <span class="edited" tabindex="-1">
    <ItemButton
      class="plain with-edits"
      aria-label="Replay case {line.number} with your edits"
      on.click={play(Preview { title: "{case.name}, with your edits", trial: edited.trial })}
    >
      <Winner case={edited}/>
    </ItemButton>
    if line.is_changed {
      <span class="change">
        <span class="badge warning">"Changed"</span>
        // An edit can give the case another winner than the one that was shown.
        <Guard meaning={line.now}>
          <ItemButton
            class="small"
            aria-label="Accept case {line.number}"
            on.click={accepting.accept(case)}
          >
            "Accept"
          </ItemButton>
        </Guard>
      </span>
    }
  </span>
}

view Result(case: Case, passes: Bool) {
  if passes {
    <span class="badge success">"Passes"</span>
  } else {
    <span class="badge danger">"Fails"</span>
  }
  for i, gesture in case.should_win else [] key i {
    if not gesture.is_in(editor.own_scene) { <small>"{gesture.label()} is gone."</small> }
  }
}

view Winner(case: Case) {
  <span class="winner {outcome_tones(case.winners)}">
    <span class="swatch"></span>{winner_names(case)}
  </span>
}

fn winner_names(case: Case) -> Text { names(case.trial.scene, case.winners) }

fn line_for(number: Int, case: Case, comparison: Comparison?) -> Line {
  Line {
    number,
    name: case.name,
    saved: winner_names(case),
    wanted: wanted_names(case),
    now: comparison.map(it => winner_names(it.edited)) else "",
    is_changed: comparison?.is_changed == true,
    passes: comparison?.passes,
  }
}

fn play(preview: Preview) {
  nearby.show(preview)
  playback.toggle()
  Window.scroll_into_view("outcome")
}

// The bar along the top of the page.
import icons { Icon }
import widgets/menus
import ../rules/examples { Example }
import ../rules/replay { Trial }
import ../state/commands
import ../state/editor
import ../state/inspector
import ../state/playback
import ../state/recorder
import ./inputs { IconButton }

pub view Toolbar() {
  <header class="toolbar">
    <h1><Icon name={icons.pointer}/>"Touch Gesture Timeline"</h1>
    <p class="tagline">"See which gesture wins a touch, and how narrowly."</p>
    <IconButton
      label="Undo"
      icon={icons.undo_2}
      disabled={not editor.can_undo}
      on.click={editor.undo_step()}
    />
    <IconButton
      label="Redo"
      icon={icons.redo_2}
      disabled={not editor.can_redo}
      on.click={editor.redo_step()}
    />
    <IconButton
      label="How it works"
      icon={icons.circle_question_mark}
      on.click={commands.run(:help)}
    />
    if not editor.replaced.is_empty() {
      <menus.Menu class="bring-back">
        view label() { <Icon name={icons.history}/> "Bring back" }
        for i, trial in editor.replaced key i {
          <menus.MenuItem on.click={bring_back(trial)}>
            "{i + 1}. {trial.scene.name}"
          </menus.MenuItem>
        }
      </menus.Menu>
    }
    <menus.Menu>
      view label() { "Examples" <Icon name={icons.chevron_down}/> }
      for example in Example.all {
        <menus.MenuItem on.click={open_example(example)}>{example.title}</menus.MenuItem>
      }
    </menus.Menu>
  </header>
}

action open_example(example: Example) {
  skip if running

  if not await editor.ask_to_replace_own(example.trial) { return }
  start_afresh()
  if example is :blank { inspector.show(:layout) }
}

fn bring_back(trial: Trial) {
  editor.replace_own_unasked(trial)
  start_afresh()
}

fn start_afresh() {
  recorder.stop()
  playback.reset()
  inspector.pick_control(none)
}

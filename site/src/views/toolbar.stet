// The bar along the top of the page.
import icons { Icon }
import widgets/menus
import ../rules/examples { Example }
import ../state/commands
import ../state/editor
import ../state/inspector
import ../state/playback
import ../state/recorder
import ./inputs { IconButton }

pub view Toolbar() {
  <header class="toolbar">
    <h1><Icon name={icons.pointer}/>"Touch Gesture Timeline"</h1>
    <p class="tagline">"See which gesture wins a touch, and how narrowly."</p>
    <IconButton
      label="Undo"
      icon={icons.undo_2}
      disabled={not editor.can_undo}
      on.click={editor.undo_step()}
    />
    <IconButton
      label="Redo"
      icon={icons.redo_2}
      disabled={not editor.can_redo}
      on.click={editor.redo_step()}
    />
    <IconButton
      label="How it works"
      icon={icons.circle_question_mark}
      on.click={commands.run(:help)}
    />
    <menus.Menu>
      view label() { "Examples" <Icon name={icons.chevron_down}/> }
      for example in Example.all {
        <menus.MenuItem on.click={open_example(example)}>{example.title}</menus.MenuItem>
      }
    </menus.Menu>
  </header>
}

action open_example(example: Example) {
  skip if running

  if not await editor.replace_own(example.trial) { return }
  recorder.stop()
  playback.reset()
  inspector.pick_control(none)
  if example is :blank { inspector.show(:layout) }
}

// The bar along the top of the page.
import icons { Icon }
import widgets/menus
import ../rules/examples { Example }
import ../state/editor
import ./inputs { IconButton }

pub view Toolbar() {
  <header class="toolbar">
    <h1><Icon name={icons.pointer}/>"Touch Gesture Timeline"</h1>
    <p class="tagline">"See which gesture wins a touch, and how narrowly."</p>
    <IconButton
      label="Undo"
      icon={icons.undo_2}
      disabled={not editor.can_undo}
      on.click={editor.undo_step()}
    />
    <IconButton
      label="Redo"
      icon={icons.redo_2}
      disabled={not editor.can_redo}
      on.click={editor.redo_step()}
    />
    <menus.Menu>
      view label() { "Examples" <Icon name={icons.chevron_down}/> }
      for example in Example.all {
        <menus.MenuItem on.click={editor.change(example.trial)}>{example.title}</menus.MenuItem>
      }
    </menus.Menu>
  </header>
}

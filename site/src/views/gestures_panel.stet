// Lists each control's gestures, and opens one of them for editing.
import clock
import icons { Icon }
import widgets/menus
import ../rules/gesture { Gesture, Rule, default_rules }
import ../rules/scene { Control, max_gestures }
import ../rules/wiring
import ../state/editor
import ../state/inspector
import ./gesture_form { GestureForm }
import ./guard { Guard }
import ./tones { tone }

pub view GesturesPanel() {
  for control in editor.scene.controls {
    // Another screen's control, or one that's added later, can have the same id.
    <Guard meaning={(editor.scene.name, control.name)}><ControlGroup control={control}/></Guard>
  }
  if editor.scene.controls.is_empty() {
    <p class="note">"A gesture needs a control to be on. Add one under Layout."</p>
  }
}

view ControlGroup(control: Control) {
  fn add(rule: Rule) {
    id = editor.scene.free_id()

    // A count would be put back by Undo, and would repeat itself in a colleague's browser.
    serial = clock.random_id(1_000_000_000_000_000)
    editor.change_scene(wiring.with_gesture(editor.scene, control.id, rule, serial))
    inspector.show_gesture(id)
  }

  <div class="group">
    <header>
      <h3>{control.name}</h3>
      <menus.Menu
        class="ghost small"
        aria-label="Add a gesture to {control.name}"
        disabled={editor.scene.gestures.size == max_gestures}
      >
        view label() { <Icon name={icons.plus}/> "Add" }
        for rule in default_rules key rule.name() {
          <menus.MenuItem class="kind" on.click={add(rule)}>{rule.name()}</menus.MenuItem>
        }
      </menus.Menu>
    </header>
    for gesture in editor.scene.gestures_on(control.id) {
      // A new gesture can take a deleted one's id.
      <Guard meaning={gesture.serial}><Fold gesture={gesture}/></Guard>
    }
  </div>
}

view Fold(gesture: Gesture) {
  live is_open = inspector.open_gesture == gesture.id

  <div class="fold tone-{tone(gesture.id)}" class.open={@is_open}>
    <button class="plain" aria-expanded={@is_open} on.click={inspector.toggle_gesture(gesture.id)}>
      <span class="swatch"></span>
      <span class="title">{editor.scene.label(gesture.id)}</span>
      <Icon name={if @is_open { icons.chevron_down } else { icons.chevron_right }}/>
    </button>
    if @is_open { <GestureForm gesture={gesture}/> }
  </div>
}

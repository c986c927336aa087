// The tree of controls, in which one is picked, added or nested in another.
import icons { Icon }
import extra/tree_view
import extra/tree_view/movable
import extra/viewers/trees
import widgets/menus
import ../rules/gesture { Id }
import ../rules/layout
import ../rules/scene { Control, Look, Scene, max_controls }
import ../state/editor
import ../state/inspector
import ./control_form { ControlForm }
import ./guard { Guard }
import ./inputs { NameField }

pub view LayoutPanel() {
  <div class="layout-panel">
    <NameField
      label="Screen's name"
      name={editor.scene.name}
      on.set={editor.change_scene(Scene { ..editor.scene, name: value })}
    />
    if not editor.scene.controls.is_empty() { <ControlTree/> }
    <div class="adders">
      <AddMenu words="Add to screen" parent={none}/>
      if inspector.control is some(control) { <AddMenu words="Add inside" parent={control.id}/> }
    </div>
    if inspector.control is some(control) {
      // Another screen's control can have the same id. A rename leaves the first name as it was.
      <Guard meaning={(control.id, control.first_name())}><ControlForm control={control}/></Guard>
    } else if editor.scene.controls.is_empty() {
      <p class="note">"Add a list or a card to begin, and then give it some gestures."</p>
    } else {
      <p class="note">
        "Pick a control here or on the phone, where you can drag it. Drag one row onto another to nest it."
      </p>
    }
  </div>
}

view ControlTree() {
  live outline = trees.from_records(editor.scene.controls, item_for, parent_key)
  live tree = tree_view.tree(
    @outline,
    selected: inspector.control.map(control_key),
    selects_branches: true,
    on.select: inspector.pick_control(id_from(value)),
  )

  <movable.Movable tree={@tree} label="Controls" into_leaves on.move={nest(value)}/>
}

// The tree knows its items by text.
fn control_key(control: Control) -> Text { "{control.id}" }
fn parent_key(control: Control) -> Text? { control.parent.map(id => "{id}") }
fn id_from(key: Str?) -> Id? { Id.of(try (try key).to_int()) }

fn item_for(control: Control) -> trees.Item {
  kinds = editor.scene.gestures_on(control.id).map(gesture => "{gesture.rule.name()}")
  trees.Item {
    id: control_key(control),
    label: control.name,
    detail: kinds.join(", "),
    starts_open: true,
  }
}

fn nest(move: movable.Move) {
  id = id_from(move.id) else return
  var controls = copy editor.scene.controls
  if move.apply(edit controls, control_key, parent_key, (it, parent) => Control {
    ..it,
    parent: id_from(parent),
  }) {
    editor.change_scene(layout.tucked_in(Scene { ..editor.scene, controls }, id))
  }
}

view AddMenu(words: Str, parent: Id?) {
  fn add(look: Look) {
    id = editor.scene.free_id()
    editor.change_scene(layout.with_new_control(editor.scene, parent, look))
    inspector.pick_control(id)
  }

  <menus.Menu
    class="small"
    aria-label={words}
    disabled={editor.scene.controls.size == max_controls}
  >
    view label() { <Icon name={icons.plus}/> {words} }
    for look in Look.all {
      <menus.MenuItem on.click={add(look)}>{look.label}</menus.MenuItem>
    }
  </menus.Menu>
}

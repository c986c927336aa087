// One control's name, look and frame.
import ../rules/layout
import ../rules/scene { Control, Look }
import ../state/editor
import ../state/inspector
import ./guard { ItemButton }
import ./inputs { NameField, NumberField }

pub view ControlForm(control: Control) {
  live frame = control.frame

  fn change(changed: Control) {
    editor.change_scene(layout.with_control(editor.scene, changed))
  }

  fn slide(x: Int, y: Int) {
    editor.change_scene(layout.slid(editor.scene, control.id, x, y))
  }

  fn grow(x: Int, y: Int) {
    editor.change_scene(layout.grown(editor.scene, control.id, x, y))
  }

  fn delete() {
    editor.change_scene(layout.without_control(editor.scene, control.id))
    inspector.pick_control(none)
  }

  <div class="control-form">
    <NameField label="Name" name={control.name} on.set={change(control.renamed(value))}/>
    <label>
      "Look"
      <select value={control.look} on.change={change(Control { ..control, look: value })}>
        for look in Look.all { <option value={look.name}>{look.label}</option> }
      </select>
    </label>
    <Measure label="Left" amount={@frame.x} on.set={slide(value - @frame.x, 0)}/>
    <Measure label="Top" amount={@frame.y} on.set={slide(0, value - @frame.y)}/>
    <Measure label="Width" amount={@frame.width} on.set={grow(value - @frame.width, 0)}/>
    <Measure label="Height" amount={@frame.height} on.set={grow(0, value - @frame.height)}/>
    if layout.sticks_out(editor.scene, control) {
      <p class="alert warning">"The part outside its parent can't be seen or touched."</p>
    }
    <button class="ghost small" on.click={inspector.show(:gestures)}>"Edit gestures"</button>
    <ItemButton class="ghost small delete" on.click={delete()}>"Delete control"</ItemButton>
  </div>
}

view Measure(label: Str, amount: Int, on.set: Int) {
  <label>{label} <NumberField label={label} amount={amount} on.set={on.set(value)}/></label>
}

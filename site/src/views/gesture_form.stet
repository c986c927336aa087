// One gesture's thresholds, and how it gets along with the others.
import widgets/combobox
import ../rules/gesture { Axis, Gesture, Heading, Id, Rule, Scroll, Swipe, Tap, usual_tap }
import ../rules/thresholds { Setting, adjusted, no_limit, thresholds }
import ../rules/wiring
import ../state/editor
import ../state/fixing
import ./guard { ItemButton }
import ./inputs { NumberField }
import ./room { RoomToSpare }

pub view GestureForm(gesture: Gesture) {
  fn sketch(rule: Rule) {
    editor.sketch_scene(wiring.with_rule(editor.scene, gesture.id, rule))
  }

  fn change(rule: Rule) {
    sketch(rule)
    editor.commit()
  }

  <div class="gesture-form">
    <Direction rule={gesture.rule} on.pick={change(value)}/>
    for (setting, amount) in thresholds(gesture.rule) key setting {
      <Threshold
        gesture={gesture.id}
        setting={setting}
        amount={amount}
        on.slide={sketch(adjusted(gesture.rule, setting, value))}
        on.set={change(adjusted(gesture.rule, setting, value))}
      />
      if setting is :apart and gesture.rule is :tap(tap) {
        <NoLimit gesture={gesture.id} tap={tap} on.pick={change(value)}/>
      }
    }
    <GesturePicker
      label="Waits for these to fail"
      owner={gesture.id}
      chosen={gesture.waits_for}
      on.pick={editor.change_scene(wiring.with_waits(editor.scene, gesture.id, value))}
    />
    <GesturePicker
      label="May run together with"
      owner={gesture.id}
      chosen={wiring.partners(editor.scene, gesture)}
      on.pick={editor.change_scene(wiring.with_partners(editor.scene, gesture.id, value))}
    />
    <ItemButton
      class="ghost small"
      on.click={editor.change_scene(wiring.without_gestures(editor.scene, [gesture.id]))}
    >
      "Delete gesture"
    </ItemButton>
  </div>
}

view Direction(rule: Rule, on.pick: Rule) {
  if rule is :swipe(swipe) {
    <label class="direction">
      "Direction"
      <select value={swipe.heading} on.change={on.pick(:swipe(Swipe { ..swipe, heading: value }))}>
        for heading in Heading.all { <option value={heading.name}>{heading.label}</option> }
      </select>
    </label>
  } else if rule is :scroll(scroll) {
    <label class="direction">
      "Direction"
      <select value={scroll.axis} on.change={on.pick(:scroll(Scroll { ..scroll, axis: value }))}>
        for axis in Axis.all { <option value={axis.name}>{axis.label}</option> }
      </select>
    </label>
  }
}

view Threshold(gesture: Id, setting: Setting, amount: Int?, on.slide: Int, on.set: Int) {
  live position: Int = amount else setting.most

  <div class="threshold">
    <span>{setting.label}</span>
    <NumberField label={setting.label} amount={amount} on.set={on.set(value)}/>
    <small>{setting.unit}</small>
    <input
      type="range"
      aria-label="{setting.label}, slider"
      min={setting.least}
      max={setting.most}
      value={@position}
      on.input={on.slide(value)}
      on.change={on.set(value)}
    />
    if fixing.shows_marks and setting is not :count {
      <RoomToSpare gesture={gesture} setting={setting}/>
    }
  </div>
}

view NoLimit(gesture: Id, tap: Tap, on.pick: Rule) {
  live is_marked = fixing.shows_marks and fixing.room(gesture, :apart)?.has(no_limit) == true

  <label class="no-limit" class.passes={@is_marked}>
    <input
      type="checkbox"
      checked={tap.apart is none}
      on.change={on.pick(:tap(Tap { ..tap, apart: if checked { none } else { usual_tap.apart } }))}
    />
    "No limit"
  </label>
}

view GesturePicker(label: Str, owner: Id, chosen: [Id], on.pick: List<Id>) {
  var search = ""
  live others = editor.scene.gestures.map(it => it.id).filter(id => id != owner).map(option_for)
  live found = @others.filter(it => it.label.lower_ascii().contains(@search.lower_ascii()))

  <div class="picker">
    <span>{label}</span>
    <combobox.MultiSelect
      aria-label={label}
      placeholder={if chosen.is_empty() { "None" } else { "" }}
      chosen={chosen.map(option_for)}
      options={@found}
      no_options="No other gesture matches."
      on.search={@search = value}
      on.change={on.pick(value.filter_map(option => Id.of(try option.value.to_int())))}
    />
  </div>
}

fn option_for(id: Id) -> combobox.Option {
  combobox.Option { value: "{id}", label: editor.scene.label(id) }
}

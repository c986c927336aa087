// Each finger's keyframes as numbers, and the buttons that add and remove them.
import icons { Icon }
import ../rules/nudge { Spot }
import ../rules/touch { Finger, Keyframe, Point, max_fingers }
import ../state/editor
import ../state/keyframes
import ../state/playback
import ./guard { Guard }
import ./inputs { IconButton, NumberField }

pub view TouchPanel() {
  for position, finger in editor.touch.fingers key position {
    // A finger is known only by its place, which is another's once one comes or goes.
    <Guard meaning={editor.touch.fingers.size}>
      <FingerForm position={position} finger={finger}/>
    </Guard>
  }
  <button
    class="small"
    disabled={editor.touch.fingers.size == max_fingers}
    on.click={editor.change_touch(editor.touch.with_another_finger(playback.now))}
  >
    <Icon name={icons.plus}/>
    "Add a finger"
  </button>
  <p class="note">
    "New keyframes and fingers go at the playhead. You can also drag the diamonds on the phone and "
    "on the timeline, or double-click a finger's track to add one. A finger's number moves its whole path."
  </p>
}

view FingerForm(position: Int, finger: Finger) {
  <div class="finger" role="group" aria-label="Finger {position + 1}">
    <header>
      <h3>"Finger {position + 1}"</h3>
      <IconButton
        label="Add a keyframe to finger {position + 1}"
        icon={icons.diamond_plus}
        on.click={keyframes.add(position, playback.now)}
      />
      <IconButton
        label="Remove finger {position + 1}"
        icon={icons.trash_2}
        disabled={editor.touch.fingers.size == 1}
        on.click={editor.change_touch(editor.touch.without_finger(position))}
      />
    </header>
    <div class="numbers" aria-hidden="true">
      <span></span><span>"ms"</span><span>"x"</span><span>"y"</span>
    </div>
    for index, keyframe in finger.keyframes key index {
      // A keyframe's place is another's once one comes or goes.
      <Guard meaning={finger.keyframes.size}>
        <KeyframeFields
          spot={Spot { finger: position, keyframe: index }}
          finger={finger}
          keyframe={keyframe}
        />
      </Guard>
    }
  </div>
}

view KeyframeFields(spot: Spot, finger: Finger, keyframe: Keyframe) {
  live name = "keyframe {spot.keyframe + 1} of finger {spot.finger + 1}"

  fn retime(at: Int) {
    keyframes.set_finger(spot.finger, finger.retimed(spot.keyframe, at))
  }

  fn place(x: Int, y: Int) {
    keyframes.set_finger(spot.finger, finger.placed(spot.keyframe, Point { x: F64(x), y: F64(y) }))
  }

  <div
    class="numbers"
    class.chosen={keyframes.selected == spot}
    on.focusin={keyframes.select(spot)}
  >
    <span>{part_played(finger, spot.keyframe)}</span>
    <NumberField label="Milliseconds at {@name}" amount={keyframe.at} on.set={retime(value)}/>
    <NumberField label="X of {@name}" amount={keyframe.x} on.set={place(value, keyframe.y)}/>
    <NumberField label="Y of {@name}" amount={keyframe.y} on.set={place(keyframe.x, value)}/>
    <IconButton
      label="Delete {@name}"
      icon={icons.x}
      disabled={finger.keyframes.size == 2}
      on.click={keyframes.remove(spot)}
    />
  </div>
}

fn part_played(finger: Finger, index: Int) -> Text {
  if index == 0 {
    "Land"
  } else if index == finger.keyframes.size - 1 {
    "Lift"
  } else {
    "{index + 1}"
  }
}

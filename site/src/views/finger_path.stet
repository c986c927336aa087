// A finger on the phone: its path, its keyframes to drag, and where it is at the playhead.
import ../rules/nudge { Spot }
import ../rules/replay { first_win }
import ../rules/touch { Finger, Keyframe, Point, last_ms }
import ../state/dragging
import ../state/editor
import ../state/keyframes
import ../state/playback
import ./tones { outcome_tones }

// The corners of a finger's path from `from` on, for a <polyline>.
pub fn corners(finger: Finger, from: Int = 0) -> Text {
  start = finger.place_at(from)
  later = finger.keyframes.filter(it => it.at > max(from, finger.lands_at()))
  "{start.x.round_to(1)},{start.y.round_to(1)}{later.map(it => " {it.x},{it.y}").join("")}"
}

// The path takes the winner's color from where the touch is claimed.
pub view FingerPath(position: Int, finger: Finger) {
  live claimed_at = first_win(editor.contest)?.at else last_ms
  live tip = finger.place_at(playback.now)

  <g class={outcome_tones(editor.outcome)}>
    if finger.is_down(playback.now) {
      <circle
        class="fingertip"
        class.claimed={playback.now >= @claimed_at}
        cx={@tip.x}
        cy={@tip.y}
        r="24"
      />
    }
    <polyline class="path" points={corners(finger)}/>
    <polyline class="claimed-path" points={corners(finger, from: @claimed_at)}/>
    <polyline
      class="grip"
      points={corners(finger)}
      on.pointerdown={dragging.grab(:path(position), event)}
      on.pointermove={}
    />
    for index, keyframe in finger.keyframes key index {
      <Dot spot={Spot { finger: position, keyframe: index }} keyframe={keyframe}/>
    }
    <Tag position={position} landing={finger.landing()}/>
  </g>
}

// The finger's number moves its whole path. A tap's path is too short to take hold of.
view Tag(position: Int, landing: Point) {
  <g
    class="tag"
    transform="translate({landing.x} {landing.y + (if landing.y < 50.0 { 27.0 } else { -27.0 })})"
    role="button"
    tabindex="0"
    aria-label="Path of finger {position + 1}"
    on.pointerdown={dragging.grab(:path(position), event)}
    on.pointermove={}
    on.keydown={dragging.step(:path(position), event)}
  >
    <circle r="11"/>
    <text y="5">"{position + 1}"</text>
  </g>
}

view Dot(spot: Spot, keyframe: Keyframe) {
  <g
    class="dot"
    class.chosen={keyframes.selected == spot}
    transform="translate({keyframe.x} {keyframe.y})"
    role="button"
    tabindex="0"
    aria-label="Place of keyframe {spot.keyframe + 1} of finger {spot.finger + 1}"
    on.focus={keyframes.select(spot)}
    on.pointerdown={dragging.grab(:keyframe_place(spot), event)}
    on.pointermove={}
    on.keydown={keyframes.press(:keyframe_place(spot), spot, event)}
  >
    <circle class="reach" r="14"/>
    <rect x="-5.5" y="-5.5" width="11" height="11" rx="2" transform="rotate(45)"/>
  </g>
}

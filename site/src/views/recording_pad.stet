// Covers the phone's screen while a touch is being recorded.
import icons { Icon }
import ../rules/touch { screen_height, screen_width }
import ../state/recorder { Stroke }

pub view RecordingPad() {
  for i, stroke in recorder.strokes key i { <polyline class="stroke" points={trail(stroke)}/> }
  if recorder.strokes.is_empty() {
    <rect class="prompt" x="40" y="568" width="280" height="44" rx="22"/>
    <text x="180" y="596">"Tap, hold, swipe or pinch"</text>
  }
  <rect
    class="pad"
    width={screen_width}
    height={screen_height}
    rx="36"
    on.pointerdown={recorder.land(event)}
    on.pointermove={recorder.follow(event)}
    on.pointerup={recorder.lift(event)}
    on.pointercancel={recorder.stop()}
    on.contextmenu.prevent={}
  />
}

// The landing is given twice, so that a finger which hasn't moved still shows as a dot.
fn trail(stroke: Stroke) -> Text {
  (stroke.samples[..1].list() + stroke.samples).map(it => "{it.place.x},{it.place.y}").join(" ")
}

pub view RecordButton() {
  <button class="record" on.click={recorder.toggle()}>
    <Icon name={if recorder.is_on { icons.x } else { icons.circle_dot }}/>
    if recorder.is_on { "Cancel recording" } else { "Record your own touch" }
  </button>
}

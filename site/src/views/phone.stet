// The mock phone, with the scene on its screen and the touch on top.
import ../rules/story { Story }
import ../rules/touch { screen_height, screen_width }
import ../state/dragging
import ../state/editor
import ../state/inspector
import ../state/playback
import ../state/recorder
import ./controls { Controls }
import ./finger_path { FingerPath, corners }
import ./layout_handles { LayoutHandles }
import ./recording_pad { RecordingPad }

pub view Phone() {
  // The controls keep still while they're being laid out or touched.
  live reacting: List<Story> = if inspector.tab is :layout or recorder.is_on {
    []
  } else {
    editor.candidates
  }

  <div class="phone" class.recording={recorder.is_on}>
    <svg
      class="screen"
      viewBox="0 0 {screen_width} {screen_height}"
      role="group"
      aria-label="Phone screen"
      on.pointermove={dragging.follow(event, screen_width)}
      on.pointerup={dragging.release(event)}
      on.pointercancel={dragging.cancel()}
    >
      <text class="clock" x="30" y="24">"9:41"</text>
      <rect class="notch" x="140" y="8" width="80" height="22" rx="11"/>
      <text class="title" x="18" y="60">{editor.scene.name}</text>
      <Controls scene={editor.scene} stories={@reacting} now={playback.now}/>
      if recorder.is_on { <RecordingPad/> } else { <Overlay/> }
    </svg>
  </div>
}

view Overlay() {
  // A near miss is drawn over the touch that it came from.
  if editor.preview?.trial.scene == editor.draft_or_own.scene {
    for i, finger in editor.draft_or_own.touch.fingers key i {
      <polyline class="ghost-path" points={corners(finger)}/>
    }
  }
  <g class.faint={inspector.tab is :layout}>
    for i, finger in editor.touch.fingers key i { <FingerPath position={i} finger={finger}/> }
  </g>
  if inspector.tab is :layout { <LayoutHandles/> }
}

// The timeline: its controls, a lane for each finger, and a lane for each candidate gesture.
import icons { Icon }
import ../state/editor
import ../state/playback { Speed }
import ./inputs { IconButton }
import ./finger_lane { FingerLane }
import ./gesture_lane { GestureLane }
import ./scale { along }

pub view Timeline() {
  <section class="timeline sheet" aria-label="Timeline">
    <Transport/>
    <div class="lanes">
      <Ruler/>
      for position, finger in editor.touch.fingers key position {
        <FingerLane position={position} finger={finger}/>
      }
      for story in editor.candidates { <GestureLane story={story}/> }
    </div>
    if editor.candidates.is_empty() {
      <p class="no-candidates">"No gesture is listening where the first finger lands."</p>
    }
  </section>
}

view Transport() {
  <div class="transport">
    <button class="primary play" on.click={playback.toggle()}>
      if playback.is_playing {
        <Icon name={icons.pause}/>
        "Pause"
      } else {
        <Icon name={icons.play}/>
        "Play"
      }
    </button>
    <IconButton
      label="Previous event"
      icon={icons.skip_back}
      on.click={playback.previous_moment()}
    />
    <IconButton label="Next event" icon={icons.skip_forward} on.click={playback.next_moment()}/>
    <span class="now">"{playback.now} ms"</span>
    <div class="segmented" role="group" aria-label="Speed">
      for speed in Speed.all {
        <button aria-pressed={speed == playback.speed} on.click={playback.set_speed(speed)}>
          {speed.label}
        </button>
      }
    </div>
  </div>
}

view Ruler() {
  live step = [50, 100, 200, 500].first_where(it => playback.span <= it * 8) else 1000

  <div class="lane ruler">
    <span class="hint">"Drag to scrub"</span>
    <div class="ticks">
      for at in 0..playback.span by @step { <span style.left="{along(at)}%">"{at}"</span> }
      <input
        type="range"
        aria-label="Playhead"
        min="0"
        max={playback.span}
        value={playback.now}
        on.input={playback.seek(value)}
      />
    </div>
  </div>
}

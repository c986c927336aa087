// A finger's contact and keyframes, to drag along the timeline.
import ../rules/nudge { Spot }
import ../rules/touch { Finger }
import ../state/dragging
import ../state/keyframes
import ../state/playback
import ./scale { Span, along, duration_of }

pub view FingerLane(position: Int, finger: Finger) {
  <div class="lane finger-lane">
    <span class="name">"Finger {position + 1}"</span>
    <div
      class="track"
      on.pointermove={dragging.follow(event, playback.span)}
      on.pointerup={dragging.release(event)}
      on.pointercancel={dragging.cancel()}
      on.dblclick={keyframes.add(position, duration_of(event.x, event.width))}
    >
      <Span
        class="contact"
        from={finger.lands_at()}
        to={finger.lifts_at()}
        role="button"
        tabindex="0"
        aria-label="Contact of finger {position + 1}"
        on.pointerdown={dragging.grab(:contact(position), event)}
        on.pointermove={}
        on.keydown={dragging.step(:contact(position), event)}
      />
      <div class="playhead" style.left="{along(playback.now)}%"></div>
      for index, keyframe in finger.keyframes key index {
        <Diamond spot={Spot { finger: position, keyframe: index }} at={keyframe.at}/>
      }
    </div>
  </div>
}

view Diamond(spot: Spot, at: Int) {
  <span
    class="keyframe"
    class.chosen={keyframes.selected == spot}
    style.left="{along(at)}%"
    role="button"
    tabindex="0"
    aria-label="Time of keyframe {spot.keyframe + 1} of finger {spot.finger + 1}"
    data-tip="{at} ms"
    on.focus={keyframes.select(spot)}
    on.pointerdown={dragging.grab(:keyframe_time(spot), event)}
    on.pointermove={}
    on.dblclick={event.stop_propagation()}
    on.keydown={keyframes.press(:keyframe_time(spot), spot, event)}
  ></span>
}

// A finger's contact and keyframes, along the timeline.
import ../rules/touch { Finger }
import ../state/playback
import ./scale { Span, along }

pub view FingerLane(position: Int, finger: Finger) {
  <div class="lane finger-lane">
    <span class="name">"Finger {position + 1}"</span>
    <div class="track">
      <Span class="contact" from={finger.lands_at()} to={finger.lifts_at()}/>
      <div class="playhead" style.left="{along(playback.now)}%"></div>
      for index, keyframe in finger.keyframes key index {
        <span class="keyframe" style.left="{along(keyframe.at)}%"></span>
      }
    </div>
  </div>
}

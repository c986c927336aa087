// The playhead, and playing the touch.
import ../rules/story { events }
import ./editor

pub table Speed | label: Str | factor: F64 {
  tenth         | "0.1×"     | 0.1
  quarter       | "0.25×"    | 0.25
  full          | "1×"       | 1.0
}

// Until someone moves it, the playhead rests on the moment that settles the touch, and follows
// that moment through every edit.
var playhead: Int? = none
pub var is_playing = false
pub var speed = Speed.quarter

live moments = events(editor.trial)
live settled_at: Int = @moments.last() else editor.touch.ends_at()

// How many milliseconds the timeline shows. It doesn't change in the middle of a drag.
pub live span = {
  end = max(editor.steady.touch.ends_at(), events(editor.steady).last() else 0)
  (end + 40).ceil_div(100) * 100
}

pub live now = if @playhead is some(at) { min(at, @span) } else { @settled_at }

pub fn seek(at: Int) {
  @is_playing = false
  @playhead = at.clamp(0, @span)
}

// Sends the playhead back to the moment that settles the touch.
pub fn reset() {
  @is_playing = false
  @playhead = none
}

pub fn previous_moment() { seek(@moments.last_where(at => at < @now) else 0) }
pub fn next_moment() { seek(@moments.first_where(at => at > @now) else @span) }
pub fn set_speed(speed: Speed) { @speed = speed }

pub fn toggle() {
  if @is_playing {
    @is_playing = false
    return
  }

  if @playhead is none or @now >= @span { @playhead = 0 }
  @is_playing = true
}

task advance {
  run while @is_playing

  var last_frame = await Window.next_frame()
  var owed = 0.0
  loop {
    frame = await Window.next_frame()

    // A hidden tab gets no frames, so the gap is limited.
    owed += min(frame - last_frame, 50.0) * @speed.factor
    last_frame = frame
    step = owed.floor()
    owed -= step
    @playhead = @now + step.to_int_clamped(0, @span)
    if @now >= @span { @is_playing = false }
  }
}

// One candidate gesture: its whole story along the timeline, and its state at the playhead.
import ../rules/gauges { Gauge }
import ../rules/story { Story }
import ../state/editor
import ../state/inspector
import ../state/playback
import ./scale { Span, along, duration_of }
import ./tones { tone }

pub view GestureLane(story: Story) {
  live phase = story.phase(playback.now)
  live gauges = story.gauges(playback.now)

  <div class="lane gesture-lane tone-{tone(story.id)}" role="group" aria-label={story.label}>
    <div class="who">
      <button
        class="plain name"
        aria-label="Edit {story.label}"
        on.click={inspector.show_gesture(story.id)}
      >
        {story.label}
      </button>
      <span class="phase is-{@phase.name}">{@phase.label}</span>
    </div>
    <div class="what">
      <Track story={story}/>
      <p class="reason">{story.reason(playback.now)}</p>
      <div class="gauges">
        <Meter gauge={@gauges.goal}/>
        for limit in @gauges.limits key limit.label { <Meter gauge={limit} is_limit/> }
      </div>
    </div>
  </div>
}

view Track(story: Story) {
  var is_scrubbing = false
  live settled_at = story.settled_at() else playback.span
  live climb = progress_outline(story)

  <div
    class="track"
    on.pointerdown={
      @is_scrubbing = true
      playback.seek(duration_of(event.x, event.width))
    }
    on.pointermove={if @is_scrubbing { playback.seek(duration_of(event.x, event.width)) }}
    on.pointerup={@is_scrubbing = false}
    on.pointercancel={@is_scrubbing = false}
  >
    <svg viewBox="0 0 {playback.span} 100" preserveAspectRatio="none" aria-hidden="true">
      <polygon class="progress" points={@climb}/>
    </svg>
    if story.watches_until() < @settled_at {
      <Span class="held-back" from={story.watches_until()} to={@settled_at}/>
    }
    match story.fate {
      :won(at) => <Span class="claim" from={at} to={playback.span}/>
      :failed(at) | :lost(at, _) => <span class="cross" style.left="{along(at)}%">"×"</span>
      :open => {}
    }
    <div class="playhead" style.left="{along(playback.now)}%"></div>
  </div>
}

// The shape of a gesture's climb toward its goal, which is at the top of its track.
fn progress_outline(story: Story) -> Text {
  (from, to) = (story.starts_at(), story.watches_until())
  var corners = "{from},100"
  for at in from..to by max((to - from) / 60, 1) { corners.add(corner(story, at)) }
  "{corners}{corner(story, to)} {to},100"
}

fn corner(story: Story, at: Int) -> Text {
  " {at},{(100.0 - story.gauges(at).goal.share() * 100.0).to_fixed(0)}"
}

view Meter(gauge: Gauge, is_limit: Bool = false) {
  <span
    class="gauge"
    class.limit={is_limit}
    class.broken={is_limit and gauge.reading > F64(gauge.threshold)}
  >
    <span class="bar"><span style.width="{gauge.share() * 100.0}%"></span></span>
    "{gauge.label} {gauge.figures()}"
  </span>
}

// A magnified view of where the first finger lands. Touches are settled within a few points of
// there, which is too small to see on the phone.
import ../rules/gesture { Axis, Heading, Rule, Swipe }
import ../rules/touch { Point }
import ../state/editor
import ../state/playback
import ./tones { tone }

// The farthest threshold is drawn this far from the middle.
const farthest_radius = 62.0

pub view CloseUp() {
  live finger = editor.touch.in_landing_order()[0]
  live farthest = editor.candidates.map(story => radius_of(story.candidate.gesture.rule)).max()
  live scale = farthest_radius / F64(max(@farthest else 0, 10))
  live tip = @finger.travel_at(playback.now)
  live corners = @finger.keyframes.map(it => scaled(@finger.travel_at(it.at), @scale)).join(" ")

  <figure class="close-up sheet">
    <svg
      viewBox="-130 -75 260 150"
      role="img"
      aria-label="The first finger's path among the thresholds"
    >
      for story in editor.candidates {
        <g class="zone tone-{tone(story.id)}">
          <Zone rule={story.candidate.gesture.rule} scale={@scale}/>
        </g>
      }
      <polyline class="trail" points={@corners}/>
      <circle class="landing" r="3"/>
      <circle
        class="tip"
        cx={(@tip.x * @scale).round_to(1)}
        cy={(@tip.y * @scale).round_to(1)}
        r="4.5"
      />
      <path class="ruler" d="M-122 63v4h{10.0 * @scale}v-4"/>
      <text x="-122" y="59">"10 pt"</text>
    </svg>
    <figcaption class="note">
      "The landing, close up. Solid lines fire a gesture, and dashed ones fail it."
    </figcaption>
  </figure>
}

fn scaled(point: Point, scale: F64) -> Text {
  "{(point.x * scale).to_fixed(1)},{(point.y * scale).to_fixed(1)}"
}

// A pinch has no line, since it depends on two fingers.
fn radius_of(rule: Rule) -> Int {
  match rule {
    :tap(tap) => tap.slop
    :hold(hold) => hold.slop
    :swipe(swipe) => swipe.distance
    :scroll(scroll) => scroll.distance
    :pinch(_) => 0
  }
}

view Zone(rule: Rule, scale: F64) {
  live radius = (F64(radius_of(rule)) * scale).round_to(1)

  match rule {
    :tap(_) | :hold(_) => <circle class="fails" r={@radius}/>
    :swipe(swipe) => <SwipeZone swipe={swipe} radius={@radius}/>
    :scroll(scroll) => <ScrollZone axis={scroll.axis} radius={@radius}/>
    :pinch(_) => {}
  }
}

// Each arc is drawn facing right, and then turned.
view SwipeZone(swipe: Swipe, radius: F64) {
  live angle = F64(swipe.angle).to_radians()
  live top = Point { x: @angle.cos(), y: -@angle.sin() }
  live bottom = Point { x: @angle.cos(), y: @angle.sin() }
  live arc = "M{scaled(@top, radius)} A{radius} {radius} 0 0 1 {scaled(@bottom, radius)}"

  <circle class="fails" r={radius}/>
  for degrees in bearings(swipe.heading) {
    <g transform="rotate({degrees})">
      <path
        class="beyond"
        d="{@arc} L{scaled(@bottom, 300.0)} A300 300 0 0 0 {scaled(@top, 300.0)} Z"
      />
      <path class="fires" d={@arc}/>
    </g>
  }
}

table bearings(heading: Heading) -> List<Int> {
  :sideways => [0, 180]
  :right    => [0]
  :left     => [180]
  :vertical => [90, 270]
  :down     => [90]
  :up       => [270]
}

view ScrollZone(axis: Axis, radius: F64) {
  if axis is :free {
    <circle class="fires" r={radius}/>
  } else {
    for degrees in bearings(if axis is :vertical { :vertical } else { :sideways }) {
      <g transform="rotate({degrees})">
        <rect class="beyond" x={radius} y="-200" width="200" height="400"/>
        <path class="fires" d="M{radius} -200v400"/>
      </g>
    }
  }
}

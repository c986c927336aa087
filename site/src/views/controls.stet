// Draws a scene's controls as a mock app.
import ../rules/gesture { Id }
import ../rules/reaction { Reaction, reaction }
import ../rules/scene { Control, Frame, Scene }
import ../rules/story { Story }
import ../rules/touch { Point }
import ./tones { tone }

const row_height = 66
const row_pitch = 78

// The controls react to whichever of `stories` have won by `now`.
pub view Controls(scene: Scene, stories: [Story], now: Int, parent: Id? = none) {
  for control in scene.children(parent) {
    <Nested scene={scene} control={control} reaction={reaction(stories, control.id, now)}>
      <Controls scene={scene} stories={stories} now={now} parent={control.id}/>
    </Nested>
  }
}

// The inner <svg> cuts off whatever sticks out of the control.
view Nested(scene: Scene, control: Control, reaction: Reaction, children: view()) {
  live frame = control.frame
  live taken = scene.children(control.id).map(child => child.frame)

  <g class="look-{control.look.name}" transform={translation(reaction.shift)}>
    <svg
      x={@frame.x}
      y={@frame.y}
      width={@frame.width}
      height={@frame.height}
      viewBox="{@frame.x} {@frame.y} {@frame.width} {@frame.height}"
    >
      <g class="contents" transform={inner_transform(reaction)}>
        <g class="face-{control.look.name}" transform="translate({@frame.x} {@frame.y})">
          <Face control={control} taken={@taken}/>
        </g>
        children()
      </g>
    </svg>
    if reaction.claimant is some(id) {
      <rect
        class="claimed-outline tone-{tone(id)}"
        x={@frame.x + 1}
        y={@frame.y + 1}
        width={@frame.width - 2}
        height={@frame.height - 2}
        rx={corner_radius(control)}
      />
    }
  </g>
}

fn translation(by: Point) -> Text { "translate({by.x.to_fixed(1)} {by.y.to_fixed(1)})" }

fn inner_transform(reaction: Reaction) -> Text {
  center = reaction.zoom_center
  back = Point { x: -center.x, y: -center.y }
  "{translation(reaction.scroll.plus(center))} scale({reaction.zoom.to_fixed(2)}) {translation(back)}"
}

fn corner_radius(control: Control) -> Int {
  match control.look {
    :card => 14
    :button => min(control.frame.width, control.frame.height) / 2
    else => 0
  }
}

// A face is drawn from its control's own corner.
view Face(control: Control, taken: [Frame]) {
  live width = control.frame.width
  live height = control.frame.height

  match control.look {
    :panel => {
      <rect class="surface" width={@width} height={@height}/>
      <text class="caption" x="12" y="24">{control.name}</text>
    }
    :list => <Rows frame={control.frame} taken={taken}/>
    :card => {
      <rect
        class="surface"
        x="1"
        y="1"
        width={@width - 2}
        height={@height - 2}
        rx={corner_radius(control)}
      />
      <circle class="portrait" cx="34" cy="33" r="18"/>
      <text x="64" y="30">{control.name}</text>
      <rect class="line" x="64" y="39" width={max(@width - 150, 0)} height="8" rx="4"/>
      if @height > 100 {
        <rect class="line" x="16" y="66" width={max(@width - 60, 0)} height="8" rx="4"/>
      }
    }
    :button => {
      <rect class="surface" width={@width} height={@height} rx={corner_radius(control)}/>
      <text x={@width / 2} y={@height / 2 + 5}>{control.name}</text>
    }
    :photo => <Landscape width={@width} height={@height}/>
    :map => <Streets/>
  }
}

// Placeholder rows fill a list wherever it has no real control, and go on past both of its ends.
view Rows(frame: Frame, taken: [Frame]) {
  for row in -9..18 {
    top = 12 + row * row_pitch
    if taken.any(it => it.y < frame.y + top + row_height and frame.y + top < it.y + it.height) {
      continue
    }

    <g transform="translate(12 {top})">
      <rect class="row" width={max(frame.width - 24, 0)} height={row_height} rx="14"/>
      <circle class="line" cx="34" cy="33" r="18"/>
      <rect class="line" x="64" y="20" width={90 + (row * 37).floor_mod(70)} height="9" rx="4"/>
      <rect class="line" x="64" y="39" width={130 + (row * 53).floor_mod(90)} height="8" rx="4"/>
    </g>
  }
}

view Landscape(width: Int, height: Int) {
  <svg width={width} height={height} viewBox="0 0 100 100" preserveAspectRatio="xMidYMid slice">
    <rect fill="#fde3c8" width="100" height="100"/>
    <circle fill="#fbb47c" cx="66" cy="30" r="11"/>
    <path fill="#c3b1d9" d="M0 58 24 32 44 54 58 44 100 70V100H0Z"/>
    <path fill="#9a94c9" d="M0 72 20 60 46 72 78 52 100 64V100H0Z"/>
    <path fill="#a9cfe0" d="M0 80Q50 74 100 80V100H0Z"/>
  </svg>
}

view Streets() {
  <rect class="land" x="-2000" y="-2000" width="4400" height="4600"/>
  <rect class="park" x="30" y="60" width="100" height="130" rx="14"/>
  <rect class="park" x="230" y="330" width="190" height="70" rx="14"/>
  <path class="river" d="M-700 700Q-200 620 40 380T330 130 1000-300"/>
  for i in -8..12 {
    <path class="street" d="M{i * 100 + 95} -900l-100 2400M-900 {i * 110 + 150}l2200 -90"/>
  }
}

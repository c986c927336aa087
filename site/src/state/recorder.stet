// Records a touch that someone performs on the phone, with a mouse or with real fingers.
import ../rules/preview { Preview }
import ../rules/recording { Recording, Sample, patience }
import ../rules/touch { Point, screen_width }
import ./editor
import ./playback

pub data Stroke { pointer: Int, samples: List<Sample>, is_down: Bool = true }

pub var is_on = false
pub var strokes: List<Stroke> = []

// The preview that the strokes were begun in. They don't outlast it.
var begun_in: Preview? = none

// They're all kept, since Undo can go back to any of them.
var recordings: List<Recording> = []
live shown = @recordings.last_where(it => it.kept == editor.touch)

// Who wins what was performed, if the touch that's shown is a recording and has other winners.
pub live lost_winners = @shown?.lost_winners(editor.scene)

pub fn toggle() {
  if @is_on { return stop() }
  playback.reset()
  @is_on = true
}

// Stops without keeping anything.
pub fn stop() {
  @is_on = false
  @strokes = []
}

fn sample_of(event: PointerEvent) -> Sample {
  scale = F64(screen_width) / event.width
  Sample { time: event.time_stamp, place: Point { x: event.x * scale, y: event.y * scale } }
}

fn stroke_of(event: PointerEvent) -> Int? {
  @strokes.find_where(stroke => stroke.is_down and stroke.pointer == event.id)
}

pub fn land(event: PointerEvent) {
  if event.button != 0 { return }
  if @strokes.is_empty() { @begun_in = editor.preview }
  @strokes.push(Stroke { pointer: event.id, samples: [sample_of(event)] })
}

pub fn follow(event: PointerEvent) {
  if stroke_of(event) is some(i) { @strokes[i].samples.push(sample_of(event)) }
}

pub fn lift(event: PointerEvent) {
  follow(event)
  if stroke_of(event) is some(i) { @strokes[i].is_down = false }
}

task finish {
  run while not @strokes.is_empty() and @strokes.all(stroke => not stroke.is_down)
  restart on @strokes.size

  await sleep(patience(editor.scene))
  is_outdated = @begun_in is not none and @begun_in != editor.preview
  if not is_outdated and Recording.of(@strokes.map(stroke => stroke.samples)) is some(recording) {
    @recordings.push(recording)
    editor.change_touch(recording.kept)
  }

  playback.reset()
  stop()
}

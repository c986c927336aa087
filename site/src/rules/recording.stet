// Turns a touch that someone has performed into a few keyframes for each finger.
import ./gesture { Tap }
import ./replay { Outcome, outcome }
import ./scene { Scene }
import ./touch { Finger, Keyframe, Point, Touch, last_ms, max_fingers, max_keyframes, max_ms }

// A recording starts a little way along the timeline, as the examples do.
const lead_in = 40

// How far, in points, the keyframed finger may be from the real one at any moment.
const tolerance = 1.5

// A pointer that's at rest sends nothing. So after a silence of more milliseconds than this, it's
// taken to have stayed where it was until a frame ago.
const longest_silence = 50
const frame = 16

// How long a recording waits for another finger. That's enough for a tap that comes a little too
// late for any of the scene's gestures, or for a usual double tap.
pub fn patience(scene: Scene) -> Duration {
  var gap: Int = Tap {}.gap
  for gesture in scene.gestures {
    if gesture.rule is :tap(tap) and tap.count > 1 { gap = max(gap, tap.gap) }
  }

  Duration.from_ms(gap + 150)
}

// `time` is in milliseconds, on any clock.
pub data Sample { time: F64, place: Point }

// `performed` has every sample of every finger, and `kept` has what the timeline has room for.
pub data Recording { performed: Touch, kept: Touch }

// Each stroke is one finger's samples, from its landing on. Returns none if there are no strokes.
pub fn Recording.of(strokes: [List<Sample>]) -> Recording? {
  start = (try (try strokes.first()).first()).time
  whole = strokes.map(stroke => Finger { keyframes: keyframes_of(stroke, start, max_ms) })
  kept = strokes.first_items(max_fingers)
    .filter_map(stroke => simplified(keyframes_of(stroke, start, last_ms)))
  Recording { performed: Touch { fingers: whole }, kept: Touch { fingers: kept } }
}

// The winners of what was performed, unless what was kept has the same.
pub fn Recording.lost_winners(self, scene: Scene) -> Outcome? {
  claim (result else outcome(scene, @kept)) == outcome(scene, @performed)
  claim result != outcome(scene, @kept)

  winners = outcome(scene, @performed)
  if winners == outcome(scene, @kept) { none } else { winners }
}

// There's at most one for each millisecond, and two or more unless there are none. Whatever goes on
// past `end` is cut off.
fn keyframes_of(samples: [Sample], start: F64, end: Int) -> List<Keyframe> {
  var keyframes = List<Keyframe>()
  for sample in samples {
    at = lead_in + (sample.time - start).round().to_int_clamped(0, end)
    if at >= end {
      // A finger that's still down lifts at the very end, from where it was last seen.
      if keyframes.last() is some(latest) { keyframes.push(Keyframe { ..latest, at: end }) }
      break
    }

    if keyframes.last() is some(latest) and at - latest.at > longest_silence {
      keyframes.push(Keyframe { ..latest, at: at - frame })
    }

    if at > (keyframes.last()?.at else 0) { keyframes.push(Keyframe.near(at, sample.place)) }
  }

  if keyframes is [only] { keyframes.push(Keyframe { ..only, at: only.at + 1 }) }
  keyframes
}

// Starts from the landing and the lift, and keeps adding the keyframe that's missed by the most.
// That takes timing into account, so a pause is kept as a corner is.
fn simplified(all: [Keyframe]) -> Finger? {
  var finger = Finger { keyframes: [try all.first(), try all.last()] }
  while finger.keyframes.size < max_keyframes {
    worst = try all.max_by(keyframe => (error(finger, keyframe) * 100.0).to_int_clamped())
    if error(finger, worst) <= tolerance { break }
    finger = Finger { keyframes: (finger.keyframes + [worst]).sorted_by(keyframe => keyframe.at) }
  }

  finger
}

fn error(finger: Finger, keyframe: Keyframe) -> F64 {
  finger.place_at(keyframe.at).distance_to(keyframe.place())
}

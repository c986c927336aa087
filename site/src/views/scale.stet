// Converts between times and places along the timeline's tracks.
import ../state/playback

// How far along a track a time is, as a percentage.
pub fn along(at: Int) -> F64 { (F64(at) * 100.0 / F64(playback.span)).clamp(0.0, 100.0) }

// How many milliseconds some pixels stand for, on a track of this width.
pub fn duration_of(pixels: F64, width: F64) -> Int {
  (pixels / max(width, 1.0) * F64(playback.span)).round().to_int_clamped()
}

// A stretch of a track.
pub view Span(from: Int, to: Int, ...div) {
  <div style.left="{along(from)}%" style.width="{along(to) - along(from)}%" ...></div>
}

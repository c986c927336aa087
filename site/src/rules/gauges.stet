// Where a gesture stands against each of its thresholds, at one moment.
import ./gesture { Rule, Tap }
import ./measure
import ./touch { Finger }

pub data Gauge { label: Text, reading: F64, threshold: Int, unit: Text }

pub fn Gauge.share(self) -> F64 { (@reading / F64(@threshold)).clamp(0.0, 1.0) }

// Such as "8.8 of 10 pt".
pub fn Gauge.figures(self) -> Text { "{number(@reading)} of {@threshold}{@unit}" }

pub fn number(reading: F64) -> Text {
  text = reading.to_fixed(1)
  text.strip_suffix(".0") else text
}

// A gesture has to reach its goal without passing any of its limits.
pub data Gauges { goal: Gauge, limits: List<Gauge> = [] }

// `fingers` are as for a recognizer, and there has to be at least one.
pub fn gauges(rule: Rule, fingers: [Finger], now: Int) -> Gauges {
  finger = fingers[0]
  match rule {
    :tap(tap) => tap_gauges(tap, fingers, now)
    :hold(hold) => Gauges {
      goal: time_down("Held", finger, now, hold.wait),
      limits: [points("Strayed", measure.distance(finger, now), hold.slop)],
    }
    :swipe(swipe) => Gauges {
      goal: points("Moved", measure.distance(finger, now), swipe.distance),
      limits: [
        degrees("Off course", measure.angle(finger, now, swipe.heading), swipe.angle),
        time_down("Took", finger, now, swipe.longest),
      ],
    }
    :scroll(scroll) => Gauges {
      goal: points("Moved", measure.distance(finger, now, axis: scroll.axis), scroll.distance),
    }
    :pinch(pinch) => Gauges { goal: points("Pinched", pinched(fingers, now), pinch.distance) }
  }
}

fn tap_gauges(tap: Tap, fingers: [Finger], now: Int) -> Gauges {
  taps = fingers.first_items(tap.count)
  done = taps.count(finger => finger.lifts_at() <= now)

  // A tap is still judged in the millisecond that it lifts, even if the next has landed.
  latest = taps.first_where(finger => finger.lands_at() <= now <= finger.lifts_at())
    else taps.last_where(finger => finger.lands_at() <= now)
    else taps[0]
  var limits: List<Gauge> = [
    points("Strayed", measure.distance(latest, now), tap.slop),
    time_down("Pressed", latest, now, tap.longest),
  ]
  if tap.count > 1 {
    limits.push(milliseconds("Gap", latest_gap(taps, tap, now), tap.gap))
    if tap.apart is some(apart) {
      limits.push(points("Apart", latest_separation(taps, apart, now), apart))
    }
  }

  goal = Gauge { label: "Tapped", reading: F64(done), threshold: tap.count, unit: "" }
  Gauges { goal, limits }
}

// The pause after the latest tap that isn't the last, which grows until the next finger lands.
fn latest_gap(taps: [Finger], tap: Tap, now: Int) -> Int {
  index = taps.first_items(tap.count - 1).find_last_where(finger => finger.lifts_at() <= now)
    else return 0
  end = if taps.get(index + 1) is some(next) { min(now, next.lands_at()) } else { now }
  max(end - taps[index].lifts_at(), 0)
}

// How far the latest tap landed from the one before. It stays with a tap that was too far, even if
// the next lands in the same millisecond.
fn latest_separation(taps: [Finger], limit: Int, now: Int) -> F64 {
  var reading = 0.0
  for i in 1..taps.size {
    if now < taps[i].lands_at() or reading > F64(limit) { break }
    reading = measure.separation(taps[i - 1], taps[i])
  }

  reading
}

fn pinched(fingers: [Finger], now: Int) -> F64 {
  second = fingers.get(1) else return 0.0
  if now < second.lands_at() { 0.0 } else { measure.spread_change(fingers[0], second, now) }
}

fn time_down(label: Str, finger: Finger, now: Int, threshold: Int) -> Gauge {
  until = now.clamp(finger.lands_at(), finger.lifts_at())
  milliseconds(label, until - finger.lands_at(), threshold)
}

fn milliseconds(label: Str, time: Int, threshold: Int) -> Gauge {
  Gauge { label, reading: F64(time), threshold, unit: " ms" }
}

fn points(label: Str, reading: F64, threshold: Int) -> Gauge {
  Gauge { label, reading, threshold, unit: " pt" }
}

fn degrees(label: Str, reading: F64, threshold: Int) -> Gauge {
  Gauge { label, reading, threshold, unit: "°" }
}

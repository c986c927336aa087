import ./examples { Example }
import ./gesture { Tap }
import ./touch { Touch, finger }

fn told(trial: Trial) -> List<Story> { stories(trial, replay(trial.scene, trial.touch)) }

fn lines(trial: Trial, now: Int) -> List<Text> {
  told(trial).map(it => "{it.label}, {it.phase(now).label}: {it.reason(now)}")
}

fn readings(story: Story, now: Int) -> List<Text> {
  shown = story.gauges(now)
  ([shown.goal].list() + shown.limits).map(gauge => "{gauge.label} {gauge.figures()}")
}

test "only the gestures under the finger have a story" {
  expect lines(Example.inbox.trial, 108) == [
    "Card swipe, Waiting: Needs 24 pt of travel within 35° of sideways.",
    "Card tap, Failed: At 69 ms the finger strayed too far from where it landed.",
    "Card hold, Failed: At 69 ms the finger strayed too far from where it landed.",
    "List scroll, Waiting: Needs 10 pt of travel up or down.",
  ]
  expect told(Example.inbox.trial).map(it => it.phase(39)) == [:idle, :idle, :idle, :idle]
  expect told(Example.inbox.trial).map(it => it.phase(109)) == [:claimed, :failed, :failed, :beaten]
}

// After 69 of 110 ms, the finger has gone 22.6 points left and 8.8 up.
test "the gauges stop when a gesture is settled" {
  [swipe, tap, hold, scroll] = told(Example.inbox.trial) else panic("there are four")
  expect readings(swipe, 300)
    == ["Moved 24.2 of 24 pt", "Off course 21.3 of 35°", "Took 69 of 400 ms"]
  expect readings(tap, 300) == ["Tapped 0 of 1", "Strayed 10.2 of 10 pt", "Pressed 29 of 300 ms"]
  expect readings(hold, 50) == ["Held 10 of 500 ms", "Strayed 3.5 of 10 pt"]
  expect readings(scroll, 300) == ["Moved 8.8 of 10 pt"]
}

test "a pinch reads nothing until its second finger lands" {
  pinch = told(Example.feed.trial)[0]
  expect readings(pinch, 89) == ["Pinched 0 of 12 pt"]
  expect readings(pinch, 110) == ["Pinched 8.6 of 12 pt"]
}

test "the gap between taps grows until the next one lands" {
  double = told(Example.gallery.trial)[0]
  expect [100, 200, 400].map(now => readings(double, now)[3])
    == ["Gap 0 of 250 ms", "Gap 80 of 250 ms", "Gap 238 of 250 ms"]
}

test "a tap that strays as the next one lands shows its own readings" {
  fingers: List<Finger> = [
    finger([(0, 99, 200), (1, 99, 211)]),
    finger([(1, 99, 200), (9, 99, 200)]),
  ]
  double = told(Trial { ..Example.gallery.trial, touch: Touch { fingers } })[0]
  expect readings(double, 1)[1] == "Strayed 11 of 10 pt"
}

test "a gesture that's held back says what for, and how that ended" {
  gallery = Example.gallery.trial
  expect lines(gallery, 200)[1]
    == "Photo tap, Held back: Matched at 120 ms, but has to wait for Photo double tap to fail."
  expect lines(gallery, 430)[1]
    == "Photo tap, Beaten: Photo double tap claimed the touch at 430 ms, and this needed it to fail."

  once = Trial { ..gallery, touch: Touch { fingers: [gallery.touch.fingers[0]] } }
  expect lines(once, 370)[1]
    == "Photo tap, Claimed: Matched at 120 ms, and fired at 370 ms once Photo double tap had failed."
}

test "a wait that ends with a defeat isn't put down to a failure" {
  var trial = Example.inbox.trial
  trial.scene.gestures[0].waits_for = [6]
  trial.scene.gestures[0].runs_with = [5]
  trial.scene.gestures[2].rule = :tap(Tap { slop: 100 })
  expect lines(trial, 119)[..2] == [
    "Card swipe, Claimed: Matched at 109 ms, and fired at 119 ms once Card tap had been beaten.",
    "Card tap, Beaten: List scroll claimed the touch at 119 ms.",
  ]
}

test "a deadlock is called one" {
  var trial = Example.gallery.trial
  trial.scene.gestures[0].waits_for = [4]
  expect lines(trial, 999)[0]
    == "Photo double tap, Held back: Matched, but is deadlocked waiting for Photo tap to fail."
}

test "a touch beside every control has no stories" {
  touch = Touch { fingers: [finger([(0, 5, 5), (50, 5, 5)])] }
  expect told(Trial { ..Example.inbox.trial, touch }) == []
}

// The taps don't move, and last from 40 to 120 ms, 200 to 280 ms and 360 to 440 ms.
fn gallery_taps(places: [(Int, Int)]) -> Trial {
  var trial = Example.gallery.trial
  if edit trial.scene.gestures[0].rule is :tap(tap) { tap.count = places.size }
  fingers = List.filled_by(places.size, i => {
    (x, y) = places[i]
    finger([(40 + 160 * i, x, y), (120 + 160 * i, x, y)])
  })

  Trial { ..trial, touch: Touch { fingers } }
}

// The fates of the double or triple tap and of the single one, and the first's last reading.
fn ending(trial: Trial) -> (Fate, Fate, Text?) {
  [several, single, ..] = told(trial) else panic("both taps are candidates")
  (several.fate, single.fate, readings(several, 999).last())
}

test "taps on opposite corners of the photo aren't a double tap" {
  trial = gallery_taps([(15, 155), (345, 525)])
  expect ending(trial) == (:failed(200), :won(200), "Apart 495.8 of 100 pt")
  expect lines(trial, 200)[0]
    == "Photo double tap, Failed: At 200 ms a tap landed too far from the one before it."
}

test "taps may be exactly the limit apart" {
  expect ending(gallery_taps([(100, 300), (160, 380)]))
    == (:won(280), :lost(280, 0), "Apart 100 of 100 pt")
  expect ending(gallery_taps([(100, 300), (161, 380)]))
    == (:failed(200), :won(200), "Apart 100.6 of 100 pt")
}

test "the reading is of the latest tap, or of the one that was too far" {
  triple = told(gallery_taps([(60, 300), (150, 300), (180, 300)]))[0]
  expect [199, 200, 359, 360].map(now => readings(triple, now)[4])
    == ["Apart 0 of 100 pt", "Apart 90 of 100 pt", "Apart 90 of 100 pt", "Apart 30 of 100 pt"]

  together = gallery_taps([(60, 300), (200, 300), (210, 300)])
  expect ending(together.with_finger(2, together.touch.fingers[2].delayed(-160)))
    == (:failed(200), :won(200), "Apart 140 of 100 pt")
}

test "each tap of three is measured from the one before it" {
  expect ending(gallery_taps([(60, 300), (150, 300), (240, 300)]))
    == (:won(440), :lost(440, 0), "Apart 90 of 100 pt")
  expect ending(gallery_taps([(60, 300), (150, 300), (251, 300)]))
    == (:failed(360), :won(360), "Apart 101 of 100 pt")
}

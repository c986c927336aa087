import test_tabs { BrowserTab, css, open_tab, wait }
import ../helpers { open_example }

with test_tabs

fn phases(tab: BrowserTab) -> List<Text> { tab.texts(css(".gesture-lane .who")) }

// Where an element begins along the first track, in milliseconds.
fn time_at(tab: BrowserTab, selector: Str, span: F64) -> F64 {
  track = tab.bounding_boxes(css(".track"))[0]
  ((tab.bounding_boxes(css(selector))[0].x - track.x) / track.width * span).round()
}

test "scrubbing shows each candidate waiting, failing and claiming" {
  tab = open_tab("/")
  expect tab.texts(css(".now")) == ["109 ms"]
  expect phases(tab)
    == ["Card swipe Claimed", "Card tap Failed", "Card hold Failed", "List scroll Beaten"]
  expect tab.texts(css(".reason"))[3] == "Card swipe claimed the touch at 109 ms."

  tab.type("Playhead", "68")
  expect phases(tab)
    == ["Card swipe Waiting", "Card tap Waiting", "Card hold Waiting", "List scroll Waiting"]
  expect tab.texts(css(".gauge")).last() == "Moved 3.6 of 10 pt"
  expect tab.count(css(".gauge.broken")) == 0

  tab.type("Playhead", "69")
  expect tab.texts(css(".gauge.broken")) == ["Strayed 10.2 of 10 pt", "Strayed 10.2 of 10 pt"]
}

test "the tracks show each story at its own time" {
  tab = open_example("Double-tap a photo")
  expect time_at(tab, ".contact", 500.0) == 40.0
  expect time_at(tab, ".held-back", 500.0) == 120.0
  expect time_at(tab, ".claim", 500.0) == 430.0
  expect tab.attribute(css("[aria-label='Photo tap'] .progress"), "points")
      ?.ends_with(" 119,100 120,0 120,100")
    == true
}

test "the crosses, the keyframes and the fingertip are where the numbers say" {
  tab = open_tab("/")
  tab.type("Playhead", "190")
  expect time_at(tab, "[aria-label='Card tap'] .cross", 400.0) == 69.0
  expect time_at(tab, "[aria-label='List scroll'] .cross", 400.0) == 109.0
  expect ["cx", "cy"].map(name => tab.attribute(css(".fingertip"), name)) == ["237", "315"]
  expect tab.count(css(".playhead[style*='left: 47.5%']")) == 5
  expect tab.count(css(".keyframe[style*='left: 57.5%']")) == 1
  tab.type("Playhead", "320")
  expect tab.count(css(".fingertip")) == 0
}

// The swipe claims at (287.4, 331.2). At 68 ms the scroll has seen 3.6 of its 10 points.
test "the claimed path and the gauges' bars are as long as the numbers say" {
  tab = open_tab("/")
  expect tab.attribute(css(".claimed-path"), "points") == "287.4,331.2 274,326 200,304 100,300"
  tab.type("Playhead", "68")
  expect tab.count(css("[aria-label='List scroll'] .bar > [style*='width: 36%']")) == 1
}

// It's held back from 120 ms to 430 ms, of 500.
test "a gesture's stripes end when its wait does" {
  tab = open_example("Double-tap a photo")
  expect tab.count(css(".held-back[style*='left: 24%'][style*='width: 62%']")) == 1
}

test "a press on a track moves the playhead there" {
  tab = open_tab("/")
  track = css("[aria-label='List scroll'] .track")
  tab.point_at(track, tab.bounding_box(track).width / 2.0, 5.0)
  tab.pointer_down()
  expect tab.texts(css(".now")) == ["200 ms"]
  tab.point_at(track, -50.0, 5.0)
  tab.pointer_up()
  tab.point_at(track, 90.0, 5.0)
  expect tab.texts(css(".now")) == ["0 ms"]
}

test "the playhead steps from event to event" {
  tab = open_tab("/")
  var visited = List<Text>()
  for _ in 0..3 {
    tab.click("Previous event")
    visited.extend(tab.texts(css(".now")))
  }

  tab.click("Next event")
  expect visited + tab.texts(css(".now")) == ["69 ms", "40 ms", "0 ms", "40 ms"]
}

test "playing runs from the start to the end, at the chosen speed" {
  tab = open_tab("/")
  tab.click("Play")
  wait(800ms)
  tab.click("Pause")
  expect 185 <= (tab.value("Playhead").to_int() else 0) <= 205
  tab.click("1×")
  tab.click("Play")
  wait(300ms)
  expect tab.texts(css(".now")) == ["400 ms"] and tab.is_visible("Play")
}

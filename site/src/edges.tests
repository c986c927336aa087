// Touches on and near the edges of the phone's screen.
import test_tabs { BrowserTab, css }
import ./helpers { enter, open_trial, searched, verdict }
import ./rules/examples { Example }
import ./rules/replay { Trial }
import ./rules/touch { Touch, finger }

with test_tabs

fn open_touch(example: Example, keyframes: [(Int, Int, Int)]) -> BrowserTab {
  tab = open_trial(Trial { ..example.trial, touch: Touch { fingers: [finger(keyframes)] } })
  tab.click("Touch")
  tab
}

fn enter_both_xs(tab: BrowserTab, x: Int) {
  for keyframe in 1..=2 { enter(tab, "X of keyframe {keyframe} of finger 1", "{x}") }
}

fn expect_clear(tab: BrowserTab, winner: Str) {
  searched(tab)
  expect tab.texts(css(".narrowness")) == ["Clear No single nudge within reach changes this."]
  expect verdict(tab) == "{winner} wins" and tab.count(css(".miss")) == 0
}

test "a scroll is clear along either side of the screen" {
  tab = open_touch(:inbox, [(40, 357, 500), (320, 357, 400)])
  expect_clear(tab, "List scroll")
  for x in [360, 3, 0] {
    enter_both_xs(tab, x)
    expect_clear(tab, "List scroll")
  }
}

test "a swipe up from the bottom of the screen is clear" {
  tab = open_touch(:map, [(40, 180, 637), (200, 180, 520)])
  expect_clear(tab, "Sheet swipe")
  enter(tab, "Y of keyframe 1 of finger 1", "640")
  expect_clear(tab, "Sheet swipe")
}

test "a right edge that's inside the screen isn't part of its control" {
  tab = open_touch(:inbox, [(40, 347, 300), (140, 347, 300)])
  expect verdict(tab) == "Card tap wins"
  enter_both_xs(tab, 348)
  expect verdict(tab) == "Nobody wins"
}

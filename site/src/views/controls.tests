import test_tabs { BrowserTab, css, open_tab }
import ../helpers { enter, open_example }

with test_tabs

fn transform(tab: BrowserTab, selector: Str) -> Text {
  tab.attribute(css(selector), "transform") else ""
}

// The swipe claims at (287.4, 331.2), and the finger lifts at (100, 300).
test "the card follows the finger from the moment that its swipe claims it" {
  tab = open_tab("/")
  tab.type("Playhead", "108")
  expect tab.count(css(".claimed-outline")) == 0
  tab.type("Playhead", "400")
  expect tab.count(css(".look-card > .claimed-outline.tone-1")) == 1
  expect transform(tab, ".look-card") == "translate(-187.4 0.0)"
  tab.click("Layout")
  expect transform(tab, ".look-card") == "translate(0.0 0.0)"
}

// The scroll claims at a height of 329.9.
test "the list scrolls when its scroll beats the card's swipe" {
  tab = open_tab("/")
  enter(tab, "Starts after", "40")
  tab.type("Playhead", "400")
  expect transform(tab, ".look-list > svg > .contents").starts_with("translate(0.0 -29.9)")
  expect transform(tab, ".look-card") == "translate(0.0 0.0)"
}

// The fingers are 105.9 points apart when the pinch claims, and end 283.6 apart.
test "a photo grows with the pinch" {
  tab = open_example("Pinch a photo in a feed")
  tab.type("Playhead", "500")
  expect transform(tab, ".look-photo > svg > .contents").contains("scale(2.68)")
}

import test_tabs { css, open_tab }

with test_tabs

// The swipe's 24 points are drawn as 62, so the scroll's 10 are 25.8. When the swipe claims, the
// finger is 22.6 points to the left and 8.8 up.
test "the close-up draws the thresholds and the finger to one scale" {
  tab = open_tab("/")
  expect tab.attribute(css(".zone.tone-1 [transform='rotate(180)'] .fires"), "d")
    == "M50.8,-35.6 A62 62 0 0 1 50.8,35.6"
  expect tab.attribute(css(".zone.tone-2 [transform='rotate(270)'] .fires"), "d")
    == "M25.8 -200v400"
  expect tab.attribute(css(".zone.tone-3 .fails"), "r") == "25.8"
  expect ["cx", "cy"].map(name => tab.attribute(css(".tip"), name)) == ["-58.3", "-22.7"]
}

import test_tabs { css, open_tab }

with test_tabs

test "the page opens on a swipe that only just wins" {
  tab = open_tab("/")
  expect tab.texts(css(".verdict h2")) == ["Card swipe wins"]
  expect tab.texts(css(".margin"))
    == ["It claims the touch at 109 ms, 10 ms before List scroll would have."]
  expect tab.attribute(css(".screen .path"), "points") == "310,340 274,326 200,304 100,300"
}

test "an example is still there after a reload" {
  tab = open_tab("/")
  tab.click("Examples")
  tab.click("Pinch a photo in a feed")
  tab.reload()
  expect tab.texts(css(".verdict h2")) == ["Photo pinch wins"]
}

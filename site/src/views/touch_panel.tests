import test_tabs { css, open_tab }
import ../helpers { enter, open_example, path, verdict }

with test_tabs

test "keyframes are edited as numbers, within their limits" {
  tab = open_tab("/")
  tab.click("Touch")
  enter(tab, "Y of keyframe 2 of finger 1", "300")
  enter(tab, "X of keyframe 4 of finger 1", "-20")
  expect path(tab) == "310,340 274,300 200,304 0,300" and verdict(tab) == "List scroll wins"
  enter(tab, "Milliseconds at keyframe 2 of finger 1", "900")
  expect tab.value("Milliseconds at keyframe 2 of finger 1") == "229"
}

test "a keyframe is added at the playhead, but only once" {
  tab = open_tab("/")
  tab.click("Touch")
  tab.type("Playhead", "190")
  tab.click("Add a keyframe to finger 1")
  tab.click("Add a keyframe to finger 1")
  expect path(tab) == "310,340 274,326 237,315 200,304 100,300"
  expect tab.is_visible("There's already a keyframe at 190 ms.")
  tab.click("Delete keyframe 1 of finger 1")
  expect path(tab) == "274,326 237,315 200,304 100,300"
}

test "taking away the second tap leaves a single one, and adding a finger brings it back" {
  tab = open_example("Double-tap a photo")
  tab.click("Touch")
  tab.click("Remove finger 2")
  expect verdict(tab) == "Photo tap wins" and tab.is_disabled("Remove finger 1")
  tab.type("Playhead", "200")
  tab.click("Add a finger")
  expect verdict(tab) == "Photo double tap wins"
  tab.click("Add a finger")
  expect tab.count(css(".finger-lane")) == 3 and tab.is_disabled("Add a finger")
}

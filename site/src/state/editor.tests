import test_tabs { BrowserTab, css, open_tab }
import ../helpers { enter, searched }

with test_tabs

// The case is saved with the swipe starting after 24 pt, and one's own then starts after 15.
fn replaying_an_old_case() -> BrowserTab {
  tab = open_tab("/")
  tab.click("Test cases (0)")
  tab.click("Save my touch")
  enter(tab, "Starts after", "15")
  tab.click("Replay case 1")
  tab
}

test "tuning a replayed case doesn't cost one's own work unasked" {
  tab = replaying_an_old_case()
  enter(tab, "Widest angle", "40")
  tab.reload()
  expect tab.value("Starts after") == "15"
}

test "a slider that's put back where it was leaves a preview a preview" {
  tab = open_tab("/")
  searched(tab)
  tab.click("Show me")
  slider = "Starts after, slider"
  box = tab.bounding_box(slider)
  thumb = 8.0 + (box.width - 16.0) * 23.0 / 119.0
  tab.point_at(slider, thumb, box.height / 2.0)
  tab.pointer_down()
  tab.point_at(slider, thumb + 40.0, box.height / 2.0)
  expect tab.value("Starts after") != "24"
  tab.point_at(slider, thumb, box.height / 2.0)
  tab.pointer_up()
  expect tab.value("Starts after") == "24"
  searched(tab)
  expect tab.texts(css(".near-misses h3")) == ["List scroll wins instead"]
}

test "a key that moves nothing leaves a preview a preview" {
  tab = open_tab("/")
  searched(tab)
  tab.click("Show me")
  tab.press_in("Time of keyframe 2 of finger 1", "down")
  expect tab.is_visible("Back to mine") and tab.is_disabled("Undo")
}

import test_tabs { BrowserTab, css, open_tab }
import ../helpers { drag_on_phone, open_example, path, screen, verdict }

with test_tabs

const first_path = "310,340 274,326 200,304 100,300"

fn times(tab: BrowserTab) -> List<Text?> {
  List.filled_by(tab.count(css(".keyframe")), i => {
    tab.attribute("Time of keyframe {i + 1} of finger 1", "data-tip")
  })
}

fn point_at_time(tab: BrowserTab, at: F64) {
  track = css(".finger-lane .track")
  tab.point_at(track, tab.bounding_box(track).width * at / 400.0, 14.0)
}

fn drag_in_time(tab: BrowserTab, from: F64, to: F64) {
  point_at_time(tab, from)
  tab.pointer_down()
  point_at_time(tab, to)
  tab.pointer_up()
}

test "dragging a keyframe changes the winner as it goes, and is one step to undo" {
  tab = open_tab("/")
  expect tab.attribute(css(".claimed-path"), "points") == "287.4,331.2 274,326 200,304 100,300"
  tab.point_at(screen, 274.0, 326.0)
  tab.pointer_down()
  tab.point_at(screen, 274.0, 310.0)
  expect verdict(tab) == "List scroll wins"
  tab.point_at(screen, 280.0, 300.0)
  tab.pointer_up()
  expect path(tab) == "310,340 280,300 200,304 100,300"

  tab.click("Undo")
  expect path(tab) == first_path and tab.is_disabled("Undo")
  tab.click("Redo")
  tab.reload()
  expect path(tab) == "310,340 280,300 200,304 100,300"
}

test "a whole path slides, and keeps its shape at the screen's edge" {
  tab = open_tab("/")
  drag_on_phone(tab, (150.0, 302.0), (350.0, 322.0))
  expect path(tab) == "360,360 324,346 250,324 150,320"
}

test "a finger's number moves a tap without stretching it" {
  tab = open_example("Start from a blank screen")
  tab.click("Touch")
  drag_on_phone(tab, (180.0, 293.0), (100.0, 393.0))
  tab.press_in("Path of finger 1", "up")
  expect path(tab) == "100,419 100,419"
}

test "a press that doesn't move anything leaves nothing to undo" {
  tab = open_tab("/")
  drag_on_phone(tab, (274.0, 326.0), (274.0, 326.0))
  expect tab.is_disabled("Undo") and tab.count(css(".chosen")) == 2
}

test "Escape or an interruption puts a dragged keyframe back" {
  tab = open_tab("/")
  tab.finger_down(screen, 274.0, 326.0)
  tab.finger_move(screen, 274.0, 200.0)
  expect path(tab) != first_path
  if each(true, false) {
    tab.cancel_touch()
  } else {
    tab.press("escape")
    tab.finger_move(screen, 274.0, 100.0)
    tab.finger_up()
  }

  expect path(tab) == first_path and tab.is_disabled("Undo")
}

test "another tab's change ends a drag, and can't be undone from here" {
  tab = open_tab("/")
  drag_on_phone(tab, (100.0, 300.0), (90.0, 300.0))
  tab.point_at(screen, 90.0, 300.0)
  tab.pointer_down()
  other = open_tab("/")
  other.press_in("Place of keyframe 4 of finger 1", "delete")
  tab.point_at(screen, 50.0, 50.0)
  tab.pointer_up()
  expect path(tab) == "310,340 274,326 200,304" and tab.is_disabled("Undo")
}

test "keyframes and contacts are dragged along the timeline" {
  tab = open_tab("/")
  drag_in_time(tab, 150.0, 300.0)
  expect times(tab) == ["40 ms", "229 ms", "230 ms", "320 ms"]
  drag_in_time(tab, 100.0, 120.0)
  expect times(tab) == ["60 ms", "249 ms", "250 ms", "340 ms"]
}

test "a double click adds a keyframe, and the keys move and delete it" {
  tab = open_tab("/")
  point_at_time(tab, 275.0)
  tab.double_click(css(".finger-lane .track"))
  expect path(tab) == "310,340 274,326 200,304 150,302 100,300"
  tab.press_in("Place of keyframe 4 of finger 1", "shift+down")
  tab.press_in("Time of keyframe 4 of finger 1", "left")
  expect path(tab) == "310,340 274,326 200,304 150,312 100,300" and times(tab)[3] == "274 ms"

  for _ in 0..4 { tab.press_in("Time of keyframe 2 of finger 1", "delete") }
  expect path(tab) == "310,340 100,300"
  expect tab.is_visible("A finger needs two keyframes, to land and to lift.")
}

import test_tabs { BrowserTab, css, open_tab, wait }
import ../helpers { drag_on_phone, enter, open_example, path, rows, screen, show_cases, verdict }

with test_tabs

const record = "Record your own touch"

test "a recorded hold keeps its place and its length" {
  tab = open_tab("/")
  tab.click(record)
  tab.point_at(screen, 200.0, 270.0)
  tab.pointer_down()
  wait(700ms)
  tab.pointer_up()
  wait(500ms)
  expect verdict(tab) == "Card hold wins"
    and path(tab) == "200,270 200,270"
    and tab.is_visible(record)
  tab.click("Undo")
  expect verdict(tab) == "Card swipe wins"
}

test "a hold that's followed by a quick drag is recorded as a hold" {
  tab = open_example("Hold a song to reorder it")
  tab.click(record)
  tab.point_at(screen, 200.0, 270.0)
  tab.pointer_down()
  wait(700ms)
  tab.point_at(screen, 200.0, 290.0)
  tab.pointer_up()
  wait(500ms)
  expect verdict(tab) == "Song hold wins" and path(tab) == "200,270 200,270 200,290"
}

test "two quick clicks are recorded as one double tap" {
  tab = open_example("Double-tap a photo")
  tab.click(record)
  for _ in 0..2 {
    drag_on_phone(tab, (100.0, 200.0), (100.0, 200.0))
    wait(150ms)
  }

  wait(500ms)
  expect verdict(tab) == "Photo double tap wins" and tab.is_enabled("Undo")
  expect tab.count(css(".screen .path[points^='100,200']")) == 2
}

test "a double tap is recorded whole if the gesture allows its gap" {
  tab = open_example("Double-tap a photo")
  enter(tab, "Longest gap", "600")
  tab.click(record)
  for _ in 0..2 {
    drag_on_phone(tab, (100.0, 200.0), (100.0, 200.0))
    wait(500ms)
  }

  wait(1s)
  expect tab.count(css(".finger-lane")) == 2 and verdict(tab) == "Photo double tap wins"
}

test "a recording waits for each tap that could count, and for one that's a little late" {
  set_time_limit(120s)
  (gap, lateness) = (each(20, 250, 1000), each(0, 100))
  tab = open_example("Double-tap a photo")
  tab.set_frame_rate(4)
  enter(tab, "Taps", "3")
  enter(tab, "Longest gap", "{gap}")
  tab.click(record)
  for _ in 0..3 {
    drag_on_phone(tab, (100.0, 200.0), (100.0, 200.0))
    wait(Duration.from_ms(gap + lateness))
  }

  wait(1s)
  expect tab.count(css(".finger-lane")) == 3 and tab.is_visible(record)
}

test "two real fingers record a pinch" {
  tab = open_example("Pinch a photo in a feed")
  tab.click(record)
  tab.finger_down(screen, 150.0, 300.0)
  tab.finger_down(screen, 200.0, 300.0, finger: 2)
  wait(50ms)
  tab.finger_move(screen, 300.0, 300.0, finger: 2)
  wait(50ms)
  tab.finger_up()
  tab.finger_up(finger: 2)
  wait(500ms)
  expect verdict(tab) == "Photo pinch wins"
    and tab.count(css(".screen .path[points$='300,300']")) == 1
}

test "a recording that's cancelled or interrupted changes nothing" {
  tab = open_tab("/")
  tab.click(record)
  tab.finger_down(screen, 200.0, 500.0)
  match each(0..3) {
    0 => tab.cancel_touch()
    1 => tab.press("escape")
    else => {
      tab.finger_up()
      tab.click("Cancel recording")
    }
  }

  wait(1s)
  expect tab.is_visible(record) and tab.is_disabled("Undo") and verdict(tab) == "Card swipe wins"
}

// It goes 30 pt left on the card, and then down to y = 500 and back in each 400 ms.
fn record_swipe_and_trips(tab: BrowserTab, trips: Int) {
  var places: List<(F64, F64)> = [(185.0, 300.0), (170.0, 300.0)]
  for _ in 0..trips {
    for y in [350, 400, 450, 500, 450, 400, 350, 300] { places.push((170.0, F64(y))) }
  }

  tab.set_frame_rate(4)
  tab.click(record)
  tab.point_at(screen, 200.0, 300.0)
  tab.pointer_down()
  for (x, y) in places {
    wait(50ms)
    tab.point_at(screen, x, y)
  }

  tab.pointer_up()
  wait(500ms)
}

fn warnings(tab: BrowserTab) -> List<Text> { tab.texts(css(".alert")) }

fn warning(performed: Str, kept: Str) -> Text {
  "The recording couldn't keep all of your touch. "
    + "As you performed it, {performed} wins. As it was kept, {kept} wins."
}

test "a recording that has lost its winner says so, and names both" {
  tab = open_tab("/")
  record_swipe_and_trips(tab, 6)
  expect verdict(tab) == "List scroll wins"
    and warnings(tab) == [warning("Card swipe", "List scroll")]
}

test "a recording that has kept its winner has no warning" {
  tab = open_tab("/")
  record_swipe_and_trips(tab, 1)
  expect verdict(tab) == "Card swipe wins" and warnings(tab) == [] and tab.is_enabled("Undo")
}

test "a recording warns if it's won after the end of the timeline, or by a fourth finger" {
  tab = open_example("Pinch a photo in a feed")
  tab.set_frame_rate(4)
  tab.click(record)
  tab.finger_down(screen, 150.0, 300.0)
  (winner, moving) = each(("Feed scroll", 1), ("Photo pinch", 4))
  if moving == 1 {
    wait(5s)
    tab.finger_move(screen, 150.0, 400.0)
  } else {
    for finger in 2..=3 {
      tab.finger_down(screen, 100.0 * F64(finger), 100.0, finger: finger)
    }

    tab.finger_down(screen, 200.0, 300.0, finger: 4)
    wait(40ms)
    tab.finger_move(screen, 300.0, 300.0, finger: 4)
  }

  wait(40ms)
  for finger in 1..=moving { tab.finger_up(finger: finger) }
  wait(500ms)
  expect verdict(tab) == "Nobody wins" and warnings(tab) == [warning(winner, "nobody")]
}

test "a recording's warning stays with its touch, and follows the thresholds" {
  tab = open_tab("/")
  record_swipe_and_trips(tab, 6)
  tab.click("Undo")
  expect warnings(tab) == []
  tab.click("Redo")
  expect warnings(tab) == [warning("Card swipe", "List scroll")]
  enter(tab, "Starts after", "60")
  expect verdict(tab) == "List scroll wins" and warnings(tab) == []
}

test "a recording's warning comes back with its touch, but isn't saved and ends at a reload" {
  tab = open_tab("/")
  record_swipe_and_trips(tab, 6)
  show_cases(tab)
  tab.click("Save my touch")
  expect rows(tab) == ["1. Touch as drawn Inbox List scroll List scroll"]
  for button in ["Examples", "Hold a song to reorder it", "Replace"] { tab.click(button) }
  expect warnings(tab) == []
  for button in ["Bring back", "1. Inbox"] { tab.click(button) }
  expect warnings(tab) == [warning("Card swipe", "List scroll")]
  tab.reload()
  expect verdict(tab) == "List scroll wins" and warnings(tab) == []
}

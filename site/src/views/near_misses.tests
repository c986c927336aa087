import json
import test_tabs { css, open_tab }
import ../helpers { drag_on_phone, enter, open_example, path, searched, verdict }
import ../rules/examples { Example }
import ../rules/replay { Trial }
import ../rules/touch { Touch, finger }
import ../rules/wiring { without_gestures }

with test_tabs

const first_path = "310,340 274,326 200,304 100,300"

test "the near misses are listed nearest first, under their outcomes" {
  tab = open_example("Double-tap a photo")
  searched(tab)
  expect tab.texts(css(".near-misses h3")) == ["Photo tap wins instead", "Nobody wins instead"]
  expect tab.texts(css(".miss")).first_items(4) == [
    "Finger 2 comes 13 ms later",
    "Finger 1 lifts 13 ms earlier",
    "Finger 2 lands 13 ms later",
    "Touch takes 6% more time",
  ]
  expect tab.texts(css(".narrowness"))
    == ["Knife edge Finger 2 comes 13 ms later, and Photo tap wins."]
}

// The taps land 38 pt apart across and 26 down, so 5 more across makes 50.2. With room to spare,
// the second tap has to stray instead, which takes 11.
test "a tighter limit on the taps' distance brings a near miss closer" {
  tab = open_example("Double-tap a photo")
  searched(tab)
  tab.click("Show all 12")
  rightward = css(".near-misses .tone-2 .miss", showing: "Finger 2 lands")
  expect tab.texts(rightward).filter(it => it.contains("right"))
    == ["Finger 2 lands 11 pt to the right"]
  enter(tab, "Farthest apart", "50")
  searched(tab)
  expect verdict(tab) == "Photo double tap wins" and tab.texts(css(".now")) == ["430 ms"]
  expect tab.texts(css(".gauge")).has("Apart 46 of 50 pt")
  expect tab.texts(css(".near-misses .tone-2 h3")) == ["Photo tap wins instead"]
  expect tab.texts(rightward).filter(it => it.contains("right"))
    == ["Finger 2 lands 5 pt to the right"]
}

test "every listed miss ends as its heading says" {
  tab = open_example("Pinch a photo in a feed")
  searched(tab)
  expect tab.count(css(".miss")) == 6
  tab.click("Show all 12")
  misses = tab.texts(css(".miss"))
  expect misses.size == 12 and tab.texts(css(".near-misses h3")) == ["Feed scroll wins instead"]
  for miss in misses {
    tab.click(miss)
    expect verdict(tab) == "Feed scroll wins" and tab.texts(css(".preview")) == ["Preview {miss}"]
  }
}

test "Show me moves the path just as the verdict says" {
  tab = open_tab("/")
  searched(tab)
  expect tab.texts(css(".narrowness"))
    == ["Knife edge Finger 1 lands 3 pt lower, and List scroll wins."]
  tab.click("Show me")
  expect path(tab) == "310,343 274,326 200,304 100,300"
  tab.click("Finger 1's keyframe 2 is 6 pt to the right")
  expect path(tab) == "310,340 280,326 200,304 100,300"
}

test "a preview leaves one's own touch alone" {
  tab = open_tab("/")
  searched(tab)
  tab.click("Show me")
  expect path(tab) != first_path and tab.attribute(css(".ghost-path"), "points") == first_path
  match each(0..4) {
    0 => tab.click("Back to mine")
    1 => tab.press("escape")
    2 => tab.click(css(".miss[aria-pressed=true]"))
    else => tab.reload()
  }

  expect path(tab) == first_path and verdict(tab) == "Card swipe wins" and tab.is_disabled("Undo")
}

test "editing a preview makes it one's own, until Undo" {
  tab = open_tab("/")
  searched(tab)
  tab.click("Show me")
  if each(true, false) {
    tab.click("Edit this")
  } else {
    drag_on_phone(tab, (200.0, 304.0), (210.0, 304.0))
  }

  expect verdict(tab) == "List scroll wins" and not tab.is_visible("Back to mine")
  tab.click("Undo")
  expect path(tab) == first_path
}

test "the search follows an edit, and says when it finds nothing" {
  tab = open_tab("/")
  enter(tab, "Starts after", "8")
  enter(tab, "Widest angle", "89")
  searched(tab)
  expect tab.texts(css(".narrowness")) == ["Clear No single nudge within reach changes this."]
  expect tab.count(css(".miss")) == 0
}

// Only the card's tap is left, which allows 300 ms and 10 pt. These take 14% and 42% of the pace's
// reach, and 55% of a keyframe's.
test "the rating follows the nearest miss" {
  (press, expected) = each(
    (282, "Knife edge Touch takes 7% more time"),
    (250, "Narrow Touch takes 21% more time"),
    (100, "Comfortable Finger 1 lands 11 pt to the left"),
  )
  scene = without_gestures(Example.inbox.trial.scene, [4, 5, 7, 8])
  touch = Touch { fingers: [finger([(0, 200, 300), (press, 200, 300)])] }
  tab = open_tab("/")
  tab.store(:local, "trial", json.encode(Trial { scene, touch }))
  searched(tab)
  expect tab.texts(css(".narrowness")) == ["{expected}, and nobody wins."]
}

import test_tabs { BrowserTab, css, open_tab }
import ../helpers { crowded_inbox, enter, open_example, open_trial, searched, verdict }

with test_tabs

const map = css(".plot svg")

fn click_tile(tab: BrowserTab, column: Int, row: Int) {
  tab.point_at(map, F64(column) + 0.5, F64(row) + 0.5)
  tab.pointer_down()
  tab.pointer_up()
}

fn tone_at(tab: BrowserTab, column: Int, row: Int) -> Text? {
  tab.attribute(css(".tile[x='{column}'][y='{row}']"), "class")
}

// The path leaves at 21.3°, and the scroll wins beyond 24.6°. Each column is 2°, and the second
// rounds to a tie that the swipe wins. So the scroll has 13 columns of the 31.
test "the map shows where the swipe turns into a scroll" {
  tab = open_tab("/")
  searched(tab)
  tab.type("Across", "Angle")
  tab.type("Down", "Pace")
  searched(tab)
  expect tab.texts(css(".legend li")) == ["Card swipe 58%", "List scroll 42%"]
  expect tab.texts(css(".across span")) == ["30° anticlockwise", "30° clockwise"]
  expect tone_at(tab, 2, 4) == "tile tone-1 blend-1" and tone_at(tab, 3, 4) == "tile tone-2 blend-2"

  click_tile(tab, 5, -4)
  title = "Path turned 10° clockwise; touch takes 20% less time"
  expect tab.texts(css(".preview")) == ["Preview {title}"] and verdict(tab) == "List scroll wins"
  expect ["x", "y"].map(name => tab.attribute(css(".plot .outline"), name)) == ["5", "-4"]
  tab.point_at(map, 5.5, -3.5)
  expect tab.texts(css(".outcome-map .caption")) == ["{title}: List scroll wins."]
  tab.press_in(map, "down")
  expect tab.texts(css(".preview"))
    == ["Preview Path turned 10° clockwise; touch takes 15% less time"]
  click_tile(tab, 0, 0)
  expect verdict(tab) == "Card swipe wins" and tab.count(css(".preview")) == 0
}

// The second tap comes after 238 ms, and has 250. Each row is 5% of the pace and each column 8 ms.
test "the map's rows and columns go the way that its labels say" {
  tab = open_example("Double-tap a photo")
  searched(tab)
  (double, single) = ("tile tone-1 blend-1", "tile tone-2 blend-2")
  expect [-2, 1, 2].map(row => tone_at(tab, 0, row)) == [double, double, single]
  expect [-2, 1, 2].map(column => tone_at(tab, column, 0)) == [double, double, single]
}

test "a tile that nobody wins says so in its caption, without a capital" {
  tab = open_example("Start from a blank screen")
  searched(tab)
  tab.point_at(map, 1.5, 0.5)
  expect tab.texts(css(".outcome-map .caption")) == ["Path turned 2° clockwise: nobody wins."]
  expect tab.texts(css(".legend li")) == ["Nobody 100%"] and verdict(tab) == "Nobody wins"
}

test "a case saved from a tile has the winner that the tile showed" {
  (column, tone, winner) = each((2, "tone-1", "Card swipe"), (3, "tone-2", "List scroll"))
  tab = open_tab("/")
  searched(tab)
  tab.type("Across", "Angle")
  tab.type("Down", "Pace")
  searched(tab)
  expect tone_at(tab, column, 4)?.contains(tone) == true
  click_tile(tab, column, 4)
  tab.click("Save as a test case")
  tab.reload()
  tab.click("Test cases (1)")
  title = "Path turned {column * 2}° clockwise; touch takes 20% more time"
  expect tab.texts(css("tbody tr")) == ["1. {title} Inbox {winner} {winner} Not set"]
  tab.click("Replay case 1")
  expect verdict(tab) == "{winner} wins"
}

// At 23% less time, the keyframes at 150 and 151 ms would meet.
test "the arrow keys cross a gap in the map" {
  tab = open_tab("/")
  tab.click("Touch")
  enter(tab, "Milliseconds at keyframe 3 of finger 1", "151")
  searched(tab)
  tab.type("Across", "Pace")
  searched(tab)
  expect tab.count(css(".tile[x='-7']")) == 0
  for _ in 0..7 { tab.press_in(map, "left") }
  expect tab.texts(css(".preview")) == ["Preview Touch takes 26% less time"]
}

test "the map starts on the knobs that matter most, and never has one twice" {
  tab = open_example("Double-tap a photo")
  searched(tab)
  expect tab.texts(css(".across span, .down span"))
    == ["50% less time", "50% more time", "120 ms earlier", "120 ms later"]
  tab.type("Down", "Finger 2's delay")
  searched(tab)
  expect tab.texts(css(".across span, .down span"))
    == ["120 ms earlier", "120 ms later", "50% less time", "50% more time"]

  tab.click("Touch")
  tab.click("Remove finger 2")
  searched(tab)
  expect tab.texts(css(".legend li")) == ["Photo tap 100%"]
}

// The path leaves at 21.3°, so the line runs between the columns for 4° and 6°. In one row,
// rounding gives the scroll the tile for 4° too, and the line goes around that.
test "a line runs between the map's two regions, and nowhere else" {
  tab = open_trial(crowded_inbox())
  searched(tab)
  tab.type("Across", "Angle")
  tab.type("Down", "Pace")
  searched(tab)
  expect tab.texts(css(".legend li")) == ["Card swipe 58%", "List scroll 42%"]
  expect tab.count(css(".border")) == 21 + 2
  expect tab.count(css(".border[x1='3'][x2='3']")) == 20
  for (x1, y1, x2, y2) in [
    (3, -10, 3, -9), (3, 10, 3, 11), (2, 3, 3, 3), (2, 3, 2, 4), (2, 4, 3, 4),
  ] {
    expect tab.count(css(".border[x1='{x1}'][y1='{y1}'][x2='{x2}'][y2='{y2}']")) == 1
  }
}

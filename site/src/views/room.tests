import test_tabs { BrowserTab, css }
import ../helpers { enter, open_cases, pick_winners, searched }
import ../rules/cases { Case }
import ../rules/examples { Example }
import ../rules/sample_cases { inbox_cases, won_by }

with test_tabs

const inbox = Example.inbox.trial
const no_room = "No value passes all cases"

fn rooms(tab: BrowserTab) -> List<Text> {
  searched(tab)
  tab.texts(css(".room"))
}

// What the inbox's sliders say, other than that there's no room. This leaves the swipe's form open.
fn all_rooms(tab: BrowserTab) -> List<Text> {
  var found = List<Text>(), sliders = 0
  for label in ["List scroll", "Card tap", "Card hold", "Reply tap", "Card swipe"] {
    tab.click(css(".fold > button", text: label))
    words = rooms(tab)
    marked = words.filter(it => it != no_room)
    expect tab.count(css(".mark")) == marked.size
    sliders += words.size
    found.extend(marked.map(it => "{label}: {it}"))
  }

  expect sliders == 10
  found
}

test "there are no marks until a case counts, and then only where every case passes" {
  tab = open_cases(inbox, inbox_cases(1).map(case => case.wanting(none)))
  expect rooms(tab) == []
  expect all_rooms(open_cases(inbox, inbox_cases(5)))
    == ["List scroll: All cases pass at 11 to 20 pt", "Card swipe: All cases pass at 9 to 23 pt"]
  expect all_rooms(open_cases(inbox, inbox_cases(6))) == []
}

const cured_rooms: List<Text> = [
  "All cases pass at 9 to 23 pt",
  "All cases pass at 26 to 89°",
  "All cases pass at 66 to 1000 ms",
]

test "the marks follow a fix, and hide while a preview has other settings than mine" {
  tab = open_cases(inbox, inbox_cases(5))
  tab.click("Replay case 1")
  expect rooms(tab) == [cured_rooms[0], no_room, no_room]
  tab.click("Apply: Card swipe’s “Starts after” to 23 pt")
  expect rooms(tab) == cured_rooms
  tab.click("Replay case 1")
  expect rooms(tab) == [] and tab.count(css(".mark")) == 0
  tab.click("Replay case 1 with your edits")
  expect rooms(tab) == cured_rooms

  // They don't need the table.
  tab.reload()
  tab.click("Edit List scroll")
  expect rooms(tab) == ["All cases pass at 10 to 20 pt"]
}

test "the No limit box gets a mark as a slider does, and the number of taps gets none" {
  tab = open_cases(Example.gallery.trial, [won_by(Case("Taps", Example.gallery.trial), [3])])
  expect rooms(tab) == [
    "All cases pass at 3 to 120 pt",
    "All cases pass at 80 to 1000 ms",
    "All cases pass at 238 to 1000 ms",
    "All cases pass at 46 to 400 pt and no limit",
  ]
  expect tab.count(css(".no-limit.passes")) == 1
  pick_winners(tab, 1, ["Photo tap", "Photo double tap"])
  expect rooms(tab)[3] == "All cases pass at 1 to 45 pt" and tab.count(css(".no-limit.passes")) == 0
}

test "a mark's ends are where the slider has those values" {
  tab = open_cases(inbox, inbox_cases(5))
  searched(tab)
  (mark, slider) = (tab.bounding_box(css(".mark")), tab.bounding_box("Starts after, slider"))
  for (x, value) in [(mark.x + 1.5, "9"), (mark.x + mark.width - 1.5, "23")] {
    tab.point_at("Starts after, slider", x - slider.x, 10.0)
    tab.pointer_down()
    tab.pointer_up()
    expect tab.value("Starts after") == value
    enter(tab, "Starts after", "100")
  }
}

import test_tabs { BrowserTab, css, open_tab }
import ../helpers { add_gesture, enter, open_example, pick_gesture, verdict }

with test_tabs

fn open_gesture(tab: BrowserTab, label: Str) { tab.click(css(".fold > button", text: label)) }

test "a slider moves the line between two gestures" {
  tab = open_tab("/")
  tab.type("Starts after, slider", "27")
  expect verdict(tab) == "Card swipe wins" and tab.value("Starts after") == "27"
  tab.type("Starts after, slider", "28")
  expect verdict(tab) == "List scroll wins"
  tab.click("Undo")
  expect tab.value("Starts after") == "27"
}

test "a field shows the number that was accepted" {
  tab = open_tab("/")
  for (typed, shown) in [("500", "89"), ("600", "89"), ("", "89"), ("20.6", "21"), ("-3", "1")] {
    enter(tab, "Widest angle", typed)
    expect tab.value("Widest angle") == shown
  }
}

test "the limit on how far apart taps land can be set, lifted and put back" {
  tab = open_example("Double-tap a photo")
  expect tab.value("Farthest apart") == "100" and not tab.is_checked("No limit")
  enter(tab, "Farthest apart", "45")
  expect verdict(tab) == "Photo tap wins"
    and tab.texts(css(".gauge.broken")) == ["Apart 46 of 45 pt"]
  tab.click("No limit")
  tab.reload()
  expect verdict(tab) == "Photo double tap wins" and tab.count(css(".gauge"), showing: "Apart") == 0
  expect tab.value("Farthest apart") == "" and tab.is_checked("No limit")
  tab.click("No limit")
  expect tab.value("Farthest apart") == "100"
  for (typed, shown) in [("500", "400"), ("0", "1")] {
    enter(tab, "Farthest apart", typed)
    expect tab.value("Farthest apart") == shown
  }
}

test "a new tap, or an example's, has a limit of 100 pt once it's made a double" {
  tab = open_tab("/")
  if each(true, false) { add_gesture(tab, "List", "tap") } else { open_gesture(tab, "Reply tap") }

  expect not tab.is_visible("Farthest apart") and not tab.is_visible("No limit")
  enter(tab, "Taps", "2")
  expect tab.is_visible("No limit") and tab.value("Farthest apart") == "100"
}

test "a swipe that has to go right fails to the left" {
  tab = open_tab("/")
  tab.type("Direction", "right")
  expect tab.texts(css(".gauge.broken"))[0] == "Off course 158.7 of 35°"
  expect verdict(tab) == "List scroll wins"
}

test "making the scroll wait saves the swipe" {
  tab = open_tab("/")
  enter(tab, "Starts after", "36")
  expect verdict(tab) == "List scroll wins"
  tab.click("Edit List scroll")
  pick_gesture(tab, "Waits for these to fail", "Card swipe")
  expect verdict(tab) == "Card swipe wins"
  tab.type("Playhead", "125")
  expect tab.texts(css(".reason"))[3]
    == "Matched at 119 ms, but has to wait for Card swipe to fail."
}

test "running together shows on both gestures, and either can end it" {
  tab = open_tab("/")
  pick_gesture(tab, "May run together with", "List scroll")
  expect verdict(tab) == "Card swipe and List scroll win"
  open_gesture(tab, "List scroll")
  tab.click(css(".chip-remove"))
  expect verdict(tab) == "Card swipe wins"
}

test "deleting a gesture frees the one that waited for it" {
  tab = open_example("Double-tap a photo")
  tab.click("Delete gesture")
  expect verdict(tab) == "Photo tap wins" and tab.texts(css(".now")) == ["120 ms"]
  expect tab.count(css(".chip")) == 0
}

test "a new gesture joins the contest, and opens for editing" {
  tab = open_tab("/")
  add_gesture(tab, "Card", "scroll")
  tab.type("Direction", "in any direction")
  expect verdict(tab) == "Card scroll wins"
}

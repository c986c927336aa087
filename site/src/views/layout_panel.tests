import test_tabs { BrowserTab, css, open_tab, role }
import ../helpers { add_gesture, drag_on_phone, enter, open_example, pick_control, verdict }

with test_tabs

fn frame(tab: BrowserTab) -> List<Text> {
  ["Left", "Top", "Width", "Height"].map(field => tab.value(field))
}

test "dragging the card out from under the finger leaves the touch to the list" {
  tab = open_tab("/")
  tab.click("Layout")
  drag_on_phone(tab, (200.0, 260.0), (204.0, 110.0))
  expect frame(tab) == ["16", "90", "336", "144"] and verdict(tab) == "List scroll wins"
  expect tab.attribute(css(".look-button > svg"), "viewBox") == "32 182 84 36"
}

test "a control is resized by its corner or by its fields" {
  tab = open_tab("/")
  pick_control(tab, "Reply")
  drag_on_phone(tab, (112.0, 368.0), (132.0, 400.0))
  expect frame(tab) == ["28", "332", "104", "68"]
  expect tab.is_visible("The part outside its parent can't be seen or touched.")
  enter(tab, "Width", "900")
  enter(tab, "Top", "300")
  expect frame(tab) == ["28", "300", "332", "68"] and tab.count(css(".gesture-lane")) == 5
}

test "a new name reaches the verdict, and a blank one is ignored" {
  tab = open_tab("/")
  pick_control(tab, "Card")
  enter(tab, "Name", " Message ")
  enter(tab, "Name", "  ")
  expect verdict(tab) == "Message swipe wins" and tab.value("Name") == "Message"
}

test "a name that's half typed goes to its own control when another is picked" {
  tab = open_tab("/")
  pick_control(tab, "Card")
  tab.type("Name", "Message")
  drag_on_phone(tab, (200.0, 500.0), (200.0, 500.0))
  expect verdict(tab) == "Message swipe wins" and tab.value("Name") == "List"
}

test "a card that's moved out of the list no longer competes with it" {
  tab = open_tab("/")
  pick_control(tab, "Card")
  tab.press("alt+shift+left")
  expect tab.texts(css(".gesture-lane .name")) == ["Card swipe", "Card tap", "Card hold"]
}

test "deleting a control takes its gestures, and can be undone" {
  tab = open_tab("/")
  pick_control(tab, "Card")
  tab.click("Delete control")
  expect tab.texts(css(".gesture-lane .name")) == ["List scroll"]
  tab.click("Undo")
  expect verdict(tab) == "Card swipe wins"
}

test "a screen is built from nothing" {
  tab = open_example("Start from a blank screen")
  expect tab.is_visible("No gesture is listening where the first finger lands.")
  tab.click("Layout")
  tab.click("Add to screen")
  tab.click(role(:menuitem, "Card"))
  tab.click("Add inside")
  tab.click(role(:menuitem, "Button"))
  expect frame(tab) == ["132", "300", "96", "40"]
  tab.click("Edit gestures")
  for control in ["Card", "Button"] {
    add_gesture(tab, control, "tap")
    expect verdict(tab) == "{control} tap wins"
  }
}

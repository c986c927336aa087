import test_tabs { BrowserTab, css, open_tab, wait }
import ../helpers {
  add_gesture, as_drawn, drag_on_phone, enter, lower, pick_control, screen, searched, verdict,
  with_saved,
}

with test_tabs

// The case is saved with the swipe starting after 24 pt, and one's own then starts after 15.
fn replaying_an_old_case() -> BrowserTab {
  tab = with_saved([as_drawn])
  enter(tab, "Starts after", "15")
  tab.click("Replay case 1")
  tab
}

test "tuning a replayed case doesn't cost one's own work unasked" {
  tab = replaying_an_old_case()
  enter(tab, "Widest angle", "40")
  tab.reload()
  expect tab.value("Starts after") == "15"
}

type Edit =
  | field
  | slider
  | drag
  | key
  | new_gesture
  | new_finger
  | screen_name
  | recording
  | button

fn make(tab: BrowserTab, change: Edit) {
  match change {
    :field => enter(tab, "Widest angle", "40")
    :slider => tab.type("Widest angle, slider", "40")
    :drag => drag_on_phone(tab, (200.0, 304.0), (210.0, 304.0))
    :key => tab.press_in("Place of keyframe 2 of finger 1", "delete")
    :new_gesture => add_gesture(tab, "Reply", "hold")
    :new_finger => {
      tab.click("Touch")
      tab.click("Add a finger")
    }
    :screen_name => {
      tab.click("Layout")
      enter(tab, "Screen's name", "Mail")
    }
    :recording => {
      tab.click("Record your own touch")
      drag_on_phone(tab, (200.0, 300.0), (200.0, 300.0))
      wait(500ms)
    }
    :button => tab.click("Edit this")
  }
}

test "however a replayed case is edited, one's own work goes only with a yes" {
  set_time_limit(120s)
  change = Edit.all[each(0..Edit.all.size)]
  tab = replaying_an_old_case()
  mine = tab.stored(:local, "trial")
  make(tab, change)
  expect tab.stored(:local, "trial") == mine
  tab.click("Keep mine")
  expect tab.stored(:local, "trial") == mine and tab.is_visible("Back to mine")

  make(tab, change)
  tab.click("Replace")
  expect tab.stored(:local, "trial") != mine and not tab.is_visible("Back to mine")
  tab.click("Undo")
  expect tab.stored(:local, "trial") == mine
}

test "editing a near miss asks first if another tab has changed one's own work since" {
  tab = open_tab("/")
  searched(tab)
  tab.click("Show me")
  enter(open_tab("/"), "Starts after", "15")
  mine = tab.stored(:local, "trial")
  make(tab, :field)
  expect tab.stored(:local, "trial") == mine and tab.is_visible("Keep mine")
}

test "a slider that's put back where it was leaves a preview a preview" {
  tab = open_tab("/")
  searched(tab)
  tab.click("Show me")
  slider = "Starts after, slider"
  box = tab.bounding_box(slider)
  thumb = 8.0 + (box.width - 16.0) * 23.0 / 119.0
  tab.point_at(slider, thumb, box.height / 2.0)
  tab.pointer_down()
  tab.point_at(slider, thumb + 40.0, box.height / 2.0)
  expect tab.value("Starts after") != "24"
  tab.point_at(slider, thumb, box.height / 2.0)
  tab.pointer_up()
  expect tab.value("Starts after") == "24"
  searched(tab)
  expect tab.texts(css(".near-misses h3")) == ["List scroll wins instead"]
}

test "a key that moves nothing leaves a preview a preview" {
  tab = open_tab("/")
  searched(tab)
  tab.click("Show me")
  tab.press_in("Time of keyframe 2 of finger 1", "down")
  expect tab.is_visible("Back to mine") and tab.is_disabled("Undo")
}

fn typing_in_a_replayed_near_miss() -> BrowserTab {
  tab = with_saved([lower])
  enter(tab, "Starts after", "23")
  tab.click("Replay case 1")
  tab.type("Widest angle", "10")
  tab
}

test "a number that's typed in a replayed case goes with it, on Escape" {
  tab = typing_in_a_replayed_near_miss()
  tab.press("escape")
  tab.click(css(".tagline"))
  for _ in 0..2 {
    expect (tab.value("Widest angle"), tab.value("Starts after")) == ("35", "23")
    expect verdict(tab) == "Card swipe wins"
    tab.reload()
  }
}

test "a number that's entered in a replayed case makes the page ask first" {
  tab = typing_in_a_replayed_near_miss()
  tab.press("enter")
  expect tab.is_visible("Replace your layout and touch?")
}

// The edits that can be left half made.
type Begun =
  | threshold
  | keyframe_field
  | control_field
  | name
  | slider
  | drag
  | held_button
  | recording

fn begin(tab: BrowserTab, begun: Begun) {
  match begun {
    :threshold => tab.type("Widest angle", "10")
    :keyframe_field => {
      tab.click("Touch")
      tab.type("X of keyframe 1 of finger 1", "10")
    }
    :control_field => {
      pick_control(tab, "Card")
      tab.type("Top", "100")
    }
    :name => {
      tab.click("Layout")
      tab.type("Screen's name", "Mail")
    }
    :slider => {
      tab.point_at("Widest angle, slider", 20.0, 10.0)
      tab.pointer_down()
    }
    :drag => {
      tab.point_at(screen, 200.0, 304.0)
      tab.pointer_down()
      tab.point_at(screen, 210.0, 304.0)
    }
    :held_button => {
      tab.hover("Delete gesture")
      tab.pointer_down()
    }
    :recording => {
      tab.click("Record your own touch")
      drag_on_phone(tab, (200.0, 300.0), (200.0, 300.0))
    }
  }
}

fn finish(tab: BrowserTab, begun: Begun) {
  if begun is :slider { tab.point_at("Widest angle, slider", 40.0, 10.0) }
  if begun is :drag { tab.point_at(screen, 220.0, 304.0) }
  if begun is :slider | :drag | :held_button { tab.pointer_up() } else { tab.click(css("h1")) }
  wait(500ms)
}

test "whatever edit is begun in a replayed case, none of it outlasts the case" {
  set_time_limit(120s)
  begun = Begun.all[each(0..Begun.all.size)]
  tab = replaying_an_old_case()
  tab.click("Pause")
  mine = tab.stored(:local, "trial")
  begin(tab, begun)

  // Escape cancels a drag or a recording first.
  if begun is :drag { tab.press("escape") }
  if begun is :recording { tab.click("Back to mine") } else { tab.press("escape") }
  finish(tab, begun)
  expect tab.stored(:local, "trial") == mine and not tab.is_visible("Back to mine")
}

test "a field keeps the focus when its edit makes a preview one's own" {
  tab = open_tab("/")
  searched(tab)
  tab.click("Show me")
  enter(tab, "Widest angle", "40")
  expect tab.is_focused("Widest angle") and not tab.is_visible("Back to mine")
}

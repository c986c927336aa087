// Work that an earlier version of the page stored or exported, just as it wrote it.
import test_tabs { BrowserTab, css, open_blank_tab, open_tab }
import ./helpers { enter, import_text, pick_winners, rename, rows, total, verdict, wanted }

with test_tabs

// Two taps on opposite corners of the photo.
const far_taps = `{"scene":{"name":"Gallery","controls":[`
  + `{"id":1,"name":"Pager","frame":{"x":0,"y":72,"width":360,"height":568},"look":"panel"},`
  + `{"id":2,"name":"Photo","parent":1,"frame":{"x":12,"y":150,"width":336,"height":380},`
  + `"look":"photo"}],"gestures":[`
  + `{"id":3,"control":2,"rule":{"type":"tap","count":2,"slop":10,"longest":300,"gap":250},`
  + `"waits_for":[],"runs_with":[]},`
  + `{"id":4,"control":2,"rule":{"type":"tap","count":1,"slop":10,"longest":300,"gap":250},`
  + `"waits_for":[3],"runs_with":[]},`
  + `{"id":5,"control":1,"rule":{"type":"scroll","axis":"sideways","distance":16},`
  + `"waits_for":[],"runs_with":[]}]},"touch":{"fingers":[`
  + `{"keyframes":[{"at":40,"x":15,"y":155},{"at":120,"x":15,"y":155}]},`
  + `{"keyframes":[{"at":200,"x":345,"y":525},{"at":280,"x":345,"y":525}]}]}}`

const suite = `{"cases":[{"name":"Touch as drawn","winners":[3],"trial":` + far_taps + "}]}"

test "an old case of distant taps still replays as a double tap, from storage or a file" {
  tab = open_tab("/")
  tab.click("Test cases (0)")
  if each(true, false) { tab.store(:local, "cases", suite) } else { import_text(tab, suite) }
  tab.reload()
  tab.click("Test cases (1)")
  expect rows(tab) == ["1. Touch as drawn Gallery Photo double tap Another screen"]
  tab.click("Replay case 1")
  expect verdict(tab) == "Photo double tap wins" and tab.is_checked("No limit")
}

fn open_old_work(trial: Str) -> BrowserTab {
  tab = open_blank_tab()
  tab.store(:local, "trial", trial)
  tab.store(:local, "cases", suite)
  tab.visit("/")
  tab.click("Test cases (1)")
  tab
}

test "an old trial has no limit on its taps' distance, until it's given one" {
  tab = open_old_work(far_taps)
  expect verdict(tab) == "Photo double tap wins" and tab.texts(css(".now")) == ["280 ms"]
  expect tab.value("Farthest apart") == "" and tab.is_checked("No limit")
  enter(tab, "Farthest apart", "100")
  expect verdict(tab) == "Photo tap wins" and not tab.is_checked("No limit")
  expect tab.texts(css(".gauge.broken")) == ["Apart 495.8 of 100 pt"]
}

const row = "1. Touch as drawn Gallery Photo double tap"

test "renaming a control in an old trial doesn't mark its cases" {
  tab = open_old_work(far_taps)
  rename(tab, "Photo", "Picture")
  expect rows(tab) == ["{row} Picture double tap"]
}

test "a name that differs in old work marks a case, until the two match again" {
  tab = open_old_work(far_taps.replace(`"Photo"`, `"Picture"`))
  expect rows(tab) == ["{row} Picture double tap Changed Accept"]
  rename(tab, "Picture", "Photo")
  expect rows(tab) == ["{row} Photo double tap"]
}

test "an old file's case doesn't count, and a choice for it is exported even if storage is full" {
  tab = open_tab("/")
  tab.store(:local, "trial", far_taps)
  tab.click("Test cases (0)")
  import_text(tab, suite)
  expect wanted(tab) == ["Not set"] and total(tab) == ""
  tab.set_storage_full(true)
  pick_winners(tab, 1, ["Photo tap"])
  expect tab.texts(css("tbody .not-saved")) == ["Not saved"] and total(tab) == "0 of 1 pass"
  tab.click("Export JSON")

  other = open_tab("/", browser: "colleague")
  other.click("Test cases (0)")
  import_text(other, tab.downloads()[0].text())
  expect wanted(other) == ["Photo tap"]
}

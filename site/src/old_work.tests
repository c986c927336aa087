// Work that an earlier version of the page stored or exported, just as it wrote it.
import test_tabs { css, open_tab }
import ./helpers {
  enter, import_text, open_stored, pick_winners, rename, rows, searched, show_cases, total, verdict,
  wanted,
}

with test_tabs

// Two taps on opposite corners of the photo.
const far_taps = `{"scene":{"name":"Gallery","controls":[`
  + `{"id":1,"name":"Pager","frame":{"x":0,"y":72,"width":360,"height":568},"look":"panel"},`
  + `{"id":2,"name":"Photo","parent":1,"frame":{"x":12,"y":150,"width":336,"height":380},`
  + `"look":"photo"}],"gestures":[`
  + `{"id":3,"control":2,"rule":{"type":"tap","count":2,"slop":10,"longest":300,"gap":250},`
  + `"waits_for":[],"runs_with":[]},`
  + `{"id":4,"control":2,"rule":{"type":"tap","count":1,"slop":10,"longest":300,"gap":250},`
  + `"waits_for":[3],"runs_with":[]},`
  + `{"id":5,"control":1,"rule":{"type":"scroll","axis":"sideways","distance":16},`
  + `"waits_for":[],"runs_with":[]}]},"touch":{"fingers":[`
  + `{"keyframes":[{"at":40,"x":15,"y":155},{"at":120,"x":15,"y":155}]},`
  + `{"keyframes":[{"at":200,"x":345,"y":525},{"at":280,"x":345,"y":525}]}]}}`

const suite = `{"cases":[{"name":"Touch as drawn","winners":[3],"trial":` + far_taps + "}]}"

test "an old case of distant taps still replays as a double tap, from storage or a file" {
  tab = open_tab("/")
  tab.click("Test cases (0)")
  if each(true, false) { tab.store(:local, "cases", suite) } else { import_text(tab, suite) }
  tab.reload()
  tab.click("Test cases (1)")
  expect rows(tab) == ["1. Touch as drawn Gallery Photo double tap Another screen"]
  tab.click("Replay case 1")
  expect verdict(tab) == "Photo double tap wins" and tab.is_checked("No limit")
}

test "an old trial has no limit on its taps' distance, until it's given one" {
  tab = open_stored(trial: far_taps, cases: suite)
  expect tab.is_visible("Test cases (1)")
  expect verdict(tab) == "Photo double tap wins" and tab.texts(css(".now")) == ["280 ms"]
  expect tab.value("Farthest apart") == "" and tab.is_checked("No limit")
  enter(tab, "Farthest apart", "100")
  expect verdict(tab) == "Photo tap wins" and not tab.is_checked("No limit")
  expect tab.texts(css(".gauge.broken")) == ["Apart 495.8 of 100 pt"]
}

const row = "1. Touch as drawn Gallery Photo double tap"

test "renaming a control in an old trial doesn't mark its cases" {
  tab = open_stored(trial: far_taps, cases: suite)
  rename(tab, "Photo", "Picture")
  expect rows(tab) == ["{row} Picture double tap"]
}

test "a name that differs in old work marks a case, until the two match again" {
  tab = open_stored(trial: far_taps.replace(`"Photo"`, `"Picture"`), cases: suite)
  expect rows(tab) == ["{row} Picture double tap Changed Accept"]
  rename(tab, "Picture", "Photo")
  expect rows(tab) == ["{row} Photo double tap"]
}

test "an old file's case doesn't count, and a choice for it is exported even if storage is full" {
  tab = open_tab("/")
  tab.store(:local, "trial", far_taps)
  tab.click("Test cases (0)")
  import_text(tab, suite)
  expect wanted(tab) == ["Not set"] and total(tab) == ""
  tab.set_storage_full(true)
  pick_winners(tab, 1, ["Photo tap"])
  expect tab.texts(css("tbody .not-saved")) == ["Not saved"] and total(tab) == "0 of 1 pass"
  tab.click("Export JSON")

  other = open_tab("/", browser: "colleague")
  other.click("Test cases (0)")
  import_text(other, tab.downloads()[0].text())
  expect wanted(other) == ["Photo tap"]
}

// A scroll up the inbox's right edge, from when a finger there landed on nothing.
const edge_scroll = `{"scene":{"name":"Inbox","controls":[`
  + `{"id":1,"name":"List","frame":{"x":0,"y":72,"width":360,"height":568},"look":"list"},`
  + `{"id":2,"name":"Card","parent":1,"frame":{"x":12,"y":240,"width":336,"height":144},`
  + `"look":"card"},`
  + `{"id":3,"name":"Reply","parent":2,"frame":{"x":28,"y":332,"width":84,"height":36},`
  + `"look":"button"}],"gestures":[`
  + `{"id":4,"control":2,"rule":{"type":"swipe","heading":"sideways","distance":24,"angle":35,`
  + `"longest":400},"waits_for":[],"runs_with":[]},`
  + `{"id":5,"control":1,"rule":{"type":"scroll","axis":"vertical","distance":10},`
  + `"waits_for":[],"runs_with":[]},`
  + `{"id":6,"control":2,"rule":{"type":"tap","count":1,"slop":10,"longest":300,"gap":250,`
  + `"apart":100},"waits_for":[],"runs_with":[]},`
  + `{"id":7,"control":2,"rule":{"type":"hold","wait":500,"slop":10},`
  + `"waits_for":[],"runs_with":[]},`
  + `{"id":8,"control":3,"rule":{"type":"tap","count":1,"slop":10,"longest":300,"gap":250,`
  + `"apart":100},"waits_for":[],"runs_with":[]}]},"touch":{"fingers":[`
  + `{"keyframes":[{"at":40,"x":360,"y":500},{"at":320,"x":360,"y":400}]}]}}`

const edge_suite =
  `{"cases":[{"name":"Whole touch 3 pt to the right","winners":[],"trial":` + edge_scroll + "}]}"

const edge_case = "1. Whole touch 3 pt to the right Inbox"
const edge_row = "{edge_case} Nobody List scroll Changed Accept"

test "an old case that nobody won at the edge still replays so, and can be exported again" {
  tab = open_stored(cases: edge_suite)
  expect rows(tab) == [edge_row] and tab.count(css(".alert")) == 0
  tab.click("Replay case 1")
  expect verdict(tab) == "Nobody wins"
  tab.click("Replay case 1 with your edits")
  expect verdict(tab) == "List scroll wins"
  tab.click("Export JSON")

  other = open_tab("/", browser: "colleague")
  show_cases(other)
  import_text(other, edge_suite)
  expect other.is_visible("Imported 1 case.")
  import_text(other, tab.downloads()[0].text())
  expect other.is_visible("Imported 0 cases. Skipped 1 that you already had.")
  other.reload()
  show_cases(other)
  other.click("Replay case 1")
  expect rows(other) == [edge_row] and verdict(other) == "Nobody wins"
}

test "an old case at the edge can be accepted and restored, and stays the same case" {
  tab = open_stored(cases: edge_suite)
  tab.click("Accept case 1")
  import_text(tab, edge_suite)
  expect rows(tab) == ["{edge_case} List scroll List scroll"]
  tab.click("Restore")
  expect rows(tab) == [edge_row]
}

test "an old case at the edge fails if nobody should win it, and Accept all leaves it" {
  tab = open_stored(cases: edge_suite)
  pick_winners(tab, 1, ["Nobody"])
  searched(tab)
  expect rows(tab) == [edge_row] and wanted(tab) == ["Nobody Fails"]
  expect tab.texts(css(".fixes .change"))
    == ["List scroll’s “Starts after” to 101 pt Works at 101 to 120 pt"]
  tab.click("Accept all")
  expect tab.is_visible("Accepted 0 cases, and left 1 that fails.")
}

test "work that's made from an old case has the screen's edge, and can be saved beside it" {
  tab = open_stored(cases: edge_suite)
  tab.click("Replay case 1")
  if each(true, false) { tab.click("Edit this") } else { enter(tab, "Starts after", "23") }
  expect verdict(tab) == "List scroll wins"
  tab.click("Save my touch")
  expect rows(tab) == [edge_row, "2. Touch as drawn Inbox List scroll List scroll"]
}

test "an old trial gets the screen's edge, and is still known as saved if that changes nothing" {
  expect verdict(open_stored(trial: edge_scroll)) == "List scroll wins"
  tab = open_stored(trial: far_taps, cases: suite)
  expect tab.is_visible("Test cases (1)") and tab.is_disabled("Save my touch")
}

test "a new case at the edge outlasts a save by a tab that has the earlier page" {
  tab = open_stored(cases: edge_suite.replace(`"winners":[]`, `"winners":[5]`))
  expect rows(tab) == ["{edge_case} List scroll List scroll"]
  tab.store(:local, "cases", edge_suite.replace(`"winners":[]`, `"winners":[6]`))
  expect tab.is_visible("Left out: 1 stored case that didn't replay as stated.")
}

import test_tabs { BrowserTab, css }
import ../helpers { crowded_inbox, lower, open_trial, searched, with_saved }

with test_tabs

// The colors of the elements that match, with each color given once.
fn tones_of(tab: BrowserTab, selector: Str, showing: Str = "") -> List<Int> {
  List
    .filled_by(9, tone => tone)
    .filter(tone => tab.count(css(":is({selector}).tone-{tone}"), showing: showing) > 0)
}

test "the first gesture and the ninth have different colors when they compete" {
  tab = open_trial(crowded_inbox())
  searched(tab)
  expect tones_of(tab, ".gesture-lane").size == 2
  for part in [".zone", ".tile", ".legend li"] {
    expect tones_of(tab, part) == tones_of(tab, ".gesture-lane")
  }

  for name in ["Card swipe", "List scroll"] {
    expect tones_of(
      tab,
      ".gesture-lane[aria-label='{name}'], .fold, .legend li",
      showing: name,
    ).size == 1
  }
}

test "a gesture keeps one color after another is deleted, in a saved case and its replay" {
  tab = with_saved([lower])
  tab.click("Delete gesture")
  expect tones_of(tab, ".verdict, .fold, .winner", showing: "List scroll").size == 1
  tab.click("Replay case 1")
  expect tones_of(tab, ".verdict, .fold, .winner", showing: "List scroll").size == 1
  expect tones_of(tab, ".gesture-lane").size == 4
}

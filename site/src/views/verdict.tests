import test_tabs { css }
import ../helpers { open_trial, searched, verdict }
import ../rules/examples { Example }
import ../rules/replay { Trial }
import ../rules/touch { Touch, finger }

with test_tabs

// The list's top edge is at a height of 72, and a nudge moves the whole touch by up to 30 pt.
test "the rating is neutral just when nobody wins, however close that is" {
  (y, rating, look) = each(
    (70, "Knife edge", "is-neutral"),
    (60, "Narrow", "is-neutral"),
    (45, "Comfortable", "is-neutral"),
    (10, "Clear", "is-neutral"),
    (90, "Comfortable", "is-comfortable"),
    (150, "Clear", "is-clear"),
  )
  touch = Touch { fingers: [finger([(40, 200, y), (240, 200, y + 80)])] }
  tab = open_trial(Trial { ..Example.inbox.trial, touch })
  searched(tab)
  expect (verdict(tab) == "Nobody wins") == (look == "is-neutral")
  expect tab.texts(css(".badge")) == [rating]
    and tab.attribute(css(".badge"), "class") == "badge {look}"
}

import ./examples { Example }
import ./sample_cases { eager_inbox, inbox_cases, won_by }

const swipe = Case("A swipe", Example.inbox.trial)
const near_miss = inbox_cases(1)[0]
const moved = near_miss.moved_to(eager_inbox)

test "an arrival fills in who should win, and otherwise agrees or disagrees" {
  (nobody, scroll, both) = (won_by(swipe, []), won_by(swipe, [5]), won_by(swipe, [4, 5]))
  expect merge([], [scroll]) == Merger { cases: [scroll] }
  expect merge([swipe], [nobody]) == Merger { cases: [nobody], filled: 1 }
  expect merge([scroll], [swipe]) == Merger { cases: [scroll] }
  expect merge([both], [won_by(swipe, [5, 4])]) == Merger { cases: [both] }
  expect merge([nobody], [scroll]) == Merger { cases: [nobody], disagreed: 1 }
  expect merge([], [swipe, scroll, both]) == Merger { cases: [scroll], filled: 1, disagreed: 1 }
}

test "a case that arrives from before or after a move is the one that's already there" {
  expect merge([moved], [near_miss]) == Merger { cases: [moved] }
  expect merge([near_miss.wanting(none)], [moved]) == Merger { cases: [near_miss], filled: 1 }
}

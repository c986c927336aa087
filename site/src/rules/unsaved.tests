import ./sample_cases { inbox_cases, won_by }

const first = inbox_cases(2)[0]
const second = inbox_cases(2)[1]

test "a case that didn't reach storage is listed last, until it does" {
  var unsaved = Unsaved()
  unsaved.note_attempts([first, second], [second])
  expect unsaved.has(first.id()) and not unsaved.has(second.id())
  expect unsaved.laid_over([second]) == [second, first]
  unsaved.forget_overtaken([second, first])
  expect not unsaved.has(first.id())
}

test "an unsaved choice of who should win shows until storage has another than it replaced" {
  (mine, theirs) = (won_by(first, []), won_by(first, [5]))
  var unsaved = Unsaved()
  unsaved.note_attempts([mine], [first])
  expect unsaved.laid_over([first, second]) == [mine, second]
  unsaved.forget_overtaken([theirs])
  expect unsaved.laid_over([theirs]) == [theirs]
}

const clean = ImportReport {
  added: 2,
  skipped: 1,
  refused: 0,
  filled: 1,
  disagreed: 0,
  saved: :everything,
}

test "an import is clean unless something was refused, disagreed or wasn't saved" {
  expect clean.is_clean()
  expect not each(
    ImportReport { ..clean, refused: 1 },
    ImportReport { ..clean, disagreed: 1 },
    ImportReport { ..clean, saved: :all_but_should_win },
    ImportReport { ..clean, saved: :not_every_case },
  ).is_clean()
}

test "an import's message says which part couldn't be saved" {
  (saved, of_cases, of_should_win) = each(
    (Saved.everything, "", ""),
    (Saved.all_but_should_win, "", ", but couldn't save that"),
    (Saved.not_every_case, ", but couldn't save them", ", but couldn't save that"),
  )
  expect ImportReport { ..clean, saved }.message()
    == "Imported 2 cases{of_cases}. Skipped 1 that you already had. "
      + "Filled in “Should win” for 1{of_should_win}."
}

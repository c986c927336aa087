// What the page says after an import.

// How much of what arrived is now in the browser's storage.
pub type Saved = everything | all_but_should_win | not_every_case

// Each entry in the file is added, skipped or refused. `filled` and `disagreed` are about who
// should win.
pub data ImportReport {
  added: Int,
  skipped: Int,
  refused: Int,
  filled: Int,
  disagreed: Int,
  saved: Saved,
}

pub fn ImportReport.is_clean(self) -> Bool {
  @refused == 0 and @disagreed == 0 and @saved is :everything
}

pub fn ImportReport.message(self) -> Text {
  var message = "Imported {@added.with_noun("case", "cases")}"
  message.add(
    if @saved is not :not_every_case {
      "."
    } else if @added == 1 {
      ", but couldn't save it."
    } else {
      ", but couldn't save them."
    }
  )
  if @skipped > 0 { message.add(" Skipped {@skipped} that you already had.") }
  if @filled > 0 {
    message.add(" Filled in “Should win” for {@filled}")
    message.add(if @saved is :everything { "." } else { ", but couldn't save that." })
  }

  if @disagreed > 0 {
    message.add(" Kept your “Should win” for {@disagreed} that disagreed.")
  }

  if @refused > 0 {
    message.add(" Refused {@refused} that didn't replay as stated.")
  }

  message
}

// The saved test cases, and the files that carry them to and from a team.
import browser
import storage
import widgets/toasts
import ../rules/cases { Case, Suite, file_text, read_suite, stored_text }
import ../rules/preview { Preview }
import ../rules/replay { Trial }

live stored =
  storage.slot("cases", Suite { cases: [] }, from_text: read_suite, to_text: stored_text)

pub live all: List<Case> = @stored.value.verified()

// Entries that can't be read or don't reproduce are left in storage, in case someone wants to mend
// them.
pub live hidden_count = @stored.value.entry_count() - @all.size
pub live is_unreadable = @stored.is_unreadable

pub fn has(trial: Trial) -> Bool { @all.any(case => case.trial == trial) }

pub fn save(preview: Preview) { _ = add_all([Case.of(preview)]) }

// Returns how many of them were new.
fn add_all(cases: [Case]) -> Int {
  @stored.change(suite => {
    var added = 0
    for case in cases {
      if suite.add(case) { added += 1 }
    }

    added
  })
}

pub action remove(case: Case) {
  overlap if running

  @stored.change(suite => suite.remove(case.trial))
  if await toasts.show_with_button("Test case deleted.", "Restore") { _ = add_all([case]) }
}

pub fn download() {
  Files.download(File([file_text(@all)], "gesture-cases.json"))
}

pub action read_file(file: File) {
  queue if running

  text = (await Files.read_text(file)) else ""
  suite = read_suite(text)
    else return toasts.show("That isn't a file of test cases from this page.", kind: :error)
  sound = suite.verified()
  added = add_all(sound)
  refused = suite.entry_count() - sound.size
  toasts.show(
    import_report(added, sound.size - added, refused),
    kind: if refused > 0 { :warning } else { :info },
  )
}

fn import_report(added: Int, known: Int, refused: Int) -> Text {
  var report = "Imported {added.with_noun("case", "cases")}."
  if known > 0 { report.add(" Skipped {known} that you already had.") }
  if refused > 0 {
    report.add(" Refused {refused} that didn't replay as stated.")
  }

  report
}

// The saved test cases, and the files that carry them to and from a team.
import browser
import storage
import widgets/toasts
import ../rules/cases { Case, Suite, file_text, read_suite, stored_text }
import ../rules/preview { Preview }
import ../rules/replay { Trial }

// A slot keeps a change that it couldn't store, and stops following other tabs until it has. So the
// page writes through one slot and reads through another, which only ever has what's in storage.
live stored = storage.slot("cases", Suite { cases: [] }, from_text: read_suite)

live writer =
  storage.slot("cases", Suite { cases: [] }, from_text: read_suite, to_text: stored_text)

live saved: List<Case> = @stored.value.verified()

// The cases that the browser wouldn't store, which last until the page is reloaded.
var unsaved: List<Case> = []

pub live all: List<Case> = @saved + @unsaved.filter(case => not is_among(case.trial, @saved))

// Entries that can't be read or don't reproduce are left in storage, in case someone wants to mend
// them.
pub live hidden_count = @stored.value.entry_count() - @saved.size
pub live is_unreadable = @stored.is_unreadable

pub type Standing = absent | not_saved | saved

pub fn standing(trial: Trial) -> Standing {
  if is_among(trial, @saved) {
    :saved
  } else if is_among(trial, @unsaved) {
    :not_saved
  } else {
    :absent
  }
}

fn is_among(trial: Trial, cases: [Case]) -> Bool { cases.any(case => case.trial == trial) }

// `set` replaces whatever is stored, so this starts from the newest, even if no tab has told of it.
fn change_stored(make_change: fn(edit Suite)) {
  @stored.read_again()
  var suite = copy @stored.value
  make_change(edit suite)
  if suite == @stored.value { return }
  @writer.set(suite)
  @stored.read_again()
}

pub fn save(preview: Preview) { _ = add_all([Case.of(preview)]) }

// Returns how many of them weren't stored before.
fn add_all(cases: [Case]) -> Int {
  var added = 0
  change_stored(suite => {
    for case in cases {
      if suite.add(case) { added += 1 }
    }
  })

  @unsaved = @unsaved.filter(case => standing(case.trial) is :not_saved)
  for case in cases {
    if standing(case.trial) is :absent { @unsaved.push(case) }
  }

  added
}

pub action remove(case: Case) {
  overlap if running

  @unsaved.retain(other => other.trial != case.trial)
  change_stored(suite => suite.remove(case.trial))
  if standing(case.trial) is :saved {
    return toasts.show("The test case couldn't be deleted.", kind: :error)
  }

  if await toasts.show_with_button("Test case deleted.", "Restore") { _ = add_all([case]) }
}

pub fn download() {
  Files.download(File([file_text(@all)], "gesture-cases.json"))
}

pub action read_file(file: File) {
  queue if running

  text = (await Files.read_text(file)) else ""
  suite = read_suite(text)
    else return toasts.show("That isn't a file of test cases from this page.", kind: :error)
  sound = suite.verified()
  added = add_all(sound)
  is_saved = sound.all(case => standing(case.trial) is :saved)
  refused = suite.entry_count() - sound.size
  toasts.show(
    import_report(added, is_saved, sound.size - added, refused),
    kind: if refused > 0 or not is_saved { :warning } else { :info },
  )
}

fn import_report(added: Int, is_saved: Bool, known: Int, refused: Int) -> Text {
  var report = "Imported {added.with_noun("case", "cases")}"
  report.add(
    if is_saved {
      "."
    } else if added == 1 {
      ", but couldn't save it."
    } else {
      ", but couldn't save them."
    }
  )
  if known > 0 { report.add(" Skipped {known} that you already had.") }
  if refused > 0 {
    report.add(" Refused {refused} that didn't replay as stated.")
  }

  report
}

// The cases that are in the browser's storage, and so would outlast a reload.
import storage
import ../rules/cases { Case }
import ../rules/suite { Suite }
import ../rules/suite_text { read_suite, stored_text }

pub helper stored_cases(on.outside_change) {
  // A slot keeps a change that it couldn't store, and stops following other tabs until it has. So
  // this writes through one slot and reads through another, which only ever has what's in storage.
  live reader = storage.slot(
    "cases",
    Suite { cases: [] },
    from_text: read_suite,
    on.outside_change: on.outside_change(),
  )

  live writer =
    storage.slot("cases", Suite { cases: [] }, from_text: read_suite, to_text: stored_text)

  pub live cases: List<Case> = @reader.value.verified()

  // Entries that can't be read or don't reproduce are left in storage, in case someone wants to
  // mend them.
  pub live hidden_count = @reader.value.entry_count() - @cases.size
  pub live is_unreadable = @reader.is_unreadable

  pub fn read_again() { @reader.read_again() }

  // If the browser refuses the change, `cases` stays as it was.
  pub fn try_to_change(make_change: fn(edit Suite)) {
    // `set` replaces whatever is stored, so start from the newest, even if no tab has told of it.
    read_again()
    var suite = copy @reader.value
    make_change(edit suite)
    if suite == @reader.value { return }
    @writer.set(suite)
    read_again()
  }
}

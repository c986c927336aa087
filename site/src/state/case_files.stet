// The files that carry test cases to and from a team.
import browser
import widgets/toasts
import ../rules/cases { Case }
import ../rules/import_report { ImportReport, Saved }
import ../rules/suite_text { file_text, read_suite }
import ./saved_cases

pub fn download() {
  Files.download(File([file_text(saved_cases.all)], "gesture-cases.json"))
}

pub action import_file(file: File) {
  queue if running

  text = (await Files.read_text(file)) else ""
  suite = read_suite(text)
    else return toasts.show("That isn't a file of test cases from this page.", kind: :error)
  arrivals = suite.verified()
  (merger, added) = saved_cases.merge_in(arrivals)
  report = ImportReport {
    added,
    skipped: arrivals.size - added,
    refused: suite.entry_count() - arrivals.size,
    filled: merger.filled,
    disagreed: merger.disagreed,
    saved: how_much_is_saved(arrivals),
  }

  toasts.show(report.message(), kind: if report.is_clean() { :info } else { :warning })
}

fn how_much_is_saved(cases: [Case]) -> Saved {
  if not cases.all(case => saved_cases.is_stored(case)) {
    :not_every_case
  } else if cases.any(case => saved_cases.is_marked_unsaved(case)) {
    :all_but_should_win
  } else {
    :everything
  }
}

// Accepts the winners that cases have on one's own screen, and offers to take that back.
import widgets/toasts
import ../rules/acceptance { accepted }
import ../rules/cases { Case, case_of }
import ./editor
import ./saved_cases

pub action accept(case: Case) {
  overlap if running

  before = case_of(case.first_trial(), saved_cases.newest()) else return
  after = accepted(before, editor.own_scene) else return
  await store([before], [after], "New winner accepted.")
}

fn store(before: List<Case>, after: List<Case>, report: Text) {
  if not saved_cases.store_winners(after) {
    return toasts.show("That couldn't be saved, so nothing was accepted.", kind: :error)
  }

  if await toasts.show_with_button(report, "Restore") and not saved_cases.store_winners(before) {
    toasts.show("That couldn't be saved, so nothing was restored.", kind: :error)
  }
}

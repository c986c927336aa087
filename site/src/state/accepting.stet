// Accepts the winners that cases have on one's own screen, and offers to take that back.
import widgets/toasts
import ../rules/acceptance { accept_unless_failing, accepted }
import ../rules/cases { Case, case_with_id }
import ../rules/summary { names }
import ./editor
import ./saved_cases

pub action accept(case: Case) {
  overlap if running

  saved_cases.read_again()
  before = case_with_id(saved_cases.all, case.id()) else return
  after = accepted(before, editor.own_scene) else return
  report = "Accepted {names(after.trial.scene, after.winners)} for “{after.name}”."
  await accept_and_offer_restore([before], [after], report)
}

pub action accept_all() {
  overlap if running

  saved_cases.read_again()
  cases = saved_cases.all
  acceptance = accept_unless_failing(cases, editor.own_scene)
  left = if acceptance.left == 0 {
    "none"
  } else {
    acceptance.left.with_noun("that fails", "that fail")
  }

  report = "Accepted {acceptance.cases.size.with_noun("case", "cases")}, and left {left}."
  if acceptance.cases.is_empty() { return toasts.show(report) }

  before = acceptance.cases.filter_map(case => case_with_id(cases, case.id()))
  await accept_and_offer_restore(before, acceptance.cases, report)
}

fn accept_and_offer_restore(before: List<Case>, after: List<Case>, report: Text) {
  if not saved_cases.store_winners_or_give_up(after) {
    return toasts.show("That couldn't be saved, so nothing was accepted.", kind: :error)
  }

  if await toasts.show_with_button(report, "Restore")
      and not saved_cases.store_winners_or_give_up(before) {
    toasts.show("That couldn't be saved, so nothing was restored.", kind: :error)
  }
}

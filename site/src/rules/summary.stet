// Sums up a touch in a headline and a sentence.
import ./arena { Contest }
import ./replay { Outcome, first_win, runner_up, winners, wins }
import ./scene { Scene }
import ./story { listed }

// Such as "Card swipe", or "Nobody".
pub fn names(scene: Scene, outcome: Outcome) -> Text {
  if outcome.is_empty() { "Nobody" } else { listed(outcome.map(id => scene.label(id))) }
}

pub fn headline(scene: Scene, outcome: Outcome) -> Text {
  "{names(scene, outcome)} {if outcome.size > 1 { "win" } else { "wins" }}"
}

// The headline for the middle of a sentence, where only a control's name keeps its capital.
pub fn clause(scene: Scene, outcome: Outcome) -> Text {
  if outcome.is_empty() { "nobody wins" } else { headline(scene, outcome) }
}

// Says how far ahead the winner was, or why there's none.
pub fn margin(scene: Scene, contest: Contest) -> Text {
  win = first_win(contest) else return why_nobody_wins(contest)
  if winners(contest).size > 1 { return who_runs_together(scene, contest) }

  winner = contest.candidates[win.position]
  claims = "It claims the touch at {win.at} ms"
  next = runner_up(contest) else return "{claims}, and no other gesture would have."
  rival = contest.candidates[next.position]
  name = scene.label(rival.gesture.id)
  if rival.waits_for(winner) { return "{claims}, while {name} is waiting for it to fail." }
  if next.at > win.at {
    return "{claims}, {next.at - win.at} ms before {name} would have."
  }

  "{claims}. {name} is level with it, and loses on priority."
}

fn who_runs_together(scene: Scene, contest: Contest) -> Text {
  claims = wins(contest).map(win => {
    "{scene.label(contest.candidates[win.position].gesture.id)} from {win.at} ms"
  })

  "They're allowed to run together: {listed(claims)}."
}

fn why_nobody_wins(contest: Contest) -> Str {
  if contest.fates.has(:open) {
    return "Some gestures are deadlocked, waiting for one another."
  }

  if contest.candidates.all(it => it.verdict.finding == :failed(:not_touched)) {
    return "There's no gesture where the first finger lands."
  }

  "Every gesture under the finger fails."
}

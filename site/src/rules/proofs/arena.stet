// Why each step of `settle` keeps the rules, and why the steps run out.
part of arena

// What's true of the fates at every step of `settle`, when it has got as far as `now`.
spec fn is_fair_until(candidates: [Candidate], fates: [Fate], now: Int) -> Bool {
  fates.size == candidates.size
    and winners_may_run_together(candidates, fates)
    and nobody_jumps_a_wait(candidates, fates)
    and nobody_outlasts_a_rival(candidates, fates)
    and every i in 0..fates.size {
      is_deserved(candidates, fates, i)
        and (fates[i] is :open | :won(_) or has_gone_by(fates[i], now))
        and every j in 0..fates.size {
          if fates[i] is :open and fates[j] is :won(_) {
            may_share(candidates[i], candidates[j]) and not must_wait(candidates[i], candidates[j])
          }
        }
    }
}

// The rest of what's true at every step: all that was due before `now` has been done.
spec fn is_prompt_until(candidates: [Candidate], fates: [Fate], now: Int) -> Bool {
  now >= 0 and fates.size == candidates.size and every i in 0..fates.size {
    had_its_turn(candidates, fates, i) and match fates[i] {
      :won(at) | :failed(at) | :lost(at, _) => at <= now
      :open => not is_free_by(candidates, fates, i, now - 1)
        and (candidates[i].verdict.finding is :matched
          or now == 0
          or now <= candidates[i].verdict.at)
    }
  }
}

spec fn undecided(fates: [Fate]) -> Int { fates.count(fate => fate is :open) }

spec fn verdicts_to_come(candidates: [Candidate], now: Int) -> Int {
  candidates.count(candidate => candidate.verdict.at > now)
}

// Once all that's due has been done, nothing happens until the next verdict.
proof fn time_may_pass(candidates: [Candidate], fates: [Fate], now: Int, next: Int) {
  require is_fair_until(candidates, fates, now) and is_prompt_until(candidates, fates, now)
  require every i in 0..fates.size {
    not is_failing(candidates[i], fates[i], now) and not is_ready(candidates, fates, i, now)
  }

  require now < next and candidates.all(it => it.verdict.at <= now or next <= it.verdict.at)
  claim is_fair_until(candidates, fates, next)
  claim is_prompt_until(candidates, fates, next)
}

// `settle` as a recursion, so that two runs of it can be compared step by step.
spec fn final_fates(candidates: [Candidate]) -> [Fate] {
  opaque

  fates_from(candidates, List.filled(candidates.size, Fate.open), 0)
}

spec fn fates_from(candidates: [Candidate], fates: [Fate], now: Int) -> [Fate] {
  opaque

  require fates.size == candidates.size
  decreases (verdicts_to_come(candidates, now), undecided(fates))

  failed = after_failures(candidates, fates, now)
  if first_ready(candidates, failed, now) is some(winner) {
    return fates_from(candidates, after_award(candidates, failed, winner, now), now)
  }

  next = next_verdict(candidates, now) else return failed
  fates_from(candidates, failed, next)
}

spec fn after_failures(candidates: [Candidate], fates: [Fate], now: Int) -> [Fate] {
  require fates.size == candidates.size
  claim result.size == fates.size and undecided(result) <= undecided(fates)

  range_list(0, fates.size).map(i => if is_failing(candidates[i], fates[i], now) {
    :failed(candidates[i].verdict.at)
  } else {
    fates[i]
  })
}

spec fn after_award(candidates: [Candidate], fates: [Fate], winner: Int, now: Int) -> [Fate] {
  require 0 <= winner < fates.size == candidates.size and fates[winner] is :open
  claim result.size == fates.size and undecided(result) < undecided(fates)

  range_list(0, fates.size).map(i => if i == winner {
    :won(now)
  } else if fates[i] is :open and is_shut_out(candidates[i], candidates[winner]) {
    :lost(now, winner)
  } else {
    fates[i]
  })
}

// Whether two lists of candidates differ in nothing but their gestures' rules.
pub spec fn are_alike(these: [Candidate], those: [Candidate]) -> Bool {
  these.size == those.size and every i, it in these {
    other = those[i]
    it.verdict == other.verdict
      and identical(other.gesture, Gesture { ..it.gesture, rule: other.gesture.rule })
  }
}

proof fn steps_ignore_rules(these: [Candidate], those: [Candidate], fates: [Fate], now: Int) {
  require are_alike(these, those) and fates.size == these.size
  decreases (verdicts_to_come(these, now), undecided(fates))
  claim identical(fates_from(these, fates, now), fates_from(those, fates, now))

  failed = after_failures(these, fates, now)
  prove identical(failed, after_failures(those, fates, now))
  prove every i in 0..fates.size {
    is_ready(these, failed, i, now) == is_ready(those, failed, i, now)
  }

  prove first_ready(these, failed, now) == first_ready(those, failed, now)
  prove identical(these.map(it => it.verdict.at), those.map(it => it.verdict.at))
  prove next_verdict(these, now) == next_verdict(those, now)
  if first_ready(these, failed, now) is some(winner) {
    prove identical(
      after_award(these, failed, winner, now),
      after_award(those, failed, winner, now),
    )
    steps_ignore_rules(these, those, after_award(these, failed, winner, now), now)
  } else if next_verdict(these, now) is some(next) {
    steps_ignore_rules(these, those, failed, next)
  }
}

// A gesture's rule matters only through its verdict.
pub proof fn rules_are_ignored(these: List<Candidate>, those: List<Candidate>) {
  require are_alike(these, those)
  claim identical(settle(these).fates, settle(those).fates)

  steps_ignore_rules(these, those, List.filled(these.size, Fate.open), 0)
}

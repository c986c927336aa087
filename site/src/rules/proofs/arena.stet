// Why each step of `settle` keeps the rules, and why the steps run out.
part of arena

// What's true of the fates at every step of `settle`, when it has got as far as `now`.
spec fn is_fair_until(candidates: [Candidate], fates: [Fate], now: Int) -> Bool {
  fates.size == candidates.size
    and winners_may_run_together(candidates, fates)
    and nobody_jumps_a_wait(candidates, fates)
    and nobody_outlasts_a_rival(candidates, fates)
    and every i in 0..fates.size {
      is_deserved(candidates, fates, i)
        and (fates[i] is :open | :won(_) or has_gone_by(fates[i], now))
        and every j in 0..fates.size {
          if fates[i] is :open and fates[j] is :won(_) {
            may_share(candidates[i], candidates[j]) and not must_wait(candidates[i], candidates[j])
          }
        }
    }
}

// The rest of what's true at every step: all that was due before `now` has been done.
spec fn is_prompt_until(candidates: [Candidate], fates: [Fate], now: Int) -> Bool {
  now >= 0 and fates.size == candidates.size and every i in 0..fates.size {
    had_its_turn(candidates, fates, i) and match fates[i] {
      :won(at) | :failed(at) | :lost(at, _) => at <= now
      :open => not is_free_by(candidates, fates, i, now - 1)
        and (candidates[i].verdict.finding is :matched
          or now == 0
          or now <= candidates[i].verdict.at)
    }
  }
}

spec fn undecided(fates: [Fate]) -> Int { fates.count(fate => fate is :open) }

spec fn verdicts_to_come(candidates: [Candidate], now: Int) -> Int {
  candidates.count(candidate => candidate.verdict.at > now)
}

// Once all that's due has been done, nothing happens until the next verdict.
proof fn time_may_pass(candidates: [Candidate], fates: [Fate], now: Int, next: Int) {
  require is_fair_until(candidates, fates, now) and is_prompt_until(candidates, fates, now)
  require every i in 0..fates.size {
    not is_failing(candidates[i], fates[i], now) and not is_ready(candidates, fates, i, now)
  }

  require now < next and candidates.all(it => it.verdict.at <= now or next <= it.verdict.at)
  claim is_fair_until(candidates, fates, next)
  claim is_prompt_until(candidates, fates, next)
}

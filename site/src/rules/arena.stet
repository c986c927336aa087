// Settles a touch between its candidates, given when each would fire or fail by itself.
import ./gesture { Gesture, can_run_together }
import ./recognizer { Verdict }

part proofs/arena

pub data Candidate { gesture: Gesture, verdict: Verdict }

// `to` is the winner's position among the candidates. A fate that's still open at the end is a
// deadlock, in which gestures wait for one another.
pub type Fate = open | won(at: Int) | failed(at: Int) | lost(at: Int, to: Int)

pub fn Candidate.waits_for(self, other: Candidate) -> Bool {
  @gesture.waits_for.has(other.gesture.id)
}

fn Candidate.matches(self) -> Bool { @verdict.finding is :matched }

pub table Fate.is_out_by(self, now: Int) -> Bool {
  :failed(at) or :lost(at, _) | _ => at <= now
  _                           | _ => false
}

// The candidates are in order of priority, and each has the fate at the same position.
//
// The claims call only the spec functions below, and none of the code's helpers. Keep the two
// apart however alike they look, so that one slip can't change both.
pub type Contest {
  pub readonly candidates: List<Candidate>,
  pub readonly fates: List<Fate>,
  // The winners' positions. Times alone can't tell which of two fired first within a millisecond.
  pub readonly firing_order: List<Int>,
}
  claim @fates.size == @candidates.size
  claim winners_may_run_together(@candidates, @fates)
  claim nobody_jumps_a_wait(@candidates, @fates)
  claim nobody_outlasts_a_rival(@candidates, @fates)
  claim nobody_ends_its_own_wait(@candidates, @fates, @firing_order)
  claim every i in 0..@fates.size { is_deserved(@candidates, @fates, i) }
  claim every i in 0..@fates.size {
    if @fates[i] is :open { is_stuck(@candidates, @fates, i) }
  }
  claim every i in 0..@fates.size { had_its_turn(@candidates, @fates, i) }

spec fn must_wait(candidate: Candidate, other: Candidate) -> Bool {
  candidate.gesture.waits_for.has(other.gesture.id)
}

spec fn may_share(a: Candidate, b: Candidate) -> Bool {
  a.gesture.runs_with.has(b.gesture.id) or b.gesture.runs_with.has(a.gesture.id)
}

spec fn has_gone_by(fate: Fate, time: Int) -> Bool {
  match fate {
    :failed(at) | :lost(at, _) => at <= time
    else => false
  }
}

// A touch has at most one winner, unless those gestures are allowed to run together.
spec fn winners_may_run_together(candidates: [Candidate], fates: [Fate]) -> Bool {
  require fates.size == candidates.size

  every i in 0..fates.size {
    every j in 0..fates.size {
      if i != j and fates[i] is :won(_) and fates[j] is :won(_) {
        may_share(candidates[i], candidates[j])
      }
    }
  }
}

// A gesture that waits for another fires only once that one is out, so the other never fires.
spec fn nobody_jumps_a_wait(candidates: [Candidate], fates: [Fate]) -> Bool {
  require fates.size == candidates.size

  every i in 0..fates.size {
    every j in 0..fates.size {
      if fates[i] is :won(fired) and must_wait(candidates[i], candidates[j]) {
        has_gone_by(fates[j], fired)
      }
    }
  }
}

// Once a gesture fires, each that may not run with it or that waits for it is out.
spec fn nobody_outlasts_a_rival(candidates: [Candidate], fates: [Fate]) -> Bool {
  require fates.size == candidates.size

  every i in 0..fates.size {
    every j in 0..fates.size {
      if i != j and fates[j] is :won(fired) {
        has_gone_by(fates[i], fired)
          or (may_share(candidates[i], candidates[j])
            and not must_wait(candidates[i], candidates[j]))
      }
    }
  }
}

// A gesture can't end its wait by firing and so beating the other, nor can two do that for each
// other. If what it waits for was beaten, that was by a winner that had fired before it.
spec fn nobody_ends_its_own_wait(candidates: [Candidate], fates: [Fate], order: [Int]) -> Bool {
  require fates.size == candidates.size

  (every i in 0..fates.size { (fates[i] is :won(_)) == order.has(i) })
    and every turn, winner in order {
      0 <= winner < fates.size and every j in 0..fates.size {
        if must_wait(candidates[winner], candidates[j]) and fates[j] is :lost(_, to) {
          order[..turn].has(to)
        }
      }
    }
}

// Nobody wins without matching, and nobody is put out without a cause.
spec fn is_deserved(candidates: [Candidate], fates: [Fate], i: Int) -> Bool {
  require 0 <= i < fates.size == candidates.size

  verdict = candidates[i].verdict
  match fates[i] {
    :open => true
    :won(at) => verdict.finding is :matched and verdict.at <= at
    :failed(at) => verdict.finding is :failed(_) and verdict.at == at
    :lost(at, to) => 0 <= to < fates.size
      and fates[to] == :won(at)
      and (must_wait(candidates[i], candidates[to]) or not may_share(candidates[i], candidates[to]))
  }
}

// Only a gesture that has matched, and waits for one that's undecided too, is left undecided.
spec fn is_stuck(candidates: [Candidate], fates: [Fate], i: Int) -> Bool {
  require 0 <= i < fates.size == candidates.size

  candidates[i].verdict.finding is :matched and any j in 0..fates.size {
    must_wait(candidates[i], candidates[j]) and fates[j] is :open
  }
}

// Whether a gesture has matched by this time, and all that it waits for are out.
spec fn is_free_by(candidates: [Candidate], fates: [Fate], i: Int, time: Int) -> Bool {
  require 0 <= i < fates.size == candidates.size

  verdict = candidates[i].verdict
  time >= 0 and verdict.finding is :matched and verdict.at <= time and every j in 0..fates.size {
    if must_wait(candidates[i], candidates[j]) { has_gone_by(fates[j], time) }
  }
}

// The first to be free to fire wins, since nobody wins or is beaten later than the millisecond in
// which it's free. Of those that match together and wait for nobody, the one with priority wins.
spec fn had_its_turn(candidates: [Candidate], fates: [Fate], i: Int) -> Bool {
  require 0 <= i < fates.size == candidates.size

  verdict = candidates[i].verdict
  match fates[i] {
    :open | :failed(_) => true
    :won(at) => not is_free_by(candidates, fates, i, at - 1)
    :lost(at, to) => not is_free_by(candidates, fates, i, at - 1)
      and if verdict.at <= at {
        verdict.finding is :matched and (to < i or not candidates[i].gesture.waits_for.is_empty())
      }
  }
}

// A gesture that waits for the winner is out even if the two may run together.
fn is_shut_out(rival: Candidate, winner: Candidate) -> Bool {
  rival.waits_for(winner) or not can_run_together(rival.gesture, winner.gesture)
}

fn is_ready(candidates: [Candidate], fates: [Fate], i: Int, now: Int) -> Bool {
  proved require 0 <= i < fates.size == candidates.size

  candidate = candidates[i]
  fates[i] is :open
    and candidate.matches()
    and candidate.verdict.at <= now
    and every j in 0..fates.size {
      not candidate.waits_for(candidates[j]) or fates[j].is_out_by(now)
    }
}

// Within one millisecond, the failures come first, and then the claims in order of priority.
pub fn settle(take candidates: List<Candidate>) -> Contest {
  claim identical(result.candidates, candidates)
  claim identical(result.fates, final_fates(candidates))
  claim terminates
  claim never panics

  var fates = List.filled(candidates.size, Fate.open), firing_order = List<Int>(), now = 0
  loop {
    // Each step keeps the rules, so they hold when there's no step left to take.
    invariant is_fair_until(candidates, fates, now) and is_prompt_until(candidates, fates, now)
    invariant nobody_ends_its_own_wait(candidates, fates, firing_order)
    invariant identical(fates_from(candidates, fates, now), final_fates(candidates))

    // The list is short, so a claim can count on a replay returning.
    invariant firing_order.size + undecided(fates) <= candidates.size
    decreases (verdicts_to_come(candidates, now), undecided(fates))

    record_failures(candidates, edit fates, now)
    if first_ready(candidates, fates, now) is some(winner) {
      award(candidates, edit fates, winner, now)
      firing_order.push(winner)
    } else {
      next = next_verdict(candidates, now) else break
      proof time_may_pass(candidates, fates, now, next)
      now = next
    }
  }

  Contest { candidates, fates, firing_order }
}

fn record_failures(candidates: [Candidate], edit fates: List<Fate>, now: Int) {
  proved require is_fair_until(candidates, fates, now) and is_prompt_until(candidates, fates, now)
  claim is_fair_until(candidates, fates, now) and is_prompt_until(candidates, fates, now)
  claim every i in 0..fates.size { not is_failing(candidates[i], fates[i], now) }
  claim undecided(fates) <= undecided(old fates)
  claim identical(fates, after_failures(candidates, old fates, now))
  claim every i, fate in fates {
    fate == (old fates)[i] or ((old fates)[i] is :open and fate is :failed(_))
  }

  for i, candidate in candidates {
    if is_failing(candidate, fates[i], now) { fates[i] = :failed(candidate.verdict.at) }
  }
}

fn is_failing(candidate: Candidate, fate: Fate, now: Int) -> Bool {
  fate is :open and not candidate.matches() and candidate.verdict.at <= now
}

fn first_ready(candidates: [Candidate], fates: [Fate], now: Int) -> Int? {
  proved require fates.size == candidates.size

  for i in 0..candidates.size {
    if is_ready(candidates, fates, i, now) { return i }
  }

  none
}

fn next_verdict(candidates: [Candidate], now: Int) -> Int? {
  claim if result is some(at) { at > now } else { candidates.all(it => it.verdict.at <= now) }
  claim if result is some(at) {
    verdicts_to_come(candidates, at) < verdicts_to_come(candidates, now)
      and candidates.all(it => it.verdict.at <= now or at <= it.verdict.at)
  }

  candidates.map(candidate => candidate.verdict.at).filter(at => at > now).min()
}

fn award(candidates: [Candidate], edit fates: List<Fate>, winner: Int, now: Int) {
  proved require is_fair_until(candidates, fates, now) and is_prompt_until(candidates, fates, now)
  proved require 0 <= winner < fates.size and is_ready(candidates, fates, winner, now)
  proved require every i in 0..winner { not is_ready(candidates, fates, i, now) }
  proved require every i in 0..fates.size { not is_failing(candidates[i], fates[i], now) }
  claim is_fair_until(candidates, fates, now) and is_prompt_until(candidates, fates, now)
  claim undecided(fates) < undecided(old fates)
  claim fates[winner] == :won(now)
  claim identical(fates, after_award(candidates, old fates, winner, now))
  claim every i, fate in fates {
    i == winner
      or fate == (old fates)[i]
      or ((old fates)[i] is :open and fate == :lost(now, winner))
  }

  fates[winner] = :won(now)
  for i, rival in candidates {
    if fates[i] is :open and is_shut_out(rival, candidates[winner]) {
      fates[i] = :lost(now, winner)
    }
  }
}

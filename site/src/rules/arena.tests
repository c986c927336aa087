import ./gesture { Id, Tap }

fn ready(id: Id, at: Int, waits_for: List<Id> = [], runs_with: List<Id> = []) -> Candidate {
  gesture = Gesture { id, control: 99, rule: :tap(Tap {}), waits_for, runs_with }
  Candidate { gesture, verdict: Verdict { at, finding: :matched } }
}

fn doomed(id: Id, at: Int) -> Candidate {
  Candidate { ..ready(id, at), verdict: Verdict { at, finding: :failed(:strayed) } }
}

fn fates(candidates: [Candidate]) -> List<Fate> { settle(candidates).fates }

test "the first to match wins, and a tie goes by priority" {
  expect fates([]) == []
  expect fates([ready(0, 50), ready(1, 49)]) == [:lost(49, 1), :won(49)]
  expect fates([ready(0, 50), ready(1, 50)]) == [:won(50), :lost(50, 0)]
  expect fates([ready(0, 50), doomed(1, 50), doomed(2, 51)])
    == [:won(50), :failed(50), :lost(50, 0)]
}

test "two winners have to be allowed to run together, and it doesn't chain" {
  expect fates([ready(0, 10), ready(1, 20, runs_with: [0, 2]), ready(2, 30)])
    == [:won(10), :won(20), :lost(10, 0)]
}

test "a gesture that waits fires when the other fails" {
  expect fates([ready(0, 10, waits_for: [1]), doomed(1, 70)]) == [:won(70), :failed(70)]
  expect fates([ready(0, 10, waits_for: [1]), doomed(1, 70), ready(2, 69)])
    == [:lost(69, 2), :lost(69, 2), :won(69)]
}

test "waiting outranks running together" {
  expect fates([ready(0, 10, waits_for: [1], runs_with: [1]), ready(1, 70)])
    == [:lost(70, 1), :won(70)]
}

test "losing to a third gesture ends a wait" {
  expect fates([ready(0, 10, waits_for: [1], runs_with: [2]), ready(1, 70), ready(2, 40)])
    == [:won(40), :lost(40, 2), :won(40)]
}

test "a wait that ends within a millisecond still puts the firings in order" {
  contest = settle([ready(0, 10, waits_for: [1], runs_with: [2]), ready(1, 70), ready(2, 40)])
  expect contest.firing_order == [2, 0]
}

test "two gestures can't each beat what the other waits for" {
  first = ready(0, 10, waits_for: [2], runs_with: [1, 2])
  second = ready(1, 10, waits_for: [3], runs_with: [3])
  expect fates([first, second, doomed(2, 50), doomed(3, 60)])
    == [:won(50), :won(50), :failed(50), :lost(50, 0)]
}

test "gestures that wait for each other never fire" {
  expect fates([ready(0, 10, waits_for: [1]), ready(1, 20, waits_for: [0])]) == [:open, :open]
}

type Small = Int where 0 <= it <= 4

data Sketch {
  at: Small,
  matches: Bool,
  waits_for: Small?,
  also_waits_for: Small?,
  runs_with: List<Small>,
}

// The model ticks through every millisecond. It keeps no fates, only who has won and who is out,
// and lets a gesture fire if it gets along with everyone who already has.
fn model_wins(sketches: [Sketch]) -> List<(Int, Int)> {
  var wins = List<(Int, Int)>()
  get_along = sketches.map(it => it.runs_with)
  for now in 0..=4 {
    for _ in sketches {
      var out = Set<Int>()
      for i, it in sketches {
        is_beaten = wins.any(((winner, _)) => {
          winner != i
            and (it.waits_for == winner
              or it.also_waits_for == winner
              or not (get_along[i].has(winner) or get_along[winner].has(i)))
        })

        if is_beaten or (not it.matches and it.at <= now) { out.add(i) }
      }

      for i, it in sketches {
        is_free = [it.waits_for, it.also_waits_for].all(wait => {
          other = wait else return true
          other >= sketches.size or out.has(other)
        })

        if it.at <= now and is_free and not out.has(i) and not wins.any(win => win.0 == i) {
          wins.push((i, now))
          break
        }
      }
    }
  }

  wins.sorted()
}

test "the arena agrees with a model that ticks" (drawn: [Sketch; 5], count: Small) {
  sketches = drawn[..count + 1]
  var candidates = List<Candidate>()
  for id, it in sketches {
    waits_for = [it.waits_for, it.also_waits_for].filter_map(wait => wait.map(other => Id(other)))
    candidate =
      ready(id, it.at, waits_for: waits_for, runs_with: it.runs_with.map(other => Id(other)))
    candidates.push(
      if it.matches {
        candidate
      } else {
        Candidate { ..candidate, verdict: doomed(id, it.at).verdict }
      }
    )
  }

  var wins = List<(Int, Int)>()
  for i, fate in fates(candidates) {
    if fate is :won(at) { wins.push((i, at)) }
  }

  expect wins == model_wins(sketches)
}

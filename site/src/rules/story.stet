// Tells what happens to each candidate for a touch, and why.
import ./arena { Candidate, Contest, Fate }
import ./gauges { Gauges, gauges }
import ./gesture { Id, Rule }
import ./recognizer { Failure }
import ./replay { Trial, fingers_on, landings, replay }
import ./touch { Finger }

pub table Phase | label: Str {
  idle          | "Idle"
  waiting       | "Waiting"
  held_back     | "Held back"
  claimed       | "Claimed"
  failed        | "Failed"
  beaten        | "Beaten"
}

// A gesture that another waits for.
data Blocker { label: Text, fate: Fate }

pub data Story {
  key id: Id,
  label: Text,
  candidate: Candidate,
  fate: Fate,
  fingers: List<Finger>,
  blockers: List<Blocker>,
  // The winner that put this gesture out, if one did.
  victor: Text,
}

// One for each gesture that's under the first finger, in order of priority.
pub fn stories(trial: Trial, contest: Contest) -> List<Story> {
  scene = trial.scene
  labels = contest.candidates.map(candidate => scene.label(candidate.gesture.id))
  landed = landings(scene, trial.touch)
  var told = List<Story>()
  for i, candidate in contest.candidates {
    fingers = fingers_on(landed, candidate.gesture.control)
    if fingers.is_empty() { continue }

    var blockers = List<Blocker>()
    for j, other in contest.candidates {
      if candidate.waits_for(other) {
        blockers.push(Blocker { label: labels[j], fate: contest.fates[j] })
      }
    }

    fate = contest.fates[i]
    victor = if fate is :lost(_, to) { labels[to] } else { "" }
    id = candidate.gesture.id
    told.push(Story { id, label: labels[i], candidate, fate, fingers, blockers, victor })
  }

  told
}

// The moments at which a candidate begins, gets its own verdict or is settled, in order.
pub fn events(trial: Trial) -> List<Int> {
  var moments = List<Int>()
  for story in stories(trial, replay(trial.scene, trial.touch)) {
    moments.extend([story.starts_at(), story.watches_until()])
    if story.settled_at() is some(at) { moments.push(at) }
  }

  moments.sorted()
}

table time_of(fate: Fate) -> Int? {
  :won(at) or :failed(at) or :lost(at, _) => at
  :open                                   => none
}

pub fn Story.starts_at(self) -> Int { @fingers[0].lands_at() }

// It's none in a deadlock.
pub fn Story.settled_at(self) -> Int? { time_of(@fate) }

// When it stops looking at the fingers, because it has its own verdict or has been beaten.
pub fn Story.watches_until(self) -> Int {
  min(@candidate.verdict.at, @settled_at() else @candidate.verdict.at)
}

pub fn Story.phase(self, now: Int) -> Phase {
  match @fate {
    :won(at) if at <= now => :claimed
    :failed(at) if at <= now => :failed
    :lost(at, _) if at <= now => :beaten
    else => if now < @starts_at() {
      :idle
    } else if now < @candidate.verdict.at {
      :waiting
    } else {
      :held_back
    }
  }
}

// The gauges stop at the readings that decided the matter.
pub fn Story.gauges(self, now: Int) -> Gauges {
  gauges(@candidate.gesture.rule, @fingers, min(now, @watches_until()))
}

pub fn Story.reason(self, now: Int) -> Text {
  rule = @candidate.gesture.rule
  match @phase(now) {
    :idle => "No finger has landed yet."
    :waiting => "Needs {need(rule)}."
    :held_back => @why_held_back(now)
    :claimed => @why_claimed()
    :beaten => "{@victor} claimed the touch at {@settled_at() else now} ms{@if_it_was_waiting()}."
    :failed => {
      :failed(failure) = @candidate.verdict.finding else panic("only a failed verdict fails")
      "At {@candidate.verdict.at} ms {excuse(failure)}."
    }
  }
}

fn Story.why_held_back(self, now: Int) -> Text {
  left = @blockers.filter(blocker => not blocker.fate.is_out_by(now))
  names = listed(left.map(blocker => blocker.label))
  if @fate is :open {
    return "Matched, but is deadlocked waiting for {names} to fail."
  }

  "Matched at {@candidate.verdict.at} ms, but has to wait for {names} to fail."
}

fn Story.why_claimed(self) -> Text {
  matched = @candidate.verdict.at
  fired = @settled_at() else matched
  if fired == matched {
    return "At {fired} ms it had {need(@candidate.gesture.rule)}."
  }

  last = @blockers.filter(blocker => time_of(blocker.fate) == fired).map(blocker => {
    "{blocker.label} had {if blocker.fate is :failed(_) { "failed" } else { "been beaten" }}"
  })

  "Matched at {matched} ms, and fired at {fired} ms once {listed(last)}."
}

fn Story.if_it_was_waiting(self) -> Str {
  was_waiting = @blockers.any(blocker => blocker.label == @victor)
  if was_waiting { ", and this needed it to fail" } else { "" }
}

fn need(rule: Rule) -> Text {
  match rule {
    :tap(tap) => "{tap.count.with_noun("press", "presses")} of {tap.longest} ms or less"
    :hold(hold) => "{hold.wait} ms of holding still"
    :swipe(swipe) => "{swipe.distance} pt of travel within {swipe.angle}° of {swipe.heading.label}"
    :scroll(scroll) => "{scroll.distance} pt of travel {scroll.axis.label}"
    :pinch(pinch) => "two fingers closing or opening by {pinch.distance} pt"
  }
}

table excuse(failure: Failure) -> Str {
  :not_touched      => "no finger was on its control"
  :strayed          => "the finger strayed too far from where it landed"
  :pressed_too_long => "the finger had been down too long"
  :no_next_tap      => "the time for the next tap ran out"
  :too_far_apart    => "a tap landed too far from the one before it"
  :lifted_early     => "a finger lifted too soon"
  :second_finger    => "a second finger landed"
  :no_second_finger => "the finger lifted, and no second one had joined it"
  :off_course       => "the finger had gone far enough, but too far off course"
  :too_slow         => "time ran out before the finger had gone far enough"
}

// Such as "A, B and C".
pub fn listed(names: [Text]) -> Text {
  last = names.last() else return ""
  if names.size == 1 { last } else { "{names[..names.size - 1].join(", ")} and {last}" }
}

// Who should win a test case, and whether they do.
import ./identity { Identity }
import ./replay { Outcome }
import ./scene { Scene }

// It's empty if nobody should win.
pub type ShouldWin = List<Identity>

// Whether just those gestures are the winners, on this scene.
pub fn is_met(should_win: ShouldWin, scene: Scene, winners: Outcome) -> Bool {
  should_win.all(it => it.is_in(scene)) and has_just(should_win, winners)
}

// This goes by ids alone.
pub fn has_just(should_win: ShouldWin, winners: Outcome) -> Bool {
  claim result == every id: Int {
    winners.any(it => it == id) == should_win.any(it => it.id == id)
  }

  should_win.all(it => winners.has(it.id)) and winners.all(id => should_win.any(it => it.id == id))
}

pub fn name_the_same(a: ShouldWin, b: ShouldWin) -> Bool {
  a.all(it => b.any(other => it.matches(other))) and b.all(it => a.any(other => it.matches(other)))
}

// Adds a gesture, or takes it out if it's there. Taking out the last leaves nothing said.
pub fn toggled(should_win: ShouldWin?, gesture: Identity) -> ShouldWin? {
  before = should_win else []
  others = before.filter(it => not it.matches(gesture))
  if others.size == before.size { return (others + [gesture]).sorted_by(it => it.id) }
  if others.is_empty() { none } else { others }
}

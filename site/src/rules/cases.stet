// Test cases. Each has its own copy of the scene, so no later edit can change how it replays.
import json { Json, RawJson }
import ./gesture { Id }
import ./identity { identify }
import ./layout { with_control }
import ./nudge { Knob }
import ./outcome_map { Cell, Survey, Tile }
import ./preview { Preview }
import ./replay { Outcome, Trial, lands_alike, outcome, wins_alike_if_it_lands_alike }
import ./scene { Control, Name, Scene, ids_differ }
import ./search { Direction, Findings, NearMiss, nearest_miss }
import ./should_win { ShouldWin, name_the_same }
import ./touch { Touch }

// The page shows, replays and exports only these, and each reproduces its stated outcome.
pub type Case {
  pub readonly name: Text,
  pub readonly trial: Trial,
  pub readonly winners: Outcome,
  pub readonly should_win: ShouldWin? = none,
  // The scene that it was first saved with, while it has another.
  pub readonly former_scene: Scene? = none,
}
  claim @winners == outcome(@trial.scene, @trial.touch)

pub fn Case.new(name: Str, take trial: Trial) -> Case {
  claim result.name == name and identical(result.trial, trial) and result.should_win is none
  claim result.former_scene is none

  winners = outcome(trial.scene, trial.touch)
  Case { name, trial, winners }
}

// Who should win has no bearing on how the case replays.
pub fn Case.wanting(self, take should_win: ShouldWin?) -> Case {
  claim result.name == @name and identical(result.trial, @trial) and result.winners == @winners
  claim result.should_win == should_win and identical(result.former_scene, @former_scene)

  Case { ..self, should_win }
}

// Two cases are the same case if they have the same id, which is the trial that they were first
// saved with. The present trial won't do, since accepting can give two cases the same one.
pub data CaseId { first_trial: Trial }

pub fn CaseId.of(trial: Trial, former_scene: Scene?) -> CaseId {
  CaseId { first_trial: Trial { ..trial, scene: former_scene else trial.scene } }
}

pub fn Case.id(self) -> CaseId {
  claim result.first_trial.touch == @trial.touch
  claim if @former_scene is none { result.first_trial == @trial }

  CaseId.of(@trial, @former_scene)
}

pub fn case_with_id(cases: [Case], id: CaseId) -> Case? {
  cases.first_where(case => case.id() == id)
}

pub fn has_id(cases: [Case], id: CaseId) -> Bool { cases.any(case => case.id() == id) }

// The case that was first saved with this trial, or else one that has it now.
pub fn case_with_trial(cases: [Case], trial: Trial) -> Case? {
  case_with_id(cases, CaseId { first_trial: trial })
    else cases.first_where(case => case.trial == trial)
}

// The same case on another scene, with the winners that its touch has there.
pub fn Case.moved_to(self, scene: Scene) -> Case {
  claim identical(result.trial, Trial { scene, touch: @trial.touch })
  claim result.name == @name and result.should_win == @should_win
  claim result.id() == @id()

  first = @id().first_trial.scene
  Case {
    ..self,
    trial: Trial { ..@trial, scene },
    winners: outcome(scene, @trial.touch),
    former_scene: if scene == first { none } else { first },
  }
}

// Only such a case is compared with a scene.
pub fn Case.belongs_to(self, scene: Scene) -> Bool { @trial.scene.name == scene.name }

// Whether the winners on an edited scene are those that the case was saved with.
pub fn Case.agrees_with(self, scene: Scene, winners: Outcome) -> Bool {
  // No change of winner goes unmarked, even if a new gesture has taken the old one's id.
  claim if result { winners == @winners }
  claim if result {
    every id in winners {
      scene.gesture(id)?.serial == @trial.scene.gesture(id)?.serial
    }
  }

  // No case is marked before there's been an edit.
  claim if identical(scene, @trial.scene) and winners == @winners { result }

  winners == @winners and winners.all(id => is_same_gesture(@trial.scene, scene, id))
}

fn is_same_gesture(then: Scene, now: Scene, id: Id) -> Bool {
  if identify(then, id) is some(gesture) { gesture.is_in(now) } else { identify(now, id) is none }
}

// Renaming a control doesn't mark a case that still has its winners.
pub proof fn outlasts_a_rename(case: Case, control: Control, name: Name) {
  require case.trial.scene.controls.has(control)
  claim if with_control(case.trial.scene, control.renamed(name)) returns scene {
    case.agrees_with(scene, case.winners)
  }

  ids_differ(case.trial.scene)
  if with_control(case.trial.scene, control.renamed(name)) returns scene {
    prove every id: Id {
      scene.controls.find_where(it => it.id == id)
        == case.trial.scene.controls.find_where(it => it.id == id)
    }

    prove every id: Id {
      scene.control(id)?.first_name() == case.trial.scene.control(id)?.first_name()
    }
  }
}

// Saving a near miss keeps the outcome that the search gave for it.
pub proof fn keeps_stated_outcome(trial: Trial, knob: Knob, direction: Direction, name: Str) {
  claim if nearest_miss(trial, knob, direction) is some(miss) {
    Case(name, Trial { ..trial, touch: miss.touch }).winners == miss.outcome
  }
}

// What the Save buttons store.
pub fn Case.of(preview: Preview) -> Case { Case(preview.title, preview.trial) }

// A case saved from the list has the winners that it was listed under, on the same screen.
pub proof fn keeps_listed_outcome(findings: Findings, miss: NearMiss) {
  require findings.misses.has(miss)
  claim if findings.preview_of(miss) returns preview {
    case = Case.of(preview)
    case.winners == miss.outcome and identical(case.trial.scene, findings.trial.scene)
  }
}

// A case saved from the map has the winners that its tile showed, on the same screen. The middle
// tile is one's own touch, which has no preview.
pub proof fn keeps_mapped_outcome(survey: Survey, tile: Tile) {
  require survey.tiles.has(tile)
  claim if survey.preview_of(tile.cell) returns found {
    match found {
      some(preview) => Case.of(preview).winners == tile.outcome
        and identical(Case.of(preview).trial.scene, survey.trial.scene)
      none => tile.cell == Cell { column: 0, row: 0 }
        and tile.outcome == outcome(survey.trial.scene, survey.trial.touch)
    }
  }
}

// A case as it's written in the browser's storage or in a file, where anyone may have changed it.
pub data Record {
  name: Text,
  winners: Outcome,
  trial: Trial,
  should_win: ShouldWin? = none,
  former_scene: Scene? = none,
}

pub Record is Json

pub fn Case.record(self) -> Record {
  Record {
    name: @name,
    winners: @winners,
    trial: @trial,
    should_win: @should_win,
    former_scene: @former_scene,
  }
}

fn Record.id(self) -> CaseId { CaseId.of(@trial, @former_scene) }

// Whether it's the same case, and has that case's present trial and winners too. The name and
// "Should win" may differ.
fn Record.is_up_to_date_with(self, case: Case) -> Bool {
  @trial == case.trial and @winners == case.winners and @id() == case.id()
}

// Replays the record, and returns none if it doesn't end as it says.
pub fn Record.verified(self) -> Case? {
  claim (result is none) == (@winners != outcome(@trial.scene, @trial.touch))
  claim if result is some(case) { case.winners == @winners and identical(case.trial, @trial) }
  claim if result is some(case) { case.should_win == @should_win }
  claim if result is some(case) { case.id() == @id() }

  case = Case { ..Case(@name, @trial), should_win: @should_win, former_scene: @former_scene }
  if case.winners == @winners { case } else { none }
}

// A record from before controls included the screen's edges is given those, unless one of its
// fingers would then land elsewhere.
fn Record.updated(self) -> Record {
  claim result.winners == @winners and identical(result.trial.touch, @trial.touch)
  claim if @winners == outcome(@trial.scene, @trial.touch) {
    result.winners == outcome(result.trial.scene, result.trial.touch)
  }

  touch = @trial.touch
  var scene = updated_scene(@trial.scene, touch)

  // A tab that still has the earlier page stores a new case again as if it were an old one.
  if not scene.includes_edges and @winners != outcome(scene, touch) { scene = scene.with_edges() }
  Record {
    ..self,
    trial: Trial { scene, touch },
    former_scene: @former_scene.map(it => updated_scene(it, touch)),
  }
}

fn updated_scene(scene: Scene, touch: Touch) -> Scene {
  claim outcome(result, touch) == outcome(scene, touch)

  updated = scene.with_edges()
  if not lands_alike(scene, updated, touch) { return scene }
  proof wins_alike_if_it_lands_alike(scene, updated, touch)
  updated
}

// `damaged` has the entries that aren't records at all. They're stored again as they were found.
pub data Suite { cases: List<Record>, damaged: List<RawJson> = [] }

pub Suite is Json {
  skip damaged
  is_saved = true
}

data Entries { cases: List<RawJson> }
Entries is Json

// Returns none if there's no list of cases.
pub fn read_suite(text: Str) -> Suite? {
  suite = try decode_suite(text)
  Suite { ..suite, cases: suite.cases.map(record => record.updated()) }
}

fn decode_suite(text: Str) -> Suite? {
  if json.try_decode<Suite>(text) is some(whole) { return whole }

  // Each is read by itself, so that a damaged one doesn't take the others with it.
  var suite = Suite { cases: [] }
  for entry in (try json.try_decode<Entries>(text)).cases {
    match json.try_decode<Record>(entry.text()) {
      some(record) => suite.cases.push(record)
      none => suite.damaged.push(entry)
    }
  }

  suite
}

pub fn stored_text(suite: Suite) -> Text {
  json.encode(Entries { cases: suite.cases.map(record => json.encode_raw(record)) + suite.damaged })
}

pub fn Suite.entry_count(self) -> Int { @cases.size + @damaged.size }

pub fn Suite.verified(self) -> List<Case> {
  // Each case states what its record did, and every record that's true gives one.
  claim every case in result { @states(case.trial, case.winners) }
  claim every record in @cases {
    if record.winners == outcome(record.trial.scene, record.trial.touch) {
      result.any(case => case.trial == record.trial and case.winners == record.winners)
    }
  }

  @cases.filter_map(record => record.verified())
}

spec fn Suite.states(self, trial: Trial, winners: Outcome) -> Bool {
  any record in @cases { record.trial == trial and record.winners == winners }
}

// Returns false if the suite already has that case. It takes the place of a record with the same id
// that states something else.
pub fn Suite.add(edit self, case: Case) -> Bool {
  claim @states(case.trial, case.winners)
  claim every record in old @cases { record.id() == case.id() or @cases.has(record) }

  claim identical(@damaged, old @damaged)

  if @cases.any(it => it.is_up_to_date_with(case)) { return false }
  @remove(case.id())
  @cases.push(case.record())
  true
}

// Gives that case's record its "Should win".
pub fn Suite.set_should_win(edit self, case: Case) {
  claim @cases.size == old @cases.size and every i, record in old @cases {
    should_win = if record.id() == case.id() { case.should_win } else { record.should_win }

    identical(@cases[i], Record { ..record, should_win })
  }

  claim identical(@damaged, old @damaged)

  for edit record in @cases {
    if record.id() == case.id() { record.should_win = case.should_win }
  }
}

// Gives that case's record its winners, and the scene that they win on.
pub fn Suite.set_winners(edit self, case: Case) {
  claim @cases.size == old @cases.size and every i, record in old @cases {
    if record.id() == case.id() {
      @cases[i].is_up_to_date_with(case)
        and @cases[i].name == record.name
        and @cases[i].should_win == record.should_win
    } else {
      identical(@cases[i], record)
    }
  }

  claim identical(@damaged, old @damaged)

  for edit record in @cases {
    if record.id() == case.id() {
      record = Record { ..case.record(), name: record.name, should_win: record.should_win }
    }
  }
}

pub fn Suite.remove(edit self, id: CaseId) {
  claim identical(@cases, (old @cases).filter(record => record.id() != id))
  claim identical(@damaged, old @damaged)

  @cases.retain(record => record.id() != id)
}

pub fn file_text(cases: [Case]) -> Text {
  json.pretty(json.encode(Suite { cases: cases.map(case => case.record()) }))
}

// `cases` has one for each case that arrived, as it should now be kept. The counts are of those
// that one already had.
pub data Merger { cases: List<Case> = [], filled: Int = 0, disagreed: Int = 0 }

// A case that arrives fills in a missing "Should win", and never replaces one's own.
pub fn merge(own: [Case], arrivals: [Case]) -> Merger {
  claim every case in result.cases {
    if case_with_id(own, case.id())?.should_win is some(mine) { case.should_win == mine }
  }

  claim every arrival in arrivals {
    any case in result.cases {
      case.id() == arrival.id() and (arrival.should_win is none or case.should_win is not none)
    }
  }

  var merger = Merger {}
  for arrival in arrivals {
    id = arrival.id()
    position = merger.cases.find_where(it => it.id() == id) else merger.cases.size
    if position == merger.cases.size { merger.cases.push(case_with_id(own, id) else arrival) }
    theirs = arrival.should_win else continue
    if merger.cases[position].should_win is some(mine) {
      if not name_the_same(mine, theirs) { merger.disagreed += 1 }
    } else {
      merger.cases[position] = merger.cases[position].wanting(theirs)
      merger.filled += 1
    }
  }

  merger
}

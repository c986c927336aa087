// The list of records in the browser's storage or in a file, and the changes that are made to it.
import json { Json, RawJson }
import ./cases { Case, CaseId }
import ./record { Record }
import ./replay { Outcome, Trial, outcome }

// `damaged` has the entries that aren't records at all. They're stored again as they were found.
pub data Suite { cases: List<Record>, damaged: List<RawJson> = [] }

pub Suite is Json {
  skip damaged
  is_saved = true
}

pub fn Suite.entry_count(self) -> Int { @cases.size + @damaged.size }

pub fn Suite.verified(self) -> List<Case> {
  // Each case states what its record did, and every record that's true gives one.
  claim every case in result { @states(case.trial, case.winners) }
  claim every record in @cases {
    if record.winners == outcome(record.trial.scene, record.trial.touch) {
      result.any(case => case.trial == record.trial and case.winners == record.winners)
    }
  }

  @cases.filter_map(record => record.verified())
}

spec fn Suite.states(self, trial: Trial, winners: Outcome) -> Bool {
  any record in @cases { record.trial == trial and record.winners == winners }
}

// Returns false if the suite already has that case. It takes the place of a record with the same id
// that states something else.
pub fn Suite.add(edit self, case: Case) -> Bool {
  claim @states(case.trial, case.winners)
  claim every record in old @cases { record.id() == case.id() or @cases.has(record) }

  claim identical(@damaged, old @damaged)

  if @cases.any(it => it.is_up_to_date_with(case)) { return false }
  @remove(case.id())
  @cases.push(Record.of(case))
  true
}

// Gives that case's record its "Should win".
pub fn Suite.set_should_win(edit self, case: Case) {
  claim @cases.size == old @cases.size and every i, record in old @cases {
    should_win = if record.id() == case.id() { case.should_win } else { record.should_win }

    identical(@cases[i], Record { ..record, should_win })
  }

  claim identical(@damaged, old @damaged)

  for edit record in @cases {
    if record.id() == case.id() { record.should_win = case.should_win }
  }
}

// Gives that case's record its winners, and the scene that they win on.
pub fn Suite.set_winners(edit self, case: Case) {
  claim @cases.size == old @cases.size and every i, record in old @cases {
    if record.id() == case.id() {
      @cases[i].is_up_to_date_with(case)
        and @cases[i].name == record.name
        and @cases[i].should_win == record.should_win
    } else {
      identical(@cases[i], record)
    }
  }

  claim identical(@damaged, old @damaged)

  for edit record in @cases {
    if record.id() == case.id() {
      record = Record { ..record.Record.of(case), name: record.name, should_win: record.should_win }
    }
  }
}

pub fn Suite.remove(edit self, id: CaseId) {
  claim identical(@cases, (old @cases).filter(record => record.id() != id))
  claim identical(@damaged, old @damaged)

  @cases.retain(record => record.id() != id)
}

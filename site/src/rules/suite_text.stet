// Reads and writes a suite as JSON.
import json { Json, RawJson }
import ./cases { Case }
import ./old_records { upgraded }
import ./record { Record }
import ./suite { Suite }

data Entries { cases: List<RawJson> }
Entries is Json

// Returns none if there's no list of cases.
pub fn read_suite(text: Str) -> Suite? {
  suite = try decode_suite(text)
  Suite { ..suite, cases: suite.cases.map(record => upgraded(record)) }
}

fn decode_suite(text: Str) -> Suite? {
  if json.try_decode<Suite>(text) is some(whole) { return whole }

  // Each is read by itself, so that a damaged one doesn't take the others with it.
  var suite = Suite { cases: [] }
  for entry in (try json.try_decode<Entries>(text)).cases {
    match json.try_decode<Record>(entry.text()) {
      some(record) => suite.cases.push(record)
      none => suite.damaged.push(entry)
    }
  }

  suite
}

pub fn stored_text(suite: Suite) -> Text {
  json.encode(Entries { cases: suite.cases.map(record => json.encode_raw(record)) + suite.damaged })
}

pub fn file_text(cases: [Case]) -> Text {
  json.pretty(json.encode(Suite { cases: cases.map(case => Record.of(case)) }))
}

import ./examples { Example }
import ./helpers { any_trial }
import ./nudge { broad_knobs }
import ./replay { Trial }
import ./search { misses_along }
import ./should_win { ShouldWin }

const swipe = Case("A swipe", Example.inbox.trial)

test "near misses come back from a file with the outcomes that the search gave" {
  trial = Example.all[each(0..5)].trial
  misses = broad_knobs(trial.touch).flat_map(knob => misses_along(trial, knob))
  text = file_text(misses.map(miss => Case("A miss", Trial { ..trial, touch: miss.touch })))
  read_back = json.decode<Suite>(text).verified()
  expect not misses.is_empty()
  expect read_back.map(case => (case.trial.touch, case.winners))
    == misses.map(miss => (miss.touch, miss.outcome))
}

test "any case comes back unchanged from a file and from storage" (
  name: Text,
  should_win: ShouldWin?,
) {
  case = Case(name, any_trial()).wanting(should_win)
  expect read_suite(file_text([case]))?.verified() == [case]
  expect read_suite(stored_text(Suite { cases: [Record.of(case)] }))?.verified() == [case]
}

test "any case that's been moved comes back unchanged from a file and from storage" (_run: u16) {
  case = Case("Any", any_trial()).moved_to(any_trial().scene)
  expect read_suite(file_text([case]))?.verified() == [case]
  expect read_suite(stored_text(Suite { cases: [Record.of(case)] }))?.verified() == [case]
}

test "whichever part of a stored case is damaged, it's kept and the others still work" {
  (pinch, tap) = (Case("A pinch", Example.feed.trial), Case("A tap", Example.gallery.trial))
  sound = json.encode(Record.of(swipe))
  for at in 0..sound.size {
    if not sound[at].is_digit() { continue }

    damaged = "{sound[..at]}99999{sound[at..]}"
    text = "\{\"cases\":[{damaged},{json.encode(Record.of(pinch))}]}"
    var suite = read_suite(text) else Suite { cases: [] }
    _ = suite.add(tap)
    saved = stored_text(suite)
    cases = read_suite(saved)?.verified() else []
    expect cases.has(pinch) and cases.has(tap) and saved.contains(damaged)
  }
}

test "a case whose touch doesn't fit the timeline can't be read" {
  tap = `{"keyframes":[{"at":0,"x":9,"y":9},{"at":4000,"x":9,"y":9}]}`
  path = List.filled_by(13, at => "\{\"at\":{at},\"x\":9,\"y\":9}")
  (fits, too_much) = each(
    ([tap, tap, tap].join(","), [tap, tap, tap, tap].join(",")),
    ("{tap}", tap.replace("4000", "4001")),
    ("\{\"keyframes\":[{path[..12].join(",")}]}", "\{\"keyframes\":[{path.join(",")}]}"),
  )
  text = json.encode(Suite { cases: [Record.of(swipe)] })
  own = json.encode(swipe.trial.touch)
  expect read_suite(text.replace(own, "\{\"fingers\":[{fits}]}"))?.damaged.size == 0
  expect read_suite(text.replace(own, "\{\"fingers\":[{too_much}]}"))?.damaged.size == 1
}

// Merges the cases that arrive, from a file or a "Restore", with those that one has.
import ./cases { Case, case_with_id }
import ./should_win { name_the_same }

// `cases` has one for each case that arrived, as it should now be kept. The counts are of those
// that one already had.
pub data Merger { cases: List<Case> = [], filled: Int = 0, disagreed: Int = 0 }

// A case that arrives fills in a missing "Should win", and never replaces one's own.
pub fn merge(own: [Case], arrivals: [Case]) -> Merger {
  claim every case in result.cases {
    if case_with_id(own, case.id())?.should_win is some(mine) { case.should_win == mine }
  }

  claim every arrival in arrivals {
    any case in result.cases {
      case.id() == arrival.id() and (arrival.should_win is none or case.should_win is not none)
    }
  }

  var merger = Merger {}
  for arrival in arrivals {
    id = arrival.id()
    position = merger.cases.find_where(it => it.id() == id) else merger.cases.size
    if position == merger.cases.size { merger.cases.push(case_with_id(own, id) else arrival) }
    theirs = arrival.should_win else continue
    if merger.cases[position].should_win is some(mine) {
      if not name_the_same(mine, theirs) { merger.disagreed += 1 }
    } else {
      merger.cases[position] = merger.cases[position].wanting(theirs)
      merger.filled += 1
    }
  }

  merger
}

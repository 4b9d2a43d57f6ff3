// Judges between the declarations that set one property for one merged selector.

import ./identity { Target }
import ./stylesheet { Declaration }
import ./tokens { Run }

// A declaration, as one of its rule's selectors applies it.
pub data Entry {
  origin: Target,  // What the selector was before the merge.
  rule: Size,
  selector: Run,
  declaration: Declaration,
  value: Text,  // In its canonical spelling.
}

pub data Verdict { winner: Entry, losers: List<Entry> }

// Each old selector is represented by the declaration that it used to get, since any others were
// overridden already. It loses if it now gets something different.
pub fn judge(entries: [Entry]) -> Verdict {
  require not entries.is_empty()

  var winner = entries[0], strongest = Map<Target, Entry>()
  for entry in entries {
    if beats(entry, winner) { winner = entry }
    if not strongest.has(entry.origin) or beats(entry, strongest[entry.origin]) {
      strongest[entry.origin] = entry
    }
  }

  losers = strongest.values().filter(entry => differs(entry, winner))
  Verdict { winner, losers }
}

fn beats(entry: Entry, other: Entry) -> Bool {
  (mine, theirs) = (entry.declaration, other.declaration)
  if mine.is_important != theirs.is_important { return mine.is_important }
  mine.run.start > theirs.run.start
}

// A shorthand's value isn't taken apart, so it counts as different from any other property's.
fn differs(entry: Entry, other: Entry) -> Bool {
  (mine, theirs) = (entry.declaration, other.declaration)
  mine.property != theirs.property
    or entry.value != other.value
    or mine.is_important != theirs.is_important
}

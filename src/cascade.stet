// Judges between the declarations that set one property for one merged selector.

import ./identity { Target }
import ./stylesheet { Declaration }
import ./tokens { Run }

// A declaration, as one of its rule's selectors applies it.
pub data Entry {
  origin: Target,  // What the selector was before the merge.
  rule: Size,
  selector: Run,
  declaration: Declaration,
  property: Text,  // By its standard name.
  value: Text,     // In its canonical spelling.
}

// The losers are in the order of the text, so two verdicts on the same declarations are equal.
pub data Verdict { winner: Entry, losers: List<Entry> }

// Each old selector is represented by the declaration that it used to get, since any others were
// overridden already. It loses if it now gets something different.
pub fn judge(entries: [Entry]) -> Verdict {
  require not entries.is_empty()

  // The winner is important if any is, and is the last of those that are as important as it.
  claim entries.has(result.winner)
  claim every entry in entries { outranks_or_ties(result.winner, entry) }

  // Each loser is what its old selector used to get, and isn't what it gets now.
  claim every loser in result.losers {
    entries.has(loser) and used_to_apply(loser, entries) and not sets_alike(loser, result.winner)
  }

  claim are_in_text_order(result.losers)

  // No old selector gets something different without being reported.
  claim every entry in entries {
    if used_to_apply(entry, entries)
        and not sets_alike(entry, result.winner)
        and has_own_place(entry, entries) {
      any loser in result.losers { loser.origin == entry.origin }
    }
  }

  var winner = entries[0], strongest = Map<Target, Entry>()
  for at, entry in entries {
    invariant every done in entries[..at] { strongest.has(done.origin) }
    invariant every origin, best in strongest {
      best.origin == origin and entries.has(best) and used_to_apply(best, entries[..at])
    }

    if beats(entry, winner) { winner = entry }
    if not strongest.has(entry.origin) or beats(entry, strongest[entry.origin]) {
      strongest[entry.origin] = entry
    }
  }

  var losers = strongest.values().filter(entry => differs(entry, winner))
  losers.sort_by(entry => (entry.declaration.run.start, entry.selector.start))
  Verdict { winner, losers }
}

// Leaves out each entry for `property` that its own old selector overrode with another. That
// changes no verdict.
pub fn without_overridden(entries: [Entry], property: Str) -> List<Entry> {
  claim every kept in result { entries.has(kept) }
  claim every entry in entries {
    result.has(entry) or any other in entries {
      other.origin == entry.origin
        and other.property == entry.property
        and not outranks_or_ties(entry, other)
    }
  }

  var strongest = Map<Target, Entry>()
  for entry in entries {
    invariant every origin, best in strongest {
      best.origin == origin and best.property == property and entries.has(best)
    }

    if entry.property != property { continue }
    if not strongest.has(entry.origin) or beats(entry, strongest[entry.origin]) {
      strongest[entry.origin] = entry
    }
  }

  entries.filter(entry => entry.property != property or not beats(strongest[entry.origin], entry))
}

pub spec fn are_in_text_order(entries: [Entry]) -> Bool {
  every at in 1..entries.size {
    entries[at - 1].declaration.run.start <= entries[at].declaration.run.start
  }
}

pub spec fn outranks_or_ties(entry: Entry, other: Entry) -> Bool {
  (mine, theirs) = (entry.declaration, other.declaration)
  (mine.is_important and not theirs.is_important)
    or (mine.is_important == theirs.is_important and mine.run.start >= theirs.run.start)
}

spec fn used_to_apply(entry: Entry, entries: [Entry]) -> Bool {
  every other in entries {
    other.origin != entry.origin or outranks_or_ties(entry, other)
  }
}

spec fn sets_alike(entry: Entry, other: Entry) -> Bool {
  entry.property == other.property
    and entry.value == other.value
    and entry.declaration.is_important == other.declaration.is_important
}

// Entries from one place in the text are one declaration. That's so of any from a real stylesheet.
spec fn has_own_place(entry: Entry, entries: [Entry]) -> Bool {
  every other in entries {
    other.declaration.run.start != entry.declaration.run.start or sets_alike(entry, other)
  }
}

fn beats(entry: Entry, other: Entry) -> Bool {
  (mine, theirs) = (entry.declaration, other.declaration)
  if mine.is_important != theirs.is_important { return mine.is_important }
  mine.run.start > theirs.run.start
}

// A shorthand's value isn't taken apart, so it counts as different from any other property's.
fn differs(entry: Entry, other: Entry) -> Bool {
  entry.property != other.property
    or entry.value != other.value
    or entry.declaration.is_important != other.declaration.is_important
}

// Describes a spread in the stylesheet's own text and places.

import ./conflicts { Contender, Reporter }
import ./spreads { Spread }

// A declaration that some members of a family get only because of the merge.
pub data Gain {
  // The winner's selector, as it's now written.
  selector: Text,
  // The at-rules and the style rules that it's nested in, outermost first, as they're now written.
  enclosing: List<Text>,
  winner: Contender,
  // The old names that gain it, sorted by their bytes. They may be in several families.
  members: List<Text>,
}

pub fn describe(spread: Spread, reporter: Reporter) -> Gain {
  Gain {
    selector: reporter.rewritten(spread.winner.selector),
    enclosing: reporter.enclosing(spread.winner.rule),
    winner: reporter.contender(spread.winner),
    members: spread.members,
  }
}

// Describes spreads in the stylesheet's own text and places.

import ./reporting { Contender, Reporter }
import ./spreads { Spread }
import ./stylesheet
import ./tokens { Run, Tokens }

// A declaration that some members of a family get only because of the merge.
pub data Gain {
  // The winner's selector, as it's now written.
  selector: Text,
  // The at-rules and the style rules that it's nested in, outermost first, as they're now written.
  enclosing: List<Text>,
  winner: Contender,
  // The old names that gain it, sorted by their bytes. They may be in several families.
  members: List<Text>,
}

// Its winner is a declaration in the text, and it names at least one member, in order.
pub spec fn is_well_formed(gain: Gain, tokens: Tokens) -> Bool {
  opaque

  reporting.is_quoted(gain.winner, tokens) and spreads.are_sorted_names(gain.members)
}

// Its winner has no byte in `start..end`.
pub spec fn is_outside(gain: Gain, start: Int, end: Int) -> Bool {
  opaque

  reporting.lies_outside(gain.winner.location, start, end)
}

pub spec fn are_in_order(gains: [Gain]) -> Bool {
  opaque

  every at in 1..gains.size {
    gains[at - 1].winner.location.start <= gains[at].winner.location.start
  }
}

pub fn describe(found: [Spread], reporter: Reporter) -> List<Gain> {
  spec tokens = reporter.tokens

  proved require stylesheet.have_real_declarations(reporter.rules, tokens)
  proved require every spread in found { spreads.is_sound(spread, reporter.rules, tokens) }
  proved require spreads.are_in_order(found)
  proved require identical(reporter.locator.tokens, tokens)
  claim are_in_order(result)
  claim every gain in result { is_well_formed(gain, tokens) }
  claim every part: Run {
    if part.start < part.end <= tokens.items.size
        and every spread in found { stylesheet.are_apart(spread.winner.declaration.run, part) } {
      every gain in result {
        is_outside(gain, tokens.items[part.start].start, tokens.items[part.end - 1].end)
      }
    }
  }

  found.map(spread => gain_of(spread, reporter))
}

fn gain_of(spread: Spread, reporter: Reporter) -> Gain {
  spec run = spread.winner.declaration.run

  proved require stylesheet.is_written(spread.winner.declaration, reporter.tokens)
  proved require spreads.are_sorted_names(spread.members)
  proved require identical(reporter.locator.tokens, reporter.tokens)
  claim is_well_formed(result, reporter.tokens)
  claim result.winner.location.start == reporter.tokens.items[run.start].start
  claim result.winner.location.end == reporter.tokens.items[run.end - 1].end

  Gain {
    selector: reporter.rewritten(spread.winner.selector),
    enclosing: reporter.enclosing(spread.winner.rule),
    winner: reporter.contender(spread.winner),
    members: spread.members,
  }
}

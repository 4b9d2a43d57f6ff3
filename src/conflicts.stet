// Describes a contest in the stylesheet's own text and places.

import ./cascade { Entry }
import ./contests { Contest }
import ./reporting { Contender, Reporter, is_quoted, lies_outside }
import ./tokens { Run, Tokens }

// What decided between two declarations. Order decides only if they're equally important.
pub type Precedence = importance | order

pub data Loser { contender: Contender, lost_by: Precedence }

// A property that newly identical selectors set differently.
pub data Conflict {
  // The winner's selector, as it's now written.
  selector: Text,
  // The at-rules and the style rules that it's nested in, outermost first, as they're now written.
  enclosing: List<Text>,
  // What they all set. A contender may set it through a shorthand.
  property: Text,
  winner: Contender,
  // One for each old selector that used to get something else, in the order of the text.
  losers: List<Loser>,
}

pub spec fn is_fairly_won(conflict: Conflict) -> Bool {
  winner = conflict.winner
  conflict.losers.size > 0 and every loser in conflict.losers {
    other = loser.contender
    match loser.lost_by {
      :importance => winner.is_important and not other.is_important
      :order => {
        winner.is_important == other.is_important and other.location.start < winner.location.start
      }
    }
  }
}

pub spec fn has_losers_in_order(conflict: Conflict) -> Bool {
  losers = conflict.losers
  every at in 1..losers.size {
    losers[at - 1].contender.location.start <= losers[at].contender.location.start
  }
}

pub spec fn quotes_the_text(conflict: Conflict, tokens: Tokens) -> Bool {
  opaque

  is_quoted(conflict.winner, tokens)
    and every loser in conflict.losers { is_quoted(loser.contender, tokens) }
}

// Neither the winner nor any loser has a byte in `start..end`.
pub spec fn is_outside(conflict: Conflict, start: Int, end: Int) -> Bool {
  opaque

  lies_outside(conflict.winner.location, start, end)
    and every loser in conflict.losers { lies_outside(loser.contender.location, start, end) }
}

pub fn describe(contest: Contest, reporter: Reporter) -> Conflict {
  spec tokens = reporter.tokens

  proved require contests.is_decisive(contest.verdict, tokens)
  proved require identical(reporter.locator.tokens, tokens)
  claim is_fairly_won(result) and quotes_the_text(result, tokens) and has_losers_in_order(result)
  claim every part: Run {
    if part.start < part.end <= tokens.items.size and contests.is_outside(contest.verdict, part) {
      is_outside(result, tokens.items[part.start].start, tokens.items[part.end - 1].end)
    }
  }

  winner = contest.verdict.winner
  losers = contest.verdict.losers.map(entry => {
    Loser { contender: reporter.contender(entry), lost_by: precedence(winner, entry) }
  })

  Conflict {
    selector: reporter.rewritten(winner.selector),
    enclosing: reporter.enclosing(winner.rule),
    property: contest.property,
    winner: reporter.contender(winner),
    losers,
  }
}

fn precedence(winner: Entry, loser: Entry) -> Precedence {
  if winner.declaration.is_important == loser.declaration.is_important {
    :order
  } else {
    :importance
  }
}

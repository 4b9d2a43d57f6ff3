// Describes a contest in the stylesheet's own text and places.

import ./cascade { Entry }
import ./contests { Contest }
import ./locations { Location, Locator }
import ./rewriting { Edit }
import ./stylesheet { Declaration, Rule }
import ./tokens { Run, Tokens }

// A declaration, and the selector that brings it into a conflict, as they were written.
pub data Contender {
  selector: Text,
  selector_location: Location,
  property: Text,
  // Without any `!important`.
  value: Text,
  is_important: Bool,
  // Where the declaration is.
  location: Location,
}

// What decided between two declarations. Order decides only if they're equally important.
pub type Precedence = importance | order

pub data Loser { contender: Contender, lost_by: Precedence }

// A property that newly identical selectors set differently.
pub data Conflict {
  // The winner's selector, as it's now written.
  selector: Text,
  // The at-rules and the style rules that it's nested in, outermost first, as they're now written.
  enclosing: List<Text>,
  // What they all set. A contender may set it through a shorthand.
  property: Text,
  winner: Contender,
  // One for each old selector that used to get something else, in the order of the text.
  losers: List<Loser>,
}

pub spec fn is_fairly_won(conflict: Conflict) -> Bool {
  winner = conflict.winner
  conflict.losers.size > 0 and every loser in conflict.losers {
    other = loser.contender
    match loser.lost_by {
      :importance => winner.is_important and not other.is_important
      :order => {
        winner.is_important == other.is_important and other.location.start < winner.location.start
      }
    }
  }
}

pub spec fn has_losers_in_order(conflict: Conflict) -> Bool {
  losers = conflict.losers
  every at in 1..losers.size {
    losers[at - 1].contender.location.start <= losers[at].contender.location.start
  }
}

pub spec fn quotes_the_text(conflict: Conflict, tokens: Tokens) -> Bool {
  opaque

  is_quoted(conflict.winner, tokens)
    and every loser in conflict.losers { is_quoted(loser.contender, tokens) }
}

pub spec fn is_quoted(contender: Contender, tokens: Tokens) -> Bool {
  any declaration: Declaration {
    stylesheet.is_written(declaration, tokens)
      and contender.location.start == tokens.items[declaration.run.start].start
      and contender.location.end == tokens.items[declaration.run.end - 1].end
      and contender.is_important == declaration.is_important
  }
}

// Neither the winner nor any loser has a byte in `start..end`.
pub spec fn is_outside(conflict: Conflict, start: Int, end: Int) -> Bool {
  opaque

  lies_outside(conflict.winner.location, start, end)
    and every loser in conflict.losers { lies_outside(loser.contender.location, start, end) }
}

pub spec fn lies_outside(location: Location, start: Int, end: Int) -> Bool {
  location.end <= start or end <= location.start
}

pub data Reporter { tokens: read Tokens, locator: read Locator, rules: [Rule], edits: [Edit] }

pub fn Reporter.describe(self, contest: Contest) -> Conflict {
  proved require contests.is_decisive(contest.verdict, @tokens)
  proved require identical(@locator.tokens, @tokens)
  claim is_fairly_won(result) and quotes_the_text(result, @tokens) and has_losers_in_order(result)
  claim every part: Run {
    if part.start < part.end <= @tokens.items.size and contests.is_outside(contest.verdict, part) {
      is_outside(result, @tokens.items[part.start].start, @tokens.items[part.end - 1].end)
    }
  }

  winner = contest.verdict.winner
  losers = contest.verdict.losers.map(entry => {
    Loser { contender: @contender(entry), lost_by: precedence(winner, entry) }
  })

  Conflict {
    selector: @rewritten(winner.selector),
    enclosing: @enclosing(winner.rule),
    property: contest.property,
    winner: @contender(winner),
    losers,
  }
}

fn precedence(winner: Entry, loser: Entry) -> Precedence {
  if winner.declaration.is_important == loser.declaration.is_important {
    :order
  } else {
    :importance
  }
}

pub fn Reporter.contender(self, entry: Entry) -> Contender {
  proved require stylesheet.is_written(entry.declaration, @tokens)
  proved require identical(@locator.tokens, @tokens)
  claim is_quoted(result, @tokens)

  Contender {
    selector: @tokens.text_of(entry.selector),
    selector_location: @locator.locate(entry.selector),
    property: entry.declaration.property,
    value: @tokens.text_of(entry.declaration.value),
    is_important: entry.declaration.is_important,
    location: @locator.locate(entry.declaration.run),
  }
}

// Lists the preludes around a rule's declarations, apart from the one that has their selector.
pub fn Reporter.enclosing(self, rule: Size) -> List<Text> {
  var preludes = List<Text>(), next: Size? = rule
  while next is some(at) {
    decreases (next else -1) + 1

    if @rules[rule].subject != at { preludes.push(@rewritten(@rules[at].run)) }
    next = @rules[at].parent
    if next is some(parent) and parent >= at { panic("a rule comes after the one around it") }
  }

  preludes.reverse()
  preludes
}

pub fn Reporter.rewritten(self, run: Run) -> Text {
  rewriting.excerpt(@tokens.css, @edits, @locator.locate(run))
}

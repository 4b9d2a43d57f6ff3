// Quotes and locates a declaration and its selector, for both conflicts and gains.

import ./cascade { Entry }
import ./locations { Location, Locator }
import ./rewriting { Edit }
import ./stylesheet { Declaration, Rule }
import ./tokens { Run, Tokens }

// A declaration, and the selector that brings it into a conflict or a gain, as they were written.
pub data Contender {
  selector: Text,
  selector_location: Location,
  property: Text,
  // Without any `!important`.
  value: Text,
  is_important: Bool,
  // Where the declaration is.
  location: Location,
}

pub spec fn is_quoted(contender: Contender, tokens: Tokens) -> Bool {
  any declaration: Declaration {
    stylesheet.is_written(declaration, tokens)
      and contender.location.start == tokens.items[declaration.run.start].start
      and contender.location.end == tokens.items[declaration.run.end - 1].end
      and contender.is_important == declaration.is_important
  }
}

pub spec fn lies_outside(location: Location, start: Int, end: Int) -> Bool {
  location.end <= start or end <= location.start
}

pub data Reporter { tokens: read Tokens, locator: read Locator, rules: [Rule], edits: [Edit] }

pub fn Reporter.contender(self, entry: Entry) -> Contender {
  proved require stylesheet.is_written(entry.declaration, @tokens)
  proved require identical(@locator.tokens, @tokens)
  claim is_quoted(result, @tokens)

  Contender {
    selector: @tokens.text_of(entry.selector),
    selector_location: @locator.locate(entry.selector),
    property: entry.declaration.property,
    value: @tokens.text_of(entry.declaration.value),
    is_important: entry.declaration.is_important,
    location: @locator.locate(entry.declaration.run),
  }
}

// Lists the preludes around a rule's declarations, apart from the one that has their selector.
pub fn Reporter.enclosing(self, rule: Size) -> List<Text> {
  var preludes = List<Text>(), next: Size? = rule
  while next is some(at) {
    decreases (next else -1) + 1

    if @rules[rule].subject != at { preludes.push(@rewritten(@rules[at].run)) }
    next = @rules[at].parent
    if next is some(parent) and parent >= at { panic("a rule comes after the one around it") }
  }

  preludes.reverse()
  preludes
}

pub fn Reporter.rewritten(self, run: Run) -> Text {
  rewriting.excerpt(@tokens.css, @edits, @locator.locate(run))
}

// Gives a declaration's value one spelling, so that values can be compared as text. It evens out
// more than `spelling` does for selectors and conditions.

import ./numbers
import ./spelling
import ./tokens { Run, Tokens }

pub fn canonical(tokens: Tokens, run: Run) -> Text {
  List.filled_by(run.end - run.start, index => word(tokens, run.start + index, run)).join(" ")
}

fn word(tokens: Tokens, at: Size, run: Run) -> Text {
  if tokens.items[at].kind == :number { return quantity(tokens, at) }
  spelling.word(tokens, at, run.end)
}

fn quantity(tokens: Tokens, at: Size) -> Text {
  (amount, unit) = tokens.number_and_unit(at)
  numbers.canonical(amount) + spelling.unit(unit)
}

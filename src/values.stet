// Gives a declaration's value one spelling, so that values can be compared as text. It evens out
// more than `spelling` does for selectors and conditions.

import ./names
import ./numbers
import ./spelling
import ./tokens { Run, Tokens }

// From CSS Values and Units Level 4, and CSS Conditional Rules Level 5.
const length_units = Set.of(
  """
    px cm mm q in pt pc
    em rem ex rex cap rcap ch rch ic ric lh rlh
    vw vh vi vb vmin vmax
    svw svh svi svb svmin svmax
    lvw lvh lvi lvb lvmin lvmax
    dvw dvh dvi dvb dvmin dvmax
    cqw cqh cqi cqb cqmin cqmax
    """.words()
    .map(unit => "{unit}")
)

pub fn canonical(tokens: Tokens, run: Run) -> Text {
  List.filled_by(run.end - run.start, index => word(tokens, run.start + index, run)).join(" ")
}

fn word(tokens: Tokens, at: Size, run: Run) -> Text {
  if tokens.items[at].kind == :number { return quantity(tokens, at) }
  spelling.word(tokens, at, run.end)
}

fn quantity(tokens: Tokens, at: Size) -> Text {
  (amount, unit) = tokens.number_and_unit(at)
  number = numbers.canonical(amount)
  is_zero_length = number == "0" and length_units.has(names.unescape(unit).lower_ascii())
  if is_zero_length { number } else { number + spelling.unit(unit) }
}

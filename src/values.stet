// Gives a declaration's value one spelling, so that values can be compared as text. It evens out
// more than `spelling` does for selectors and conditions.

import ./names
import ./numbers
import ./spelling
import ./tokens { Run, Tokens }

// From CSS Values and Units Level 4, and CSS Conditional Rules Level 5.
const length_units = Set.of(
  """
    px cm mm q in pt pc
    em rem ex rex cap rcap ch rch ic ric lh rlh
    vw vh vi vb vmin vmax
    svw svh svi svb svmin svmax
    lvw lvh lvi lvb lvmin lvmax
    dvw dvh dvi dvb dvmin dvmax
    cqw cqh cqi cqb cqmin cqmax
    """.words()
    .map(unit => "{unit}")
)

pub fn canonical(tokens: Tokens, run: Run) -> Text {
  List.filled_by(run.end - run.start, index => word(tokens, run.start + index, run)).join(" ")
}

fn word(tokens: Tokens, at: Size, run: Run) -> Text {
  match tokens.items[at].kind {
    :number => quantity(tokens, at)
    :hash if not is_id(tokens, at) =>
      long_color(tokens.meaning(at)) else spelling.word(tokens, at, run.end)
    else => spelling.word(tokens, at, run.end)
  }
}

fn quantity(tokens: Tokens, at: Size) -> Text {
  (amount, unit) = tokens.number_and_unit(at)
  number = numbers.canonical(amount)
  is_zero_length = number == "0" and length_units.has(names.unescape(unit).lower_ascii())
  if is_zero_length { number } else { number + spelling.unit(unit) }
}

// The argument of `element()` is a selector, even if it looks like a color.
fn is_id(tokens: Tokens, at: Size) -> Bool {
  at > 0
    and tokens.items[at - 1].kind == :function
    and names.without_vendor(tokens.meaning(at - 1).lower_ascii()) == "element"
}

// Spells a hex color as `#rrggbbaa`, or returns none if `digits` isn't one.
fn long_color(digits: Str) -> Text? {
  if digits.size is not 3 | 4 | 6 | 8 or digits.parse_digits(16) is none { return none }

  var color = "#"
  for digit in digits.lower_ascii().chars {
    color.push_char(digit)
    if digits.size <= 4 { color.push_char(digit) }
  }

  if digits.size is 3 | 6 { color + "ff" } else { color }
}

// Gives a declaration's value one spelling, so that values can be compared as text. It evens out
// more than `spelling` does for selectors and conditions.

import ./names { set_of }
import ./numbers
import ./slots { Slot }
import ./spelling
import ./tokens { Run, Tokens }

// From CSS Values and Units Level 4, and CSS Conditional Rules Level 5.
const length_units = set_of("""
  px cm mm q in pt pc
  em rem ex rex cap rcap ch rch ic ric lh rlh
  vw vh vi vb vmin vmax
  svw svh svi svb svmin svmax
  lvw lvh lvi lvb lvmin lvmax
  dvw dvh dvi dvb dvmin dvmax
  cqw cqh cqi cqb cqmin cqmax
  """)

// `property` is a standard name.
pub fn canonical(tokens: Tokens, property: Str, run: Run) -> Text {
  found = slots.in_value(tokens, property, run)
  List.filled_by(found.size, index => word(tokens, run.start + index, run, found[index])).join(" ")
}

fn word(tokens: Tokens, at: Size, run: Run, slot: Slot) -> Text {
  match tokens.items[at].kind {
    :number => quantity(tokens, at, slot)
    :hash if slot == :id => "#{names.escape(tokens.meaning(at))}"
    :hash => long_color(tokens.meaning(at)) else spelling.word(tokens, at, run.end)
    else => spelling.word(tokens, at, run.end)
  }
}

fn quantity(tokens: Tokens, at: Size, slot: Slot) -> Text {
  (amount, unit) = tokens.number_and_unit(at)
  number = numbers.canonical(amount)
  if number == "0" and is_length(unit, slot) { return "0px" }

  // `1` and `1.0` are both `1e0` by now, but a browser takes only the first as an integer. So the
  // second is marked, as `1e0.0`. No other number is spelled so, since a dot in a unit is escaped.
  if unit == "" and slot == :integer and not numbers.is_integer(amount) { return "{number}.0" }
  number + spelling.unit(unit)
}

fn is_length(unit: Str, slot: Slot) -> Bool {
  if unit == "" { slot == :length } else { length_units.has(names.unescape(unit).lower_ascii()) }
}

// Spells a hex color as `#rrggbbaa`, or returns none if `digits` isn't one.
fn long_color(digits: Str) -> Text? {
  if digits.size is not 3 | 4 | 6 | 8 or digits.parse_digits(16) is none { return none }

  var color = "#"
  for digit in digits.lower_ascii().chars {
    color.push_char(digit)
    if digits.size <= 4 { color.push_char(digit) }
  }

  if digits.size is 3 | 6 { color + "ff" } else { color }
}

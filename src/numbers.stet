// Gives equal numbers one spelling. It works on their digits, so that nothing is rounded.

import ./tokens

const exponent_marks = ascii_set("eE")

// Takes a CSS number without its unit. Returns `0`, or else the digits with no zero at either end
// and their power of ten, so `-2.50` is `-25e-1`.
pub fn canonical(written: Str) -> Text {
  require tokens.is_number(written)

  (mantissa, exponent) = if written.find_in(exponent_marks) is some(at) {
    (written[..at], written[at + 1..])
  } else {
    (written, "0")
  }

  (whole, fraction) = unsigned(mantissa).cut('.')
  digits = (whole + (fraction else "")).trim_end_chars("0")
  significant = digits.trim_start_chars("0")
  if significant.is_empty() { return "0" }
  "{sign(mantissa)}{significant}e{sum(exponent, whole.size - digits.size)}"
}

// To CSS, a number with a point or an exponent isn't an integer, even if it's whole.
pub fn is_integer(written: Str) -> Bool {
  digits = unsigned(written)
  not digits.is_empty() and digits.bytes.all(byte => byte.is_digit())
}

// Spells an integer of any size with a sign, and without leading zeros. Returns none for any other
// text.
pub fn canonical_integer(written: Str) -> Text? {
  if not is_integer(written) { return none }

  magnitude = unsigned(written).trim_start_chars("0")
  if magnitude.is_empty() { return "+0" }
  "{if written.starts_with("-") { "-" } else { "+" }}{magnitude}"
}

fn sign(number: Str) -> Str {
  if number.starts_with("-") { "-" } else { "" }
}

fn unsigned(number: Str) -> Str { number.strip_prefix("-") else number.trim_prefix("+") }

// Adds to an integer of any length, in linear time.
fn sum(integer: Str, amount: Int) -> Text {
  require is_integer(integer)

  if integer.to_int() is some(small) { return "{i128(small) + amount}" }

  // It's too large for the amount to change its sign, or to add more than one digit.
  var digits = concat(["0", unsigned(integer)])
  var carry = if integer.starts_with("-") { -amount } else { amount }
  for at in reverse 0..digits.size {
    column = Int(digits[at] - '0') + carry
    digits[at] = '0' + u8(column.floor_mod(10))
    carry = column.floor_div(10)
  }

  sign(integer) + digits.utf8_lossy().trim_start_chars("0")
}
